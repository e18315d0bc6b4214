import ./flights { Airport }
import ./looks { Color, Look, Shape, Wheels }
import ./matching { Outside }
import ./tags { Tag }

// A large, plain bag, which differs from the others only as the test says.
pub fn outside(
  id: Int,
  tag: Str = "",
  held_at: Airport = :paris,
  shape: Shape = :hard_case,
  color: Color = :black,
  wheels: Wheels = :four,
) -> Outside {
  look = Look { shape, color, bulk: :large, wheels, pattern: :plain, marker: :nothing }
  Outside { id, held_at, tag: Tag.read(tag), look }
}
