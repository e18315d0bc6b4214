import ./answers { Answers }
import ./flights { Airport }
import ./looks { Color, Look, Shape, Wheels }
import ./matching { Outside }
import ./tags { Tag }

// A large, plain bag, which differs from the others only as the test says.
pub fn outside(
  id: Int,
  tag: Str = "",
  held_at: Airport = :paris,
  shape: Shape = :hard_case,
  color: Color = :black,
  wheels: Wheels = :four,
) -> Outside {
  look = Look { shape, color, bulk: :large, wheels, pattern: :plain, marker: :nothing }
  Outside { id, held_at, tag: Tag.read(tag), look }
}

// A form that has just these flights, and a Yes to where they begin.
pub fn flown(numbers: List<Text>) -> Answers { Answers { flights: numbers, is_origin_right: true } }

// Every way to Amsterdam, in the order flown. These were read off the timetable by hand.
pub const whole_routes: List<List<Text>> = [
  ["KL 1008"], ["BA 430"], ["KL 1406"], ["LH 992"], ["TP 674"], ["TK 1951"], ["DL 46"], ["SQ 324"],
  ["AF 1025", "KL 1406"], ["AF 7", "KL 1406"], ["BA 178", "KL 1008"], ["BA 178", "BA 430"],
  ["BA 12", "KL 1008"], ["BA 12", "BA 430"], ["LH 1299", "LH 992"], ["TK 55", "TK 1951"],
  ["TK 55", "LH 1299", "LH 992"],
]
