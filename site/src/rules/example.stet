// A passenger who is partway through her report, for a visitor who has lost nothing.
import time
import ./answers { Answers }
import ./contact { Contact }
import ./trip { Place, Trip }

pub const description = Answers {
  flights: ["AF 1025", "KL 1406"],
  is_origin_right: true,
  shape: :hard_case,
  color: :navy,
  contents: ["Camera", "sardines", "green dress"],
  unsure: [:tag],
}

pub const passenger = Contact { name: "Inês Duarte", phone_or_email: "ines@example.com" }

const stays = [
  (Place { address: "Hotel Tulp, Amsterdam", area: :amsterdam }, 2),
  (Place { address: "Oudegracht 12, Utrecht", area: :netherlands }, 2),
  (Place { address: "Duinweg 4, Texel", area: :islands }, 3),
]

pub fn trip_from(first_night: time.DayNumber) -> Trip {
  var planned = Trip(first_night, Place { address: "Rua Nova 9, Lisbon", area: :europe })
  for (place, nights) in stays {
    arrival = planned.home_from()
    _ = planned.insert_stay(place, arrival, arrival + nights, first_night) catch _ {
      panic("the example's stays don't fit")
    }
  }

  planned
}
