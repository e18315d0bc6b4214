// A made-up timetable, and what a passenger's flights say about where her bag could have stopped.
import ./looks { Likeness }
import ./typing

// `days_away` is how long a bag that's held there takes to reach Amsterdam.
pub table Airport | code: Str | city: Str   | days_away: Int {
  amsterdam       | "AMS"     | "Amsterdam" | 0
  london          | "LHR"     | "London"    | 1
  paris           | "CDG"     | "Paris"     | 1
  frankfurt       | "FRA"     | "Frankfurt" | 1
  lisbon          | "LIS"     | "Lisbon"    | 1
  istanbul        | "IST"     | "Istanbul"  | 2
  new_york        | "JFK"     | "New York"  | 2
  singapore       | "SIN"     | "Singapore" | 3
}

pub data Flight { number: Text, from: Airport, to: Airport }

pub const timetable: List<Flight> = [
  Flight { number: "KL 1008", from: :london, to: :amsterdam },
  Flight { number: "BA 430", from: :london, to: :amsterdam },
  Flight { number: "KL 1406", from: :paris, to: :amsterdam },
  Flight { number: "LH 992", from: :frankfurt, to: :amsterdam },
  Flight { number: "TP 674", from: :lisbon, to: :amsterdam },
  Flight { number: "TK 1951", from: :istanbul, to: :amsterdam },
  Flight { number: "DL 46", from: :new_york, to: :amsterdam },
  Flight { number: "SQ 324", from: :singapore, to: :amsterdam },
  Flight { number: "AF 1025", from: :lisbon, to: :paris },
  Flight { number: "AF 7", from: :new_york, to: :paris },
  Flight { number: "BA 178", from: :new_york, to: :london },
  Flight { number: "BA 12", from: :singapore, to: :london },
  Flight { number: "LH 1299", from: :istanbul, to: :frankfurt },
  Flight { number: "TK 55", from: :singapore, to: :istanbul },
]

pub fn find_flight(typed: Str) -> Flight? {
  wanted = flight_key(typed)
  timetable.first_where(flight => flight_key(flight.number) == wanted)
}

// Each flight once, and as the timetable spells it.
pub fn tidied(typed: [Text]) -> List<Text> {
  var numbers = List<Text>()
  for entry in typed {
    number = find_flight(entry)?.number else entry.trim()
    if not number.is_blank() and not numbers.has(number) { numbers.push(number) }
  }

  numbers
}

// A boarding pass may print BA 430 as BA0430.
fn flight_key(typed: Str) -> List<u8> {
  var key = List<u8>()
  for byte in typing.plain(typed).upper_ascii().bytes {
    is_padding = byte.is_space() or (byte == '0' and key.size == 2)
    if not is_padding { key.push(byte) }
  }

  key
}

// The airports that she passed through, in order. The route is whole if every flight is in the
// timetable and they join up all the way to Amsterdam.
pub data Route { stops: List<Airport>, is_whole: Bool }

pub fn Route.of(numbers: [Text]) -> Route {
  claim if numbers.is_empty() { not result.is_whole }
  claim every number in numbers { find_flight(number) is not none or not result.is_whole }
  claim if result.is_whole {
    result.stops.last() == :amsterdam and result.stops.any(stop => stop != :amsterdam)
  }

  var legs = numbers.filter_map(number => find_flight(number))
  var is_whole = legs.size == numbers.size and not numbers.is_empty()
  var stops = List<Airport>()
  while first_leg(legs) is some(position) {
    invariant if is_whole {
      every number in numbers { find_flight(number) is not none }
    }

    leg = legs.remove(position)
    if stops.last() != leg.from {
      if not stops.is_empty() { is_whole = false }
      stops.push(leg.from)
    }

    stops.push(leg.to)
  }

  Route { is_whole: is_whole and stops.last() == :amsterdam, stops }
}

// She may give her flights in any order. The first is one that no other leads to.
fn first_leg(legs: [Flight]) -> Size? {
  legs.find_where(leg => legs.all(other => other.to != leg.from))
}

// A flight that she hasn't given yet could have gone anywhere, so only a whole route rules out.
pub fn Route.against(self, held_at: Airport) -> Likeness {
  if @stops.has(held_at) { :same } else if @is_whole { :different } else { :unknown }
}
