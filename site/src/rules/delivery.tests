import ./trip { Area, Nights, Place, Stay }

fn stay(nights: Nights, area: Area?, address: Str = "Somewhere") -> Stay {
  Stay { id: 0, place: Place { address, area }, nights }
}

fn day_and_stop(trip: Trip, arrival: Day) -> (Day, Int)? {
  earliest_delivery(trip, arrival).map(delivery => (delivery.day, Int(delivery.stop)))
}

// She sleeps in Amsterdam on nights 0 and 1, on Texel on 2 to 4, and then at home.
fn holiday() -> Trip {
  home = Place { address: "Lisbon", area: :europe }
  Trip { first_night: 0, stays: [stay(2, :amsterdam), stay(3, :islands)], home }
}

test "the bag follows her from stop to stop" {
  expect day_and_stop(holiday(), 0) == (0, 0)
  expect day_and_stop(holiday(), 1) == (1, 0)
  expect day_and_stop(holiday(), 2) == (4, 1)
}

test "a bag that would come on the day she checks out goes to the next place" {
  expect day_and_stop(holiday(), 3) == (6, 2)
}

// A time that's too short would send the van after she has left, with every claim still true.
test "a courier takes from none to five days, by region" {
  days = Area.all.map(
    area => day_and_stop(Trip { first_night: 0, stays: [stay(9, area)] }, 0)?.0 else -1
  )
  expect days == [0, 1, 2, 2, 3, 5]
}

test "a bag isn't sent ahead to a place that she hasn't reached" {
  trip = Trip { first_night: 0, stays: [stay(9, none), stay(1, :amsterdam)] }
  expect day_and_stop(trip, 0) == (9, 1)
}

test "with nowhere left to send it, the bag waits" {
  expect day_and_stop(Trip { first_night: 0 }, 0) is none
  expect day_and_stop(Trip { ..holiday(), home: Place {} }, 3) is none
  expect day_and_stop(Trip { first_night: 0, stays: [stay(3, :amsterdam, address: " ")] }, 0)
    is none
}

test "the schedule runs to the 21st day after her first night, and leaves out days gone by" {
  expect schedule(holiday(), 0).size == 22
  expect schedule(holiday(), 20).map(outcome => outcome.arrival) == [20, 21]
  expect schedule(holiday(), 22).is_empty()
}

type Few = Int where 1 <= it <= 4

test "deliveries agree with a diary of her nights" (
  stays: List<(Few, Area?)>,
  home: Area?,
  late: Few,
) {
  var diary = List<(Int, Area?)>()
  for stop, (nights, area) in stays { diary.grow_by(nights, (stop, area)) }
  diary.grow_by(20, (stays.size, home))

  var expected: (Day, Int)? = none
  for night, (stop, area) in reverse diary {
    if area is some(known) and night - known.courier_days >= late { expected = (night, stop) }
  }

  trip = Trip {
    first_night: 0,
    stays: stays.map(((nights, area)) => stay(nights, area)),
    home: Place { address: "Home", area: home },
  }

  expect day_and_stop(trip, late) == expected
}
