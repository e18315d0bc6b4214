import ./trip { Area, Place }

// Each stay is an arrival, a checkout and a region.
fn trip_of(stays: [(Day, Day, Area?)], home: Area? = none, address: Str = "Somewhere") -> Trip {
  var trip = Trip(0, Place { address: "Home", area: home })
  for (arrival, checkout, area) in stays {
    trip.insert_stay(Place { address, area }, arrival, checkout, 0)
  }

  trip
}

fn day_and_stop(trip: Trip, lands: Day) -> (Day, Int)? {
  earliest_delivery(trip, lands).map(delivery => (delivery.day, Int(delivery.stop)))
}

// She sleeps in Amsterdam on nights 0 and 1, on Texel on 2 to 4, and then at home.
fn holiday(home: Area? = :europe) -> Trip { trip_of([(0, 2, :amsterdam), (2, 5, :islands)], home) }

test "the bag follows her from stop to stop" {
  expect day_and_stop(holiday(), 0) == (0, 0)
  expect day_and_stop(holiday(), 1) == (1, 0)
  expect day_and_stop(holiday(), 2) == (4, 1)
}

test "a bag that would come on the day she checks out goes to the next place" {
  expect day_and_stop(holiday(), 3) == (6, 2)
}

// A time that's too short would send the van after she has left, with every claim still true.
test "a courier takes from none to five days, by region" {
  days = Area.all.map(area => day_and_stop(trip_of([(0, 9, area)]), 0)?.0 else -1)
  expect days == [0, 1, 2, 2, 3, 5]
}

test "a bag isn't sent ahead to a place that she hasn't reached" {
  expect day_and_stop(trip_of([(0, 9, none), (9, 10, :amsterdam)]), 0) == (9, 1)
  expect day_and_stop(trip_of([(9, 10, :amsterdam)], home: :amsterdam), 0) == (9, 0)
}

test "with nowhere left to send it, the bag waits" {
  expect day_and_stop(trip_of([]), 0) is none
  expect day_and_stop(holiday(home: none), 3) is none
  expect day_and_stop(trip_of([(0, 3, :amsterdam)], address: " "), 0) is none
}

test "the schedule runs to the 21st day after her first night, and leaves out days gone by" {
  expect schedule(holiday(), 0).size == 22
  expect schedule(holiday(), 20).map(outcome => outcome.lands) == [20, 21]
  expect schedule(holiday(), 22).is_empty()
}

type Few = Int where 1 <= it <= 4

test "deliveries agree with a diary of her nights" (
  stays: List<(Few?, Few, Area?)>,
  home: Area?,
  late: Few,
) {
  var diary = List<(Int, Area?)>(), booked = List<(Day, Day, Area?)>()
  for stop, (gap, nights, area) in stays {
    diary.grow_by(gap else 0, (stop, none))
    booked.push((diary.size, diary.size + nights, area))
    diary.grow_by(nights, (stop, area))
  }

  diary.grow_by(20, (stays.size, home))

  var expected: (Day, Int)? = none
  for night, (stop, area) in reverse diary {
    if area is some(known) and night - known.courier_days >= late { expected = (night, stop) }
  }

  expect day_and_stop(trip_of(booked, home), late) == expected
}
