import ./example

const friday = 20_826  // 8 Jan 2027

fn at(day: Int, time_of_day: Duration) -> Dates {
  days.dates_at(days.date_of(day).start_of_day() + time_of_day)
}

fn sent_to_tulp() -> Holding {
  place = example.trip_from(friday).place(0)
  Holding { bag: 12, lands: friday + 1, stage: :sent(Shipment { place, evening: friday + 1 }) }
}

test "a bag that's sent is promised until five the next morning" {
  (trip, holding) = (example.trip_from(friday), sent_to_tulp())
  (before, after) = (at(friday + 2, 5h - 1s), at(friday + 2, 5h))
  expect holding.state(trip, before.tonight) == :sent
  expect holding.promise(trip, before) == Delivery { day: friday + 1, stop: 0 }
  expect holding.state(trip, after.tonight) == :call_courier
  expect holding.promise(trip, after) is none
}

test "another address, another region or an earlier checkout each end the promise" {
  var trip = example.trip_from(friday)
  tulp = copy trip.place(0)
  match each("address", "region", "checkout") {
    "address" => trip.set_place(0, Place { ..tulp, address: "Hotel V" })
    "region" => trip.set_place(0, Place { ..tulp, area: :netherlands })
    else => trip.set_dates(0, friday, friday + 1, friday)
  }

  expect sent_to_tulp().state(trip, friday + 1) == :call_courier
  expect sent_to_tulp().promise(trip, at(friday + 1, 14h)) is none
}

test "it's the place that counts, and not which of her stops it is" {
  trip = Trip(friday, example.trip_from(friday).place(0))
  expect sent_to_tulp().state(trip, friday + 1) == :sent
}
