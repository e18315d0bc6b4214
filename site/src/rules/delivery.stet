// Where and when a bag can catch up with its owner. Couriers come in the evening, so a bag only
// goes where she sleeps that night, and never to a place that she checked out of that morning.
// A bag `lands` in Amsterdam, and an `arrival` is always hers, at a stay.
import ./days { Day }
import ./trip { Place, Trip }

pub const longest_courier_days = 5

// `stop` is a position among the trip's stays, and one past the last is home.
pub data Delivery { day: Day, stop: Size }

// Whether a bag that reaches the airport on the day `lands` could be handed over on `day`.
spec fn is_reachable(trip: Trip, lands: Day, day: Day) -> Bool {
  trip.stop_on(day) is some(stop)
    and not trip.place(stop).address.is_blank()
    and trip.place(stop).area is some(area)
    and lands + area.courier_days <= day
}

// Returns none if the bag would miss her everywhere, so that it has to wait at the airport.
pub fn earliest_delivery(trip: Trip, lands: Day) -> Delivery? {
  // She has got there, and hasn't left yet.
  claim if result is some(delivery) { trip.stop_on(delivery.day) == delivery.stop }

  // The courier has an address, and the time to get there.
  claim if result is some(delivery) {
    not trip.place(delivery.stop).address.is_blank()
      and trip.place(delivery.stop).area is some(area)
      and lands + area.courier_days <= delivery.day
  }

  // If any day would do, there's a delivery, and no later than that.
  claim every day: Day {
    if is_reachable(trip, lands, day) { result is some(delivery) and delivery.day <= day }
  }

  for stop, stay in trip.stays {
    day = max(stay.arrival, soonest_at(stay.place, lands) else continue)
    if day < stay.checkout { return Delivery { day, stop } }
  }

  Delivery { day: max(trip.home_from(), try soonest_at(trip.home, lands)), stop: trip.stays.size }
}

// The first evening on which a courier could be at the door, if the address is whole.
fn soonest_at(place: Place, lands: Day) -> Day? {
  if place.is_complete() { lands + (try place.area).courier_days } else { none }
}

// After this many days, the Montreal Convention counts a delayed bag as lost.
pub const days_of_search = 21

pub data Outcome { key lands: Day, delivery: Delivery? }

// What happens for each day on which the bag could still turn up, from `next_van` on.
pub fn schedule(trip: Trip, next_van: Day) -> List<Outcome> {
  claim result.size == max(0, trip.first_night + days_of_search + 1 - next_van)
  claim every at in 0..result.size {
    result[at].lands == next_van + at
      and result[at].delivery == earliest_delivery(trip, result[at].lands)
  }

  // The harm would be a van at a door that she has left. This takes her dates from the form
  // itself, with none of the code's helpers.
  claim every outcome in result {
    if outcome.delivery is some(delivery) {
      next_van <= outcome.lands <= delivery.day
        and if trip.stays.get(delivery.stop) is some(stay) {
          stay.arrival <= delivery.day < stay.checkout
        } else {
          every stay in trip.stays { stay.checkout <= delivery.day }
        }
    }
  }

  var outcomes = List<Outcome>()
  for lands in next_van..=trip.first_night + days_of_search {
    outcomes.push(Outcome { lands, delivery: earliest_delivery(trip, lands) })
  }

  outcomes
}

// A run of landing days on which the bag goes to the same stop, or to none.
pub data Span { key first: Day, last: Day, stop: Size? }

pub fn spans(outcomes: [Outcome]) -> List<Span> {
  spec are_in_a_row = every at in 0..outcomes.size { outcomes[at].lands == outcomes[0].lands + at }

  // Her copy has every day of a schedule, and never gives one another stop than the agent's.
  claim if are_in_a_row {
    every outcome in outcomes {
      (any span in result { span.first <= outcome.lands <= span.last }) and every span in result {
        if span.first <= outcome.lands <= span.last { span.stop == outcome.delivery?.stop }
      }
    }
  }

  // It has no other days.
  claim if are_in_a_row {
    every span in result {
      outcomes[0].lands <= span.first <= span.last < outcomes[0].lands + outcomes.size
    }
  }

  var found = List<Span>()
  for done, outcome in outcomes {
    invariant if done > 0 { found[found.size - 1].last == outcomes[done - 1].lands }
    invariant if are_in_a_row {
      every span in found {
        outcomes[0].lands <= span.first <= span.last < outcomes[0].lands + done
          and every at in 0..done {
            if span.first <= outcomes[at].lands <= span.last {
              span.stop == outcomes[at].delivery?.stop
            }
          }
      }
    }

    stop = outcome.delivery?.stop
    if not found.is_empty() and found[found.size - 1].stop == stop {
      found[found.size - 1].last = outcome.lands
    } else {
      found.push(Span { first: outcome.lands, last: outcome.lands, stop })
    }
  }

  found
}
