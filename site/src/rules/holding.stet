// A bag that's been given to a report, on its way to her door.
import time { DayNumber }
import ./days { Dates, Day }
import ./delivery { Delivery, earliest_delivery }
import ./trip { Place, Trip }

// What the courier was told. It stays as it is, whatever her stays do.
pub data Shipment { place: Place, evening: DayNumber }

pub type Stage = waiting | sent(Shipment) | delivered(Shipment)

pub data Holding { bag: Int, lands: DayNumber, stage: Stage = :waiting }

// The desk lists reports in this order.
pub table State | label: Str {
  call_courier  | "Call courier"
  searching     | "Searching"
  found         | "Found"
  sent          | "Sent"
  delivered     | "Delivered"
}

// This takes her dates from the form itself, with none of the code's helpers.
pub spec fn sleeps_at(trip: Trip, place: Place, night: Day) -> Bool {
  (any stay in trip.stays {
    stay.place == place and stay.arrival <= night < stay.checkout
  }) or (trip.home == place and night >= (trip.stays.last()?.checkout else trip.first_night))
}

// The stop at which the courier will find her. It's none if she won't be at that very place.
pub fn Shipment.stop_in(self, trip: Trip) -> Size? {
  claim (result is not none) == sleeps_at(trip, @place, @evening)

  stop = try trip.stop_on(@evening)
  if trip.place(stop) == @place { stop } else { none }
}

pub fn Shipment.is_overdue(self, tonight: Day) -> Bool { tonight > @evening }

pub fn Holding.state(self, trip: Trip, tonight: Day) -> State {
  claim (result == :found) == (@stage == :waiting) and result != :searching
  claim (result == :delivered) == (@stage is :delivered(_))
  claim (result == :call_courier)
    == (@stage is :sent(shipment)
      and (tonight > shipment.evening or not sleeps_at(trip, shipment.place, shipment.evening)))

  match @stage {
    :waiting => :found
    :sent(it) if it.is_overdue(tonight) or it.stop_in(trip) is none => :call_courier
    :sent(_) => :sent
    :delivered(_) => :delivered
  }
}

// Where and when the bag would come if it went with the first van that can take it.
pub fn Holding.plan(self, trip: Trip, next_van: Day) -> Delivery? {
  claim result == earliest_delivery(trip, if next_van > @lands { next_van } else { @lands })

  earliest_delivery(trip, max(@lands, next_van))
}

// The delivery that her copy gives, if any.
pub fn Holding.promise(self, trip: Trip, dates: Dates) -> Delivery? {
  claim match @state(trip, dates.tonight) {
    :found => result == @plan(trip, dates.next_van)
    :sent => @stage is :sent(shipment)
      and result is some(promised)
      and promised.day == shipment.evening
      and trip.place(promised.stop) == shipment.place
    else => result is none
  }

  // The harm would be to have her wait for a van that goes to another door, or that's been and
  // gone.
  claim if result is some(promised) {
    sleeps_at(trip, trip.place(promised.stop), promised.day)
      and promised.day >= min(dates.tonight, dates.next_van)
  }

  match @stage {
    :waiting => @plan(trip, dates.next_van)
    :sent(it) if it.is_overdue(dates.tonight) => none
    :sent(it) => Delivery { day: it.evening, stop: try it.stop_in(trip) }
    :delivered(_) => none
  }
}
