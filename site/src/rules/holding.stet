// A bag that's been given to a report, on its way to her door.
import time { DayNumber }
import ./days { Day }
import ./delivery { Delivery, earliest_delivery }
import ./trip { Trip }

pub data Holding { bag: Int, lands: DayNumber }

// The desk lists reports in this order.
pub table State | label: Str {
  searching | "Searching"
  found | "Found"
}

pub fn state_of(holding: Holding?) -> State { if holding is none { :searching } else { :found } }

// Where and when the bag would come if it went with the first van that can take it.
pub fn Holding.plan(self, trip: Trip, next_van: Day) -> Delivery? {
  claim result == earliest_delivery(trip, if next_van > @lands { next_van } else { @lands })

  earliest_delivery(trip, max(@lands, next_van))
}
