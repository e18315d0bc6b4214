// A bag that's been given to a report, on its way to her door.
import time { DayNumber }

pub data Holding { bag: Int, lands: DayNumber }

// The desk lists reports in this order.
pub table State | label: Str {
  searching | "Searching"
  found | "Found"
}

pub fn state_of(holding: Holding?) -> State { if holding is none { :searching } else { :found } }
