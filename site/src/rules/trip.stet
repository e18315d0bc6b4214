// Where the passenger sleeps each night.
import time
import ./days { Day }

pub const max_nights = 365

pub type Nights = Int where 1 <= it <= max_nights

// `courier_days` runs from the day that a bag reaches the airport to the evening that it can be at
// the door.
pub table Area | label: Str                | courier_days: Int {
  amsterdam    | "Amsterdam area"          | 0
  netherlands  | "Rest of the Netherlands" | 1
  islands      | "Wadden Islands"          | 2
  neighbors    | "Belgium or Germany"      | 2
  europe       | "Rest of Europe"          | 3
  world        | "Outside Europe"          | 5
}

pub data Place { address: Text = "", area: Area? = none }

pub fn Place.is_complete(self) -> Bool { not @address.is_blank() and @area is not none }

pub data Stay { key id: Int, place: Place = Place {}, nights: Nights = 1 }

// Each stay begins on the morning that the one before it ends, so no two can overlap. After the
// last one she's at `home` for good.
pub data Trip { first_night: time.DayNumber, stays: List<Stay> = [], home: Place = Place {} }

// What a new form shows.
pub fn Trip.blank(first_night: time.DayNumber) -> Trip {
  Trip { first_night, stays: [Stay { id: 1 }] }
}

// The day on which she has left her first `count` stays behind, and moves to the next place.
pub fn Trip.day_after(self, count: Size) -> Day {
  require count <= @stays.size

  @first_night + @stays[..count].sum(stay => Int(stay.nights))
}

// The claims about deliveries rest on `day_after`, so this says what it has to be.
pub proof fn stays_last_their_nights(trip: Trip, stop: Size) {
  claim trip.day_after(0) == trip.first_night
  claim if stop < trip.stays.size {
    trip.day_after(stop + 1) == trip.day_after(stop) + trip.stays[stop].nights
  }
}

// Her stops are her stays, in order, and then home.
pub fn Trip.place(self, stop: Size) -> Place {
  claim result == if stop < @stays.size { @stays[stop].place } else { @home }

  @stays.get(stop)?.place else @home
}

pub fn Trip.stop_on(self, night: Day) -> Size? {
  claim (result is none) == (night < @first_night)
  claim if result is some(stop) {
    stop <= @stays.size
      and @day_after(stop) <= night
      and (stop == @stays.size or night < @day_after(stop + 1))
  }

  if night < @first_night { return none }
  for stop in 0..@stays.size {
    if night < @day_after(stop + 1) { return stop }
  }

  @stays.size
}

pub fn Trip.position_of(self, id: Int) -> Size? { @stays.find_where(stay => stay.id == id) }

pub fn Trip.insert_stay(edit self, position: Size, place: Place = Place {}, nights: Nights = 1) {
  spec at = min(position, old @stays.size)
  claim @stays.size == old @stays.size + 1 and @stays.without(at) == old @stays
  claim @stays[at].place == place and @stays[at].nights == nights
  claim @first_night == old @first_night and @home == old @home

  // With an id that's in use, an address that she typed would go to another stay.
  claim every other in old @stays { other.id != @stays[at].id }

  id = (@stays.map(stay => stay.id).max() else 0) + 1
  @stays.insert(min(position, @stays.size), Stay { id, place, nights })
}

// Takes on her new plans, or returns false if they'd disturb the past. Each date follows from the
// stays before it, so an edit could slide an old stay into the future, or a new one into the past.
pub fn Trip.revise(edit self, plans: Trip, tonight: Day) -> Bool {
  spec was = old self
  claim identical(self, if result { plans } else { was })

  // Her other bookings end when they did, so no edit moves two checkouts.
  claim if @stays.size == was.stays.size {
    every later in 0..@stays.size {
      every earlier in 0..later {
        @day_after(earlier + 1) == was.day_after(earlier + 1)
          or @day_after(later + 1) == was.day_after(later + 1)
      }
    }
  }

  // A place that she has left stays left, unless she adds nights to that very stay.
  claim every stop in 0..was.stays.size {
    if was.day_after(stop + 1) <= tonight {
      stop < @stays.size
        and @stays[stop].id == was.stays[stop].id
        and (@day_after(stop + 1) <= tonight or @stays[stop].nights > was.stays[stop].nights)
    }
  }

  // No stay is slid back onto nights that have gone, where no van could reach it.
  claim every stop in 0..min(was.stays.size, @stays.size) {
    if @day_after(stop) < tonight {
      @stays[stop].id == was.stays[stop].id and @day_after(stop) >= was.day_after(stop)
    }
  }

  // She can do as she likes with the nights to come. If she has already slept where she is, that
  // stay only has to keep those nights.
  claim every here in 0..=min(was.stays.size, plans.stays.size) {
    if was.stop_on(tonight) == here
        and plans.first_night == was.first_night
        and plans.stays[..here] == was.stays[..here]
        and (here == was.stays.size
          or was.day_after(here) == tonight
          or (plans.stays.get(here)?.id == was.stays[here].id
            and plans.day_after(here + 1) >= tonight)) {
      result
    }
  }

  for stop, stay in @stays {
    (begins, ends) = (@day_after(stop), @day_after(stop + 1))
    if begins < tonight and plans.stays.get(stop)?.id != stay.id { return false }
    if stop >= plans.stays.size { continue }
    if plans.day_after(stop) < min(begins, tonight) { return false }
    if ends <= tonight and plans.day_after(stop) != begins { return false }
  }

  self = plans
  true
}
