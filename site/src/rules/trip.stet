// Where the passenger sleeps each night.
import json { Json }
import time { DayNumber }
import ./days { Day }

pub const max_nights = 365

// `courier_days` runs from the day that a bag reaches the airport to the evening that it can be at
// the door.
pub table Area | label: Str                | courier_days: Int {
  amsterdam    | "Amsterdam area"          | 0
  netherlands  | "Rest of the Netherlands" | 1
  islands      | "Wadden Islands"          | 2
  neighbors    | "Belgium or Germany"      | 2
  europe       | "Rest of Europe"          | 3
  world        | "Outside Europe"          | 5
}

pub data Place { address: Text = "", area: Area? = none }

pub fn Place.is_complete(self) -> Bool { not @address.is_blank() and @area is not none }

// Her nights there run from `arrival` up to the one before `checkout`.
pub data Stay { key id: Int, place: Place = Place {}, arrival: DayNumber, checkout: DayNumber }

pub fn Stay.nights(self) -> Int { @checkout - @arrival }

// The search's last day goes by `first_night`, so that never changes, whatever her stays do.
pub type Trip {
  pub readonly first_night: DayNumber,
  pub readonly stays: List<Stay> = [],
  pub home: Place = Place {},
}
  // allow(slow-guard): she adds each stay by hand, so there are few.
  claim are_in_order(@stays)

// Each stay has a night, and is over before any later one begins.
spec fn are_in_order(stays: [Stay]) -> Bool {
  every later in 0..stays.size {
    stays[later].arrival < stays[later].checkout
      and every earlier in 0..later { stays[earlier].checkout <= stays[later].arrival }
  }
}

pub table Refusal | reason: Str {
  past            | "That would move nights that have passed. Change tonight's stay, or add one."
  overlap         | "That would overlap another stay. To move a stay, change both of its dates."
  no_night        | "That would leave this stay no night. Its checkout has to come after its arrival."
  no_night_next   | "That would leave the next stay no night. Change or remove that one first."
  too_long        | "A stay can't be longer than a year."
  off_calendar    | "That's past the end of the calendar."
}

pub fn Trip.new(first_night: DayNumber, take home: Place) -> Trip { Trip { first_night, home } }

// What a new form shows.
pub fn Trip.blank(first_night: DayNumber) -> Trip {
  Trip { first_night, stays: [Stay { id: 1, arrival: first_night, checkout: first_night + 1 }] }
}

// The day on which she has left her first `count` stays behind.
pub fn Trip.day_after(self, count: Size) -> DayNumber {
  require count <= @stays.size

  if count == 0 { @first_night } else { @stays[count - 1].checkout }
}

pub fn Trip.home_from(self) -> DayNumber {
  claim every stay in @stays { stay.checkout <= result }
  claim result == (@stays.last()?.checkout else @first_night)

  @day_after(@stays.size)
}

// Her stops are her stays, in order, and then home.
pub fn Trip.place(self, stop: Size) -> Place {
  claim result == if stop < @stays.size { @stays[stop].place } else { @home }

  @stays.get(stop)?.place else @home
}

// Returns none for a night before or between her stays.
pub fn Trip.stop_on(self, night: Day) -> Size? {
  claim every stop in 0..@stays.size {
    (result == stop) == (@stays[stop].arrival <= night < @stays[stop].checkout)
  }

  claim (result == @stays.size) == (night >= @home_from())
  claim if result is some(stop) { stop <= @stays.size }

  if night >= @home_from() { return @stays.size }
  @stays.find_where(stay => stay.arrival <= night < stay.checkout)
}

pub fn Trip.position_of(self, id: Int) -> Size? { @stays.find_where(stay => stay.id == id) }

pub fn Trip.set_place(edit self, stop: Size, place: Place) {
  require stop < @stays.size
  claim @stays.without(stop) == old @stays.without(stop)
  claim @stays[stop] == Stay { ..old @stays[stop], place }

  @stays[stop].place = place
}

// Where a stay with these dates belongs among `stays`.
fn room_for(stays: [Stay], arrival: Day, checkout: Day) -> Size {
  if checkout <= arrival { fail Refusal.no_night }
  if stays.any(other => other.arrival < checkout and arrival < other.checkout) {
    fail Refusal.overlap
  }

  if DayNumber.of(arrival) is none or DayNumber.of(checkout) is none { fail Refusal.off_calendar }
  if checkout - arrival > max_nights { fail Refusal.too_long }
  stays.find_where(other => checkout <= other.arrival) else stays.size
}

pub fn Trip.insert_stay(
  edit self,
  place: Place,
  arrival: Day,
  checkout: Day,
  tonight: Day,
) -> ignorable Size {
  claim if fails {
    identical(self, old self)
  } else {
    @stays.size == old @stays.size + 1 and @stays.without(result) == old @stays
  }

  claim if succeeds {
    @stays[result].place == place
      and @stays[result].arrival == arrival
      and @stays[result].checkout == checkout
      and arrival >= tonight
  }

  claim @first_night == old @first_night and @home == old @home

  // With an id that's in use, an address that she typed would go to another stay.
  claim if succeeds {
    every other in old @stays { other.id != @stays[result].id }
  }

  if arrival < tonight { fail Refusal.past }
  position = room_for(@stays, arrival, checkout)
  id = (@stays.map(stay => stay.id).max() else 0) + 1
  @stays.insert(position, Stay { id, place, arrival, checkout })
  position
}

pub fn Trip.add_stay(edit self, tonight: Day) {
  claim if fails { identical(self, old self) }
  claim if succeeds {
    @stays.last() is some(added)
      and @stays == old @stays + [added]
      and added.arrival == max(old @home_from(), tonight)
      and added.checkout == added.arrival + 1
  }

  arrival: Day = max(@home_from(), tonight)
  @insert_stay(Place {}, arrival, arrival + 1, tonight)
}

pub fn Trip.remove_stay(edit self, stop: Size, tonight: Day) {
  require stop < @stays.size
  claim fails == (old @stays[stop].arrival < tonight)
  claim @stays == if fails { old @stays } else { old @stays.without(stop) }
  claim @first_night == old @first_night and @home == old @home

  if @stays[stop].arrival < tonight { fail Refusal.past }
  @stays.remove(stop)
}

// Both dates are set at once, so that a stay can move past another, into nights that are free.
pub fn Trip.set_dates(edit self, stop: Size, arrival: Day, checkout: Day, tonight: Day) {
  require stop < @stays.size
  spec before = old @stays
  claim if fails { identical(self, old self) }
  claim @stays.size == before.size and @first_night == old @first_night and @home == old @home
  claim if succeeds {
    any stay in @stays {
      stay.id == before[stop].id
        and stay.place == before[stop].place
        and stay.arrival == arrival
        and stay.checkout == checkout
    }
  }

  // Her other bookings end when they did. Only the next can lose nights, and not once it's over.
  claim every at in 0..before.size {
    at == stop or any stay in @stays {
      stay == Stay { ..before[at], arrival: stay.arrival }
        and (stay.arrival == before[at].arrival
          or (at == stop + 1
            and stay.arrival == checkout
            and checkout > before[at].arrival
            and stay.checkout > tonight))
    }
  }

  // A stay that she has slept at isn't moved, and no other is moved onto nights that have gone.
  claim if succeeds and arrival != before[stop].arrival {
    arrival >= tonight and before[stop].arrival >= tonight
  }

  // If another stay follows, she can leave today, but not yesterday.
  claim if succeeds and stop + 1 < before.size { checkout >= min(before[stop].checkout, tonight) }

  // She can have any nights to come that are free, and all but the last of the next stay's.
  claim if (arrival == before[stop].arrival or min(arrival, before[stop].arrival) >= tonight)
      and checkout >= tonight
      and 1 <= checkout - arrival <= 365
      and DayNumber.of(arrival) is not none
      and DayNumber.of(checkout) is not none
      and every at in 0..before.size {
        at == stop
          or before[at].checkout <= arrival
          or checkout <= before[at].arrival
          or (at == stop + 1 and arrival <= before[at].arrival and checkout < before[at].checkout)
      } {
    succeeds
  }

  var stays = copy @stays
  was = stays.remove(stop)
  if arrival != was.arrival and min(arrival, was.arrival) < tonight { fail Refusal.past }
  if stop < stays.size {
    edit next = stays[stop]
    if arrival < checkout < min(was.checkout, tonight) { fail Refusal.past }
    if arrival <= next.arrival < checkout {
      if next.checkout <= tonight { fail Refusal.past }
      if next.checkout <= checkout { fail Refusal.no_night_next }
      next.arrival = checkout
    }
  }

  position = room_for(stays, arrival, checkout)
  stays.insert(position, Stay { ..was, arrival, checkout })
  @stays = stays
}

pub Trip is Json {
  version = 2

  fn upgrade(take old: TripV1) -> Trip {
    var stays = List<Stay>(), arrival = old.first_night
    for done, stay in old.stays {
      invariant arrival == old.first_night + old.stays[..done].sum(it => Int(it.nights))
      invariant are_in_order(stays) and every earlier in stays { earlier.checkout <= arrival }

      checkout = arrival + stay.nights
      stays.push(Stay { id: stay.id, place: stay.place, arrival, checkout })
      arrival = checkout
    }

    Trip { first_night: old.first_night, stays, home: old.home }
  }
}

// A trip as it used to be saved, when each stay began as the one before it ended.
data TripV1 { first_night: DayNumber, stays: List<StayV1> = [], home: Place = Place {} }
  // The page couldn't show a trip that ran past the year 9999.
  where DayNumber.of(first_night + stays.sum(stay => Int(stay.nights))) is not none

pub TripV1 is Json

data StayV1 { id: Int, place: Place = Place {}, nights: Nights = 1 }
type Nights = Int where 1 <= it <= 365
