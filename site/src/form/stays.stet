// Her changes to where she'll sleep. If one is refused, she's told why.
import widgets/toasts
import ../airport_clock
import ../rules/days { Day }
import ../rules/record { Report }
import ../rules/trip { Place, Refusal, Stay, Trip }
import ../rules/unentered { NewDates }
import ./report
import ./undo

pub fn set_home(place: Place) { change_trip((it, _) => it.home = copy place) }

pub fn add_stay() { change_trip((it, tonight) => it.add_stay(tonight)) }

pub fn set_place(id: Int, place: Place) {
  change_trip((it, _) => if it.position_of(id) is some(stop) { it.set_place(stop, place) })
}

pub fn set_dates(id: Int, arrival: Day, checkout: Day) {
  airport_clock.refresh()
  dates = NewDates { stay: id, arrival, checkout, tonight: airport_clock.tonight }
  change_or_say_why(it => it.set_dates(dates))
}

pub fn add_nights(id: Int, more: Int) {
  change_trip((it, tonight) => {
    stop = it.position_of(id) else return
    it.set_dates(stop, it.stays[stop].arrival, it.stays[stop].checkout + more, tonight)
  })
}

pub fn remove_stay(id: Int) {
  position = report.trip.position_of(id) else return
  stay = copy report.trip.stays[position]
  was_removed = change_trip((it, tonight) => {
    stop = it.position_of(id) else return
    it.remove_stay(stop, tonight)
  })

  if was_removed { undo.offer(stay) }
}

internal fn put_back(stay: Stay) {
  change_trip((it, tonight) => it.insert_stay(stay.place, stay.arrival, stay.checkout, tonight))
}

// `change` is given the trip and tonight's date.
fn change_trip(change: pure fn(edit Trip, Day) fails Refusal) -> ignorable Bool {
  airport_clock.refresh()
  (shown, tonight) = (copy report.trip, airport_clock.tonight)
  change_or_say_why(it => {
    var plans = it.trip else shown
    change(edit plans, tonight)
    it.trip = plans
  })
}

fn change_or_say_why(change: pure fn(edit Report) fails Refusal) -> ignorable Bool {
  report.change_unless_closed(change) catch refusal {
    toasts.show(refusal.reason)
    false
  }
}
