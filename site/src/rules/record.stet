// All that's saved of a report, and when it's covered.
import json { Json }
import time { DayNumber }
import ./answers { Answers, Question }
import ./contact { Contact }
import ./flights
import ./privacy
import ./trip { Refusal, Trip }
import ./unentered { NewDates, Unentered }

// The trip is none until she changes it or finishes, which fixes its dates while the form isn't
// empty.
pub data Report {
  answers: Answers = Answers {},
  trip: Trip? = none,
  contact: Contact = Contact {},
  // What she's typing in its place, once the report has a reference. Only her own form shows it.
  new_contact: Contact? = none,
  // She's given one when she first finishes, so a finished report is one that has a reference.
  reference: Text = "",
  // Saved reports fix this name, but it only says that her contact details are settled. It's false
  // again while she changes them, though the report is still finished, kept and listed.
  is_finished: Bool = false,
  // A field that's taken off the page can't save itself, so what it holds is kept here.
  unentered: Unentered? = none,
  // The last press or key in any tab. It's none while the form is empty, and once the report has
  // been covered.
  last_used: Moment? = none,
}

pub Report is Json { is_saved = true }

pub fn Report.trip_or_blank(self, tonight: DayNumber) -> Trip { @trip else Trip.blank(tonight) }

pub fn Report.is_empty(self) -> Bool {
  Question.all.all(question => @answers.is_blank(question))
    and @answers.unsure.is_empty()
    and (@trip.map(trip => trip == Trip.blank(trip.first_night)) else true)
    and @contact.name.is_blank()
    and @contact.phone_or_email.is_blank()
    and @reference.is_empty()
    and @unentered is none
}

fn Report.or_new(take self) -> Report {
  if @is_empty() { Report {} } else { self }
}

// An earlier version of the page saved empty forms with their dates.
pub fn read_form(saved: Str) -> Report? {
  claim if result is some(report) and report.is_empty() { report == Report {} }

  (try json.try_decode<Report>(saved)).or_new()
}

pub fn Report.is_covered(self, now: Moment) -> Bool {
  claim if self == Report {} or privacy.is_recent(@last_used, now) { not result }
  claim result or privacy.is_recent(@last_used, now) or @is_empty()

  // The harm would be to show a stranger anything that she entered.
  claim if not result and not privacy.is_recent(@last_used, now) {
    (every question: Question { @answers.is_blank(question) })
      and @contact.name.is_blank()
      and @contact.phone_or_email.is_blank()
      and @reference == ""
      and @unentered is none
      and if @trip is some(trip) {
        trip.home.address == "" and every stay in trip.stays { stay.place.address == "" }
      }
  }

  not @is_empty() and not privacy.is_recent(@last_used, now)
}

// Notes a press or a key, and takes on whatever that changed.
pub fn Report.update(edit self, take changed: Report, now: Moment) {
  // Every change to the form comes through here, and none may leave an agent unable to reach her.
  require @reference.is_empty() or changed.contact == @contact or changed.contact.is_complete()

  // A stranger's presses neither uncover a report nor change it, even before the page has noticed.
  claim if (old self).is_covered(now) { identical(self, old self) } else { not @is_covered(now) }

  // An empty form is never covered, so the next passenger would inherit whatever it kept.
  claim if @is_empty() { self == Report {} }

  if @is_covered(now) { return }
  self = Report { ..changed, last_used: now }.or_new()
}

pub fn Report.set_flights(edit self, typed: [Text]) { @answers.set_flights(flights.tidied(typed)) }

pub fn Report.set_dates(edit self, dates: NewDates) {
  var plans = @trip_or_blank(dates.tonight)
  stop = plans.position_of(dates.stay) else return
  plans.set_dates(stop, dates.arrival, dates.checkout, dates.tonight)
  @trip = plans
}

// Saves what's unentered as leaving its field would. This isn't a press, and a cover doesn't stop
// it.
pub fn Report.enter(edit self) -> Refusal? {
  claim @unentered is none
  claim self == Report {} or (@last_used == old @last_used and not @is_empty())
  claim if old @unentered is some(:thing(words)) and words.text != "" {
    @answers.contents.has(words.text)
  }

  claim if result is not none { self == Report { ..old self, unentered: none }.or_new() }

  // Dates that aren't refused are her stay's, unless they put an empty form back to one night.
  claim if old @unentered is some(:dates(dates))
      and result is none
      and (old self).trip_or_blank(dates.tonight).position_of(dates.stay) is not none {
    (self == Report {}
        and dates.checkout == dates.arrival + 1
        and Report { ..old self, trip: none, unentered: none }.is_empty())
      or (@trip is some(trip) and any stay in trip.stays {
        stay.id == dates.stay and stay.arrival == dates.arrival and stay.checkout == dates.checkout
      })
  }

  var refusal: Refusal? = none
  match @unentered.take() {
    some(:flight(words)) => @set_flights(words.entered_in(@answers.flights))
    some(:thing(words)) => @answers.contents = words.entered_in(@answers.contents)
    some(:dates(dates)) => @set_dates(dates) catch reason { refusal = reason }
    none => {}
  }

  self = @or_new()
  refusal
}

// What the contact fields show.
pub fn Report.typed_contact(self) -> Contact { @new_contact else @contact }

pub fn Report.type_contact(edit self, take typed: Contact) {
  claim @typed_contact() == old typed
  claim if @reference != "" { @contact == old @contact }

  @new_contact = none
  if @reference.is_empty() { @contact = typed } else { @new_contact = typed }
}

// This does nothing until she can be reached. A report that's finished again keeps its reference.
pub fn Report.finish(edit self, unused_reference: Str, tonight: DayNumber) {
  claim if (old self).typed_contact().is_complete() {
    @is_finished and @contact == (old self).typed_contact() and @new_contact is none
  } else {
    identical(self, old self)
  }

  claim if old @reference != "" { @reference == old @reference }

  if not @typed_contact().is_complete() { return }
  @contact = @typed_contact()
  @new_contact = none
  if @reference.is_empty() { @reference = unused_reference }
  @trip = @trip_or_blank(tonight)
  @is_finished = true
}

pub fn Report.uncover(edit self, entry: Str, now: Moment) -> Bool {
  claim result == (old @contact.matches(entry) or privacy.is_staff_code(entry))
  claim if result { not @is_covered(now) } else { identical(self, old self) }
  claim identical(self, Report { ..old self, last_used: @last_used })

  if not @contact.matches(entry) and not privacy.is_staff_code(entry) { return false }
  @last_used = now
  true
}
