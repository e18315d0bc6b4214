// The report that the passenger is filling in. It's saved in the browser at every change.
import storage
import widgets/toasts
import ../airport_clock
import ../cabinet
import ../rules/asking
import ../rules/delivery
import ../rules/matching
import ../rules/privacy
import ../rules/record { Report }
import ../rules/register
import ../rules/unclaimed
import ../rules/unentered { Unentered }
import ../steps
import ./undo

const storage_key = "missing-bag-report"

live saved = storage.slot(
  storage_key,
  Report {},
  from_text: record.read_form,
  on.outside_change: hear_other_tab(),
)

// What one of this tab's fields holds. The report has it too, until it's entered or erased.
var unentered_here: Unentered? = none

// The fields are drawn afresh whenever this changes, which drops all that they hold for themselves.
pub var fields_key = 0

// The last press in this tab, until it has been left for as long as covers a report.
var last_press: Moment? = none
live was_left = @last_press is not none and not privacy.is_recent(@last_press, airport_clock.now)

pub live current = @saved.value
pub live answers = @saved.value.answers
pub live holding = cabinet.register.cases.get(@reference)?.holding
pub live is_closed = cabinet.register.is_closed(@reference)
pub live rulings = cabinet.register.rulings_for(@reference)
pub live candidates = matching.candidates(@answers, @rulings, unclaimed.outsides)

pub live best_question = if @holding is none {
  asking.best_question(@answers, @candidates)
} else {
  none
}

pub live tagged_bag = @candidates.first_where(bag => matching.has_exact_tag(@answers, bag))

pub live trip = @saved.value.trip_or_blank(airport_clock.tonight)

pub live outcomes = delivery.schedule(@trip, airport_clock.next_van)

pub live contact = @saved.value.contact
pub live typed_contact = @saved.value.typed_contact()
pub live reference = @saved.value.reference
pub live is_contact_settled = @saved.value.is_finished
pub live is_empty = @saved.value.is_empty()
pub live is_covered = @saved.value.is_covered(airport_clock.now)

fn hear_other_tab() {
  latest = @saved.value
  undo.hear_other_tab(latest)
  if latest.unentered != @unentered_here { forget_unentered() }

  // Otherwise its latest press could seem to lie in the future.
  airport_clock.refresh()
}

// Returns false, and tells her why, if the report is closed.
internal fn change_unless_closed<E>(change: pure fn(edit Report) fails E) -> ignorable Bool
    fails E {
  if not latest().reference.is_empty() { cabinet.refresh() }
  if @is_closed {
    toasts.show(register.Refusal.closed.reason)
    return false
  }

  change_as_press(change)
  true
}

// This counts as a press. A covered report isn't changed.
fn change_as_press<E>(change: pure fn(edit Report) fails E) fails E {
  now = note_press()

  // To press anything here, she has left the field in another tab.
  if latest().unentered != @unentered_here { enter() }
  @saved.change(report => {
    var changed = copy report
    change(edit changed)
    report.update(changed, now)
  })
}

pub fn set_unentered(unentered: Unentered?) {
  if unentered == @unentered_here { return }
  change_as_press(report => report.unentered = copy unentered)
  @unentered_here = @saved.value.unentered
}

// Saves what's unentered, in place of a field that she has gone from without leaving it.
fn enter() {
  if latest().unentered is not none {
    cabinet.refresh()
    (is_too_late, was_covered) = (@is_closed, @is_covered)
    refusal = @saved.change(report => {
      if is_too_late { report.unentered = none }
      report.enter()
    })

    if refusal is some(it) and not was_covered { toasts.show(it.reason) }
  }

  forget_unentered()
}

fn forget_unentered() {
  if @unentered_here.take() is not none { @fields_key += 1 }
}

// This runs as the page opens, too, since Back can lead to another site.
task enter_on_moving {
  restart on steps.current, steps.is_at_desk

  enter()
}

// A screen reader may click without a pointer, and a dialog keeps its keydowns to itself.
task note_presses {
  loop {
    await Window.wait_for(["pointerdown", "click", "keydown", "keyup"])
    if @saved.value.last_used is none {
      note_press()
    } else {
      change_as_press(_ => {})
    }
  }
}

fn note_press() -> ignorable Moment {
  now = airport_clock.refresh()
  if @was_left { clear_screen() }
  @last_press = now
  now
}

// An empty form is never covered, so what's only on its screen would wait for a stranger.
task clear_when_left {
  run while @was_left

  clear_screen()
  @last_press = none
}

// Drops all that isn't in the report, such as a refused date, an address that Undo would put back,
// and the browser's own record of what was typed.
fn clear_screen() {
  undo.withdraw()
  @fields_key += 1
}

// Timers stop while the device sleeps, so this keeps looking at the clock.
task watch_clock {
  run while @saved.value.last_used is not none or @last_press is not none

  loop {
    await sleep(1s)
    airport_clock.refresh()
  }
}

// With its time forgotten, setting the clock back can't uncover the report.
task keep_covered {
  run while @is_covered

  enter()
  if @saved.value.last_used is none { return }
  now = airport_clock.refresh()
  @saved.change(report => if report.is_covered(now) { report.last_used = none })
}

pub fn uncover(entry: Str) -> Bool {
  now = airport_clock.refresh()
  @saved.change(report => report.uncover(entry, now))
}

pub fn finish() {
  // All tabs share the one form, so no other report can take this before hers is in the register.
  cabinet.refresh()
  (unused, tonight) = (cabinet.register.new_reference(Random.below(100_000)), airport_clock.tonight)
  change_unless_closed(report => report.finish(unused, tonight))
}

// The report on the form, even if another tab has only just changed it.
pub fn latest() -> Report {
  @saved.read_again()
  @saved.value
}

// Empties the form, unless it has a report to keep that can't be saved. Returns whether it did.
pub fn put_away() -> Bool {
  enter()
  hers = latest()
  if not hers.reference.is_empty() and not cabinet.change(it => it.keep(hers)) { return false }
  erase()
  true
}

// Puts a report back on the empty form. Returns false if the details don't match one.
pub fn bring_back(reference_typed: Str, entry: Str) -> Bool {
  cabinet.refresh()
  found = cabinet.register.find(reference_typed, entry) else return false
  undo.withdraw()

  // Another tab may have just put a report on the form.
  change_unless_closed(report => if report.is_empty() { report = found })
  true
}

pub fn erase() {
  clear_screen()
  @saved.set(Report {})

  // That save can fail, and the slot keeps copies of what it couldn't read, under longer keys.
  for key in Storage.keys(:local) {
    if key.starts_with(storage_key) { _ = Storage.set(:local, key, none) }
  }
}
