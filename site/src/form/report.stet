// The report that the passenger is filling in, which all tabs share. It's saved in the browser at
// every change. Her screens read it here, and change it through the other files in this folder.
import storage
import widgets/toasts
import ../airport_clock
import ../cabinet
import ../rules/asking
import ../rules/delivery
import ../rules/matching
import ../rules/record { Report }
import ../rules/register
import ../rules/unclaimed
import ./entering
import ./undo
import ./watch

const storage_key = "missing-bag-report"

live saved = storage.slot(
  storage_key,
  Report {},
  from_text: record.read_form,
  on.outside_change: hear_other_tab(),
)

pub live current = @saved.value
pub live answers = @saved.value.answers
pub live holding = cabinet.register.cases.get(@reference)?.holding
pub live is_closed = cabinet.register.is_closed(@reference)
pub live rulings = cabinet.register.rulings_for(@reference)
pub live candidates = matching.candidates(@answers, @rulings, unclaimed.outsides)

pub live best_question = if @holding is none {
  asking.best_question(@answers, @candidates)
} else {
  none
}

pub live tagged_bag = @candidates.first_where(bag => matching.has_exact_tag(@answers, bag))

pub live trip = @saved.value.trip_or_blank(airport_clock.tonight)

pub live outcomes = delivery.schedule(@trip, airport_clock.next_van)

pub live contact = @saved.value.contact
pub live typed_contact = @saved.value.typed_contact()
pub live reference = @saved.value.reference
pub live is_contact_settled = @saved.value.is_finished
pub live is_empty = @saved.value.is_empty()
pub live is_covered = @saved.value.is_covered(airport_clock.now)

// The report on the form, even if another tab has only just changed it.
pub fn latest() -> Report {
  @saved.read_again()
  @saved.value
}

fn hear_other_tab() {
  undo.hear_other_tab(@saved.value)
  entering.hear_other_tab(@saved.value)

  // Otherwise its latest press could seem to lie in the future.
  airport_clock.refresh()
}

// This is for what she does to her report. It counts as a press, unless the report is closed. Then
// it tells her why, and returns false.
internal fn change_unless_closed<E>(change: pure fn(edit Report) fails E) -> ignorable Bool
    fails E {
  if not latest().reference.is_empty() { cabinet.refresh() }
  if @is_closed {
    toasts.show(register.Refusal.closed.reason)
    return false
  }

  change_as_press(change)
  true
}

// This begins the ten minutes again, even for a closed report. A covered one isn't changed.
internal fn change_as_press<E>(change: pure fn(edit Report) fails E) fails E {
  now = watch.note_press_here()
  entering.enter_if_from_other_tab()
  @saved.change(report => {
    var changed = copy report
    change(edit changed)
    report.update(changed, now)
  })
}

// This notes no press, and changes even a report that's covered or closed. It's for the cover, and
// for entering what she left in a field.
internal fn change_without_press<R: Owned>(change: pure fn(edit Report) -> R) -> R {
  @saved.change(change)
}

internal fn erase_from_storage() {
  @saved.set(Report {})

  // That save can fail, and the slot keeps copies of what it couldn't read, under longer keys.
  for key in Storage.keys(:local) {
    if key.starts_with(storage_key) { _ = Storage.set(:local, key, none) }
  }
}
