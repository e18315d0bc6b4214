// The register as the desk sees it, and what an agent can do to it.
import widgets/dialog
import ../airport_clock
import ../cabinet
import ../form/filing
import ../form/report
import ../rules/days { Dates }
import ../rules/matching { Outside }
import ../rules/register { Refusal, Register }

// It includes the report on the form, as it now stands.
pub live on_file = {
  var all = copy cabinet.register
  all.keep(report.current)
  all
}

// The last report that this tab's agent erased while it was on the form.
pub var erased_from_form = ""

pub type Decision =
  | not_hers(Outside)
  | take_back(Outside)
  | give(Outside)
  | release
  | send
  | deliver
  | erase

// Asks first where that's called for. Returns the reason if it's refused.
pub fn carry_out(reference: Str, decision: Decision) -> Text? {
  match decision {
    :not_hers(bag) => change(it => it.set_not_hers(reference, bag, true))
    :take_back(bag) => change(it => it.set_not_hers(reference, bag, false))
    :give(bag) => await give(reference, bag)
    :release => change(it => it.release(reference))
    :send => {
      dates = dates_now()
      change(it => it.send(reference, dates))
    }
    :deliver => await deliver(reference)
    :erase => await erase(reference)
  }
}

fn give(reference: Str, bag: Outside) -> Text? {
  // There's no use in asking about a bag that can't be given.
  is_free = not @on_file.rulings_for(reference).taken.has(bag.id)
  rivals = if is_free { @on_file.rivals(reference, bag) } else { [] }
  if not rivals.is_empty() {
    detail = "Its exact tag is on report {rivals.join(" and on ")}."
    title = "Give {bag.reference()} to {reference}?"
    if not await dialog.confirm(title, detail, accept: "Give it anyway") { return none }
  }

  next_van = dates_now().next_van
  change(it => it.give(reference, bag, next_van, rivals))
}

fn deliver(reference: Str) -> Text? {
  detail = "This closes report {reference}, and can't be undone."
  if not await dialog.confirm("Has she got her bag?", detail, accept: "Yes, it's delivered") {
    return none
  }

  change(it => it.deliver(reference))
}

fn erase(reference: Str) -> Text? {
  if @on_file.cases.get(reference)?.can_be_erased() == false { return Refusal.under_way.reason }
  (title, detail) =
    ("Erase report {reference}?", "Her answers and addresses will be gone for good.")
  if not await dialog.confirm(title, detail, accept: "Erase it", is_destructive: true) {
    return none
  }

  if change(it => it.erase(reference)) is some(reason) { return reason }
  if report.reference == reference {
    filing.erase()
    @erased_from_form = reference
  }

  none
}

fn dates_now() -> Dates {
  airport_clock.refresh()
  airport_clock.dates
}

// Each decision is judged by what's saved now, and not by what this tab last drew.
fn change(decide: pure fn(edit Register) fails Refusal) -> Text? {
  on_form = report.latest()
  is_saved = cabinet.change(it => {
    it.keep(on_form)
    decide(edit it)
  }) catch refusal {
    return refusal.reason
  }

  if is_saved { none } else { Refusal.unsaved.reason }
}
