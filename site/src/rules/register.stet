// Every report that has a reference, and what the agents have decided about it.
import json { Json }
import time { DayNumber }
import ./days { Dates, Day }
import ./holding { Holding, Shipment, State }
import ./matching { Outside, has_exact_tag }
import ./privacy
import ./record { Report }
import ./rulings { Rulings }
import ./typing { comparable }

pub data Case { report: Report, not_hers: List<Int> = [], holding: Holding? = none }

pub fn Case.is_closed(self) -> Bool { @holding?.stage is some(:delivered(_)) }

pub fn Case.state(self, tonight: DayNumber) -> State {
  @holding?.state(@report.trip_or_blank(tonight), tonight) else :searching
}

pub table Refusal | reason: Str {
  gone            | "This report has been erased."
  her_tag         | "That bag has her exact tag, so it can't be marked “Not hers”."
  has_bag         | "This report already has its bag."
  taken           | "That bag has been given to another report."
  unasked         | "Another report has just given that bag's tag. Please try again."
  no_bag          | "This report has no bag."
  was_sent        | "The bag has already been sent."
  not_landed      | "The bag can't be sent before the day that it lands in Amsterdam."
  no_address      | "None of her addresses can be reached in time, so the bag can't be sent. Ask her for one."
  not_sent        | "The bag hasn't been sent yet."
  closed          | "The bag has been delivered, so this report can't be changed."
  under_way       | "Only a report that's Searching or Delivered can be erased."
  unsaved         | "This device couldn't save that. Its storage may be full."
}

// The cases go by reference, in the order that their reports were finished.
pub type Register {
  pub readonly cases: Map<Text, Case> = Map(),
  // What's left of the erased reports, so that neither a reference nor a bag is given out again.
  erased_references: List<Text> = [],
  erased_bags: List<Int> = [],
}
  claim every reference, case in @cases { case.report.reference == reference }
  // No bag is held by two reports, even if one of them has been erased.
  // allow(slow-guard): the inner loop only runs for the few reports that hold one of the 48 bags.
  claim every reference, case in @cases {
    if case.holding is some(holding) {
      not @erased_bags.has(holding.bag) and every other, theirs in @cases {
        other == reference or theirs.holding?.bag != holding.bag
      }
    }
  }
  // Whatever is done, a bag that was delivered stays so, and a report's number stays in use.
  claim every method {
    (every bag: Int {
      if (old self).was_delivered(bag) { @was_delivered(bag) }
    })
      and every reference: Text {
        if (old self).has_used(reference) { @has_used(reference) }
      }
  }
  // Once a report has a whole name and contact, it has them until it's erased.
  claim every method {
    every reference, was in (old self).cases {
      if was.report.contact.is_complete() and @cases.get(reference) is some(now) {
        now.report.contact.is_complete()
      }
    }
  }

spec fn Register.was_delivered(self, bag: Int) -> Bool {
  @erased_bags.has(bag) or any _, case in @cases { case.is_closed() and case.holding?.bag == bag }
}

spec fn Register.has_used(self, reference: Text) -> Bool {
  @cases.has(reference) or @erased_references.has(reference)
}

pub Register is Json { is_saved = true }

pub fn Register.new() -> Register { Register {} }

pub fn Register.is_closed(self, reference: Str) -> Bool {
  @cases.get(reference)?.is_closed() else false
}

// Takes in the report on the form, if it has a reference and isn't closed.
pub fn Register.keep(edit self, report: Report) {
  claim if report.reference == "" or old @is_closed(report.reference) {
    identical(self, old self)
  } else {
    @cases.get(report.reference)?.report is some(kept)
      and kept == Report { ..report, contact: kept.contact, new_contact: none, last_used: none }
      and (kept.contact == report.contact
        or (not report.contact.is_complete()
          and (old @cases).get(report.reference)?.report.contact == kept.contact))
  }

  // The harm would be for one passenger's form to change or lose another's report.
  claim every reference, case in old @cases {
    reference == report.reference or @cases.get(reference) == case
  }

  // Nor does her form undo what an agent decided.
  claim if (old @cases).get(report.reference) is some(was) {
    @cases.get(report.reference) is some(now) and now == Case { ..was, report: now.report }
  }

  if report.reference.is_empty() or @is_closed(report.reference) { return }
  var kept = Report { ..report, new_contact: none, last_used: none }

  // An earlier version of the page could leave half a contact on the form.
  if @cases.get(report.reference) is some(was)
      and was.report.contact.is_complete()
      and not report.contact.is_complete() {
    kept.contact = was.report.contact
  }

  @cases.get_or_insert(report.reference, Case { report: kept }).report = kept
}

// The first reference from `serial` on that no report has, or had.
pub fn Register.new_reference(self, serial: Int) -> Text {
  claim not @has_used(result)

  var next = serial
  loop {
    reference = "AMS-{next.zero_pad(5)}"
    if not @cases.has(reference) and not @erased_references.has(reference) { return reference }
    next += 1
  }
}

// `entry` is her phone or email, or the staff code, which is read more loosely here than at the
// cover or the desk's lock. None doesn't say which of the two was wrong.
pub fn Register.find(self, typed: Str, entry: Str) -> Report? {
  // A report only comes out for its own details.
  claim if result is some(report) {
    comparable(report.reference) == comparable(typed)
      and (report.contact.matches(entry) or privacy.is_staff_code(comparable(entry)))
      and @cases.get(report.reference)?.report == report
  }

  claim every reference, case in @cases {
    if comparable(reference) == comparable(typed)
        and (case.report.contact.matches(entry) or privacy.is_staff_code(comparable(entry))) {
      result is not none
    }
  }

  (wanted, is_staff) = (comparable(typed), privacy.is_loosely_staff_code(entry))
  for reference, case in @cases {
    if comparable(reference) == wanted and (is_staff or case.report.contact.matches(entry)) {
      return case.report
    }
  }

  none
}

// A report that isn't in the register yet has had nothing decided.
pub fn Register.rulings_for(self, reference: Str) -> Rulings {
  claim result.hers == @cases.get(reference)?.holding?.bag
  claim result.not_hers == (@cases.get(reference)?.not_hers else [])
  claim every bag: Int { result.taken.has(bag) == @is_taken(bag) }

  taken = @erased_bags + @cases.values().filter_map(case => case.holding?.bag)
  case = @cases.get(reference) else return Rulings { taken }
  Rulings { not_hers: case.not_hers, taken, hers: case.holding?.bag }
}

fn Register.is_taken(self, bag: Int) -> Bool {
  @erased_bags.has(bag) or @cases.any((_, case) => case.holding?.bag == bag)
}

pub fn Register.holder_of(self, bag: Int) -> Text? {
  for reference, case in @cases {
    if case.holding?.bag == bag { return reference }
  }

  none
}

// By state, and then as they were finished.
pub fn Register.in_order(self, tonight: DayNumber) -> List<Case> {
  claim is_permutation(result, @cases.values())
  claim every at in 1..result.size {
    Int(result[at - 1].state(tonight)) <= Int(result[at].state(tonight))
  }

  @cases.values().sorted_by(case => Int(case.state(tonight)))
}

// Sets a bag aside for this report alone, or takes that back.
pub fn Register.set_not_hers(edit self, reference: Str, bag: Outside, is_not_hers: Bool) {
  claim succeeds
    == ((old @cases).get(reference) is some(was)
      and was.holding is none
      and not (is_not_hers and has_exact_tag(was.report.answers, bag)))

  claim if fails { identical(self, old self) }
  claim if succeeds {
    @cases.get(reference) is some(case)
      and case.holding is none
      and case.not_hers.has(bag.id) == is_not_hers
  }

  claim every other, case in old @cases { other == reference or @cases.get(other) == case }

  edit case = @cases.get(reference) else fail Refusal.gone
  if case.holding is not none { fail Refusal.has_bag }
  if is_not_hers and has_exact_tag(case.report.answers, bag) { fail Refusal.her_tag }
  case.not_hers.retain(other => other != bag.id)
  if is_not_hers { case.not_hers.push(bag.id) }
}

// The other reports that have this bag's exact tag.
pub fn Register.rivals(self, reference: Str, bag: Outside) -> List<Text> {
  claim every other: Text {
    result.has(other)
      == (other != reference
        and @cases.get(other) is some(case)
        and has_exact_tag(case.report.answers, bag))
  }

  @cases.keys()
    .filter(other => other != reference and has_exact_tag(@cases[other].report.answers, bag))
}

// `asked_about` has the rivals that were named to the agent.
pub fn Register.give(edit self, reference: Str, bag: Outside, next_van: Day, asked_about: [Text]) {
  claim succeeds
    == ((old @cases).get(reference) is some(was)
      and was.holding is none
      and not old @is_taken(bag.id)
      and every other, theirs in old @cases {
        other == reference
          or asked_about.has(other)
          or not has_exact_tag(theirs.report.answers, bag)
      })

  claim if (old self).was_delivered(bag.id) { fails }
  claim if fails { identical(self, old self) }
  claim if succeeds {
    @cases.get(reference)?.holding is some(holding)
      and holding.stage == :waiting
      and holding.bag == bag.id
      and holding.lands == next_van + bag.held_at.days_away
  }

  claim every other, case in old @cases { other == reference or @cases.get(other) == case }

  if (@cases.get(reference) else fail Refusal.gone).holding is not none { fail Refusal.has_bag }
  if @is_taken(bag.id) { fail Refusal.taken }
  if not @rivals(reference, bag).all(rival => asked_about.has(rival)) { fail Refusal.unasked }
  @cases[reference].holding = Holding { bag: bag.id, lands: DayNumber(bag.lands(next_van)) }
}

pub fn Register.release(edit self, reference: Str) {
  claim succeeds == ((old @cases).get(reference)?.holding?.stage == :waiting)
  claim if fails { identical(self, old self) } else { @cases.get(reference)?.holding is none }
  claim every other, case in old @cases { other == reference or @cases.get(other) == case }

  edit case = @cases.get(reference) else fail Refusal.gone
  if (case.holding else fail Refusal.no_bag).stage != :waiting { fail Refusal.was_sent }
  case.holding = none
}

// Sends the bag, or sends it again if the courier has to be called.
pub fn Register.send(edit self, reference: Str, dates: Dates) {
  spec before = old @cases
  claim succeeds
    == (before.get(reference) is some(was)
      and was.holding is some(holding)
      and was.state(dates.tonight) is :found | :call_courier
      and dates.today >= holding.lands
      and holding.plan(was.report.trip_or_blank(dates.tonight), dates.next_van) is not none)

  claim if fails { identical(self, old self) }
  claim if succeeds {
    before.get(reference) is some(was)
      and was.holding is some(holding)
      and holding.plan(was.report.trip_or_blank(dates.tonight), dates.next_van) is some(planned)
      and @cases.get(reference)?.holding is some(now)
      and now.bag == holding.bag
      and now.stage is :sent(shipment)
      and shipment.evening == planned.day
      and shipment.place == was.report.trip_or_blank(dates.tonight).place(planned.stop)
  }

  claim every other, case in before { other == reference or @cases.get(other) == case }

  edit case = @cases.get(reference) else fail Refusal.gone
  holding = case.holding else fail Refusal.no_bag
  state = case.state(dates.tonight)
  if state == :delivered { fail Refusal.closed }
  if state == :sent { fail Refusal.was_sent }
  if dates.today < holding.lands { fail Refusal.not_landed }
  trip = case.report.trip_or_blank(dates.tonight)
  planned = holding.plan(trip, dates.next_van) else fail Refusal.no_address
  shipment = Shipment { place: trip.place(planned.stop), evening: DayNumber(planned.day) }
  case.holding = Holding { ..holding, stage: :sent(shipment) }
}

pub fn Register.deliver(edit self, reference: Str) {
  claim succeeds == ((old @cases).get(reference)?.holding?.stage is some(:sent(_)))
  claim if fails { identical(self, old self) } else { @is_closed(reference) }
  claim every other, case in old @cases { other == reference or @cases.get(other) == case }

  edit case = @cases.get(reference) else fail Refusal.gone
  holding = case.holding else fail Refusal.no_bag
  match holding.stage {
    :waiting => fail Refusal.not_sent
    :sent(shipment) => case.holding = Holding { ..holding, stage: :delivered(shipment) }
    :delivered(_) => fail Refusal.closed
  }
}

pub fn Case.can_be_erased(self) -> Bool { @holding is none or @is_closed() }

pub fn Register.erase(edit self, reference: Str) {
  claim succeeds
    == ((old @cases).get(reference) is some(was) and (was.holding is none or was.is_closed()))
  claim if fails {
    identical(self, old self)
  } else {
    not @cases.has(reference) and @erased_references.has(reference)
  }

  claim every other, case in old @cases { other == reference or @cases.get(other) == case }

  case = @cases.get(reference) else fail Refusal.gone
  if not case.can_be_erased() { fail Refusal.under_way }
  if case.holding is some(holding) { @erased_bags.push(holding.bag) }
  @erased_references.push(reference)
  @cases.retain((other, _) => other != reference)
}
