// Every report that has a reference, and what the agents have decided about it.
import json { Json }
import ./matching { Outside, has_exact_tag }
import ./privacy
import ./record { Report }
import ./rulings { Rulings }
import ./typing { comparable }

pub data Case { report: Report, not_hers: List<Int> = [] }

pub table Refusal | reason: Str {
  gone | "This report has been erased."
  her_tag | "That bag has her exact tag, so it can't be marked “Not hers”."
}

// The cases go by reference, in the order that their reports were finished.
pub type Register { pub readonly cases: Map<Text, Case> = Map() }
  claim every reference, case in @cases { case.report.reference == reference }

pub Register is Json { is_saved = true }

pub fn Register.new() -> Register { Register {} }

// Takes in the report on the form, if it has a reference.
pub fn Register.keep(edit self, report: Report) {
  claim if report.reference == "" {
    identical(self, old self)
  } else {
    @cases.get(report.reference)?.report == Report { ..report, last_used: none }
  }

  // The harm would be for one passenger's form to change or lose another's report.
  claim every reference, case in old @cases {
    reference == report.reference or @cases.get(reference) == case
  }

  // Nor does her form undo what an agent decided.
  claim if (old @cases).get(report.reference) is some(was) {
    @cases.get(report.reference) is some(now) and now == Case { ..was, report: now.report }
  }

  if report.reference.is_empty() { return }
  kept = Report { ..report, last_used: none }
  @cases.get_or_insert(report.reference, Case { report: kept }).report = kept
}

// The first reference from `serial` on that no report has.
pub fn Register.new_reference(self, serial: Int) -> Text {
  claim not @cases.has(result)

  var next = serial
  loop {
    reference = "AMS-{next.zero_pad(5)}"
    if not @cases.has(reference) { return reference }
    next += 1
  }
}

// `entry` is her phone or email, or the staff code. None doesn't say which of the two was wrong.
pub fn Register.find(self, typed: Str, entry: Str) -> Report? {
  // A report only comes out for its own details.
  claim if result is some(report) {
    comparable(report.reference) == comparable(typed)
      and (report.contact.matches(entry) or privacy.is_staff_code(comparable(entry)))
      and @cases.get(report.reference)?.report == report
  }

  claim every reference, case in @cases {
    if comparable(reference) == comparable(typed)
        and (case.report.contact.matches(entry) or privacy.is_staff_code(comparable(entry))) {
      result is not none
    }
  }

  (wanted, is_staff) = (comparable(typed), privacy.is_staff_code(comparable(entry)))
  for reference, case in @cases {
    if comparable(reference) == wanted and (is_staff or case.report.contact.matches(entry)) {
      return case.report
    }
  }

  none
}

// A report that isn't in the register yet has had nothing decided.
pub fn Register.rulings_for(self, reference: Str) -> Rulings {
  Rulings { not_hers: @cases.get(reference)?.not_hers else [] }
}

// Sets a bag aside for this report alone, or takes that back.
pub fn Register.set_not_hers(edit self, reference: Str, bag: Outside, is_not_hers: Bool) {
  claim if fails { identical(self, old self) }
  claim if succeeds {
    @cases.get(reference) is some(case)
      and case.not_hers.has(bag.id) == is_not_hers
      and not (is_not_hers and has_exact_tag(case.report.answers, bag))
  }

  claim every other, case in old @cases { other == reference or @cases.get(other) == case }

  edit case = @cases.get(reference) else fail Refusal.gone
  if is_not_hers and has_exact_tag(case.report.answers, bag) { fail Refusal.her_tag }
  case.not_hers.retain(other => other != bag.id)
  if is_not_hers { case.not_hers.push(bag.id) }
}
