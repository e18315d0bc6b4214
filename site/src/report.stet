// The report that the passenger is filling in. It's saved in the browser at every change.
import json { Json }
import storage
import text_search { equals_no_case }
import ./rules/answers { Answers, Question }
import ./rules/asking
import ./rules/flights
import ./rules/matching
import ./rules/unclaimed

data Report { answers: Answers = Answers {} }
Report is Json

live saved = storage.slot("missing-bag-report", Report {})

pub live answers = @saved.value.answers
pub live candidates = matching.candidates(@answers, unclaimed.outsides)
pub live best_question = asking.best_question(@answers, @candidates)
pub live tagged_bag = @candidates.first_where(bag => matching.has_exact_tag(@answers, bag))

pub fn change_answers(change: pure fn(edit Answers)) {
  @saved.change(report => change(edit report.answers))
}

pub fn set_unsure(question: Question, is_unsure: Bool) {
  change_answers(it => it.set_unsure(question, is_unsure))
}

// Each flight is kept once, and as the timetable spells it.
pub fn set_flights(typed: [Text]) {
  var numbers = List<Text>()
  for entry in typed {
    number = flights.find_flight(entry)?.number else entry
    if not numbers.has(number) { numbers.push(number) }
  }

  change_answers(it => it.flights = copy numbers)
}

pub fn set_contents(items: List<Text>) { change_answers(it => it.contents = copy items) }

pub fn has_packed(item: Str) -> Bool { @answers.contents.any(other => equals_no_case(other, item)) }

pub fn toggle_packed(item: Str) {
  if has_packed(item) {
    change_answers(it => it.contents.retain(other => not equals_no_case(other, item)))
  } else {
    change_answers(it => it.contents.push(item))
  }
}
