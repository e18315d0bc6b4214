// Her changes to what she has said of her bag and of herself.
import text_search { equals_no_case }
import ../airport_clock
import ../rules/answers { Answers, Question }
import ../rules/contact { Contact }
import ../rules/example
import ../rules/record { Report }
import ./report

pub fn change_answers(change: pure fn(edit Answers)) {
  report.change_unless_closed(it => change(edit it.answers))
}

pub fn set_unsure(question: Question, is_unsure: Bool) {
  change_answers(it => it.set_unsure(question, is_unsure))
}

pub fn set_flights(typed: [Text]) { report.change_unless_closed(it => it.set_flights(typed)) }

pub fn answer_origin(is_right: Bool) {
  // Another tab may have just changed the flights that she was asked about.
  shown = copy report.answers.flights
  change_answers(it => if it.flights == shown { it.is_origin_right = is_right })
}

pub fn set_contents(items: List<Text>) { change_answers(it => it.contents = copy items) }

pub fn has_packed(item: Str) -> Bool {
  report.answers.contents.any(other => equals_no_case(other, item))
}

pub fn toggle_packed(item: Str) {
  if has_packed(item) {
    change_answers(it => it.contents.retain(other => not equals_no_case(other, item)))
  } else {
    change_answers(it => it.contents.push(item))
  }
}

pub fn change_contact(change: pure fn(edit Contact)) {
  report.change_unless_closed(it => {
    var typed = it.typed_contact()
    change(edit typed)
    it.type_contact(typed)
  })
}

pub fn reopen_contact() { report.change_unless_closed(it => it.is_finished = false) }

pub fn fill_in_example() {
  filled = Report {
    answers: example.description,
    trip: example.trip_from(airport_clock.tonight),
    contact: example.passenger,
  }

  // Another tab may have just put a report on the form.
  report.change_unless_closed(it => if it.is_empty() { it = filled })
}
