// Which question to ask next. Like matching, this only ever sees the outside of a bag.
import ./answers { Answers, Question }
import ./flights { Airport }
import ./matching { Outside, compare, counts_against }

// Whether a true answer could set `other` aside, if `hers` turned out to be her bag.
fn tells_apart(question: Question, hers: Outside, other: Outside) -> Bool {
  match question {
    // Finding her tag settles the search, even against the bags that it can't rule out.
    :tag => hers.tag != other.tag
    // Every route ends in Amsterdam, so none rules out a bag that's already here.
    :flights => is_off_direct_route(hers.held_at, other)
    :shape => hers.look.shape.against(other.look.shape) == :different
    :color => hers.look.color.against(other.look.color) == :different
    :bulk => hers.look.bulk.against(other.look.bulk) == :different
    :wheels => hers.look.wheels.against(other.look.wheels) == :different
    :pattern => hers.look.pattern.against(other.look.pattern) == :different
    :marker => hers.look.marker.against(other.look.marker) == :different
    :contents => false
  }
}

// The most candidates that one true answer would set aside, if `hers` turned out to be her bag.
fn most_set_aside(question: Question, hers: Outside, candidates: [Outside]) -> Size {
  // No answer that's true of her bag rules out more.
  claim every answers: Answers {
    if compare(answers, question, hers) == :same or (question == :tag and hers.tag is none) {
      candidates.count(other => counts_against(answers, question, other)) <= result
    }
  }

  // For a look, the true answer rules out just so many.
  claim every answers: Answers {
    if question is not :flights | :tag
        and compare(answers, question, hers) == :same
        and not answers.unsure.has(question) {
      candidates.count(other => counts_against(answers, question, other)) == result
    }
  }

  // Her exact tag sets aside every bag that doesn't carry it.
  claim every answers: Answers {
    if question == :tag and matching.has_exact_tag(answers, hers) {
      candidates.count(other => not matching.has_exact_tag(answers, other)) == result
    }
  }

  if question != :flights or hers.held_at != :amsterdam {
    return candidates.count(other => tells_apart(question, hers, other))
  }

  // Her flights could rule out any other airport, but not all of them, since she came from one.
  var most: Size = 0
  for origin in Airport.all {
    if origin == :amsterdam { continue }
    most = max(most, candidates.count(other => is_off_direct_route(origin, other)))
  }

  most
}

fn is_off_direct_route(origin: Airport, bag: Outside) -> Bool {
  bag.held_at != origin and bag.held_at != :amsterdam
}

// Any candidate could be hers, so the more pairs a question tells apart, the fewer bags it can be
// expected to leave.
fn pairs_told_apart(question: Question, candidates: [Outside]) -> Int {
  candidates.sum(hers => Int(most_set_aside(question, hers, candidates)))
}

// Flights that join up count as blank until she has said whether she checked in where they begin.
fn is_unanswered(answers: Answers, question: Question) -> Bool {
  // The claims below rest on this, so it mustn't hide a blank, or take any other answer for one.
  claim if answers.is_blank(question) { result }
  claim if question != :flights or answers.is_origin_right is not none {
    result == answers.is_blank(question)
  }

  answers.is_blank(question)
    or (question == :flights and answers.is_origin_right is none and answers.origin() is not none)
}

// She isn't asked again about something that she has said she doesn't know.
fn is_open(answers: Answers, question: Question) -> Bool {
  is_unanswered(answers, question) and not answers.unsure.has(question)
}

pub fn best_question(answers: Answers, candidates: [Outside]) -> Question? {
  // A guessed number may be a stranger's, so only one that she's sure of tells which bag is hers.
  spec is_known = not answers.unsure.has(:tag)
    and any bag in candidates { matching.has_exact_tag(answers, bag) }

  claim if result is some(best) {
    is_unanswered(answers, best) and not answers.unsure.has(best)
  }

  // No other open question would separate the candidates better.
  claim if result is some(best) {
    every other: Question {
      not is_unanswered(answers, other)
        or answers.unsure.has(other)
        or pairs_told_apart(other, candidates) <= pairs_told_apart(best, candidates)
    }
  }

  // The form only stops asking once her bag is known, or no open question would separate any.
  claim if result is none and not is_known {
    every other: Question {
      not is_unanswered(answers, other)
        or answers.unsure.has(other)
        or pairs_told_apart(other, candidates) == 0
    }
  }

  // Until her bag is known, she isn't sent away without being asked what she packed.
  claim if result is none and not is_known {
    not answers.is_blank(:contents) or answers.unsure.has(:contents)
  }

  // She's tired, so she's never pointed to a useless look, or to anything once her bag is known.
  claim if result is some(best) {
    (best == :contents or pairs_told_apart(best, candidates) > 0) and not is_known
  }

  is_tag_found = candidates.any(bag => matching.has_exact_tag(answers, bag))
  if is_tag_found and not answers.unsure.has(:tag) { return none }
  open = Question.all.filter(question => is_open(answers, question))
  best = try open.max_by(question => pairs_told_apart(question, candidates))
  if pairs_told_apart(best, candidates) > 0 { return best }

  // When the outside has nothing more to tell, an agent will have to go by what's inside.
  if is_open(answers, :contents) { :contents } else { none }
}
