// Which unclaimed bags could still be hers. Nothing here knows what's in a bag, so she can't learn
// that by changing her answers and watching the candidates.
import ./answers { Answers, Question }
import ./days { Day }
import ./flights { Airport, Route }
import ./looks { Likeness, Look }
import ./rulings { Rulings }
import ./tags { Tag }

// All that's known of an unclaimed bag without opening it. Many have lost their tags.
pub data Outside { key id: Int, held_at: Airport, tag: Tag?, look: Look }

pub fn Outside.reference(self) -> Text { "{@held_at.code} {@id.zero_pad(2)}" }

// The day on which it would land in Amsterdam if it were sent on now.
pub fn Outside.lands(self, next_van: Day) -> Day { next_van + @held_at.days_away }

pub fn compare(answers: Answers, question: Question, bag: Outside) -> Likeness {
  claim if answers.is_blank(question) { result == :unknown }

  // Her bag could be at the start of a flight that she hasn't given, and that could be anywhere.
  claim if question == :flights and result == :different { answers.is_origin_right == true }

  if answers.is_blank(question) { return :unknown }
  look = bag.look
  found: Likeness? = match question {
    :tag => compare_tags(answers.tag, bag)
    :flights => answers.route().against(bag.held_at)
    :shape => answers.shape?.against(look.shape)
    :color => answers.color?.against(look.color)
    :bulk => answers.bulk?.against(look.bulk)
    :wheels => answers.wheels?.against(look.wheels)
    :pattern => answers.pattern?.against(look.pattern)
    :marker => answers.marker?.against(look.marker)
    :contents => none
  }

  found else :unknown
}

fn compare_tags(typed: Str, bag: Outside) -> Likeness? {
  (try Tag.read(typed)).against(try bag.tag)
}

pub fn has_exact_tag(answers: Answers, bag: Outside) -> Bool {
  // A blank answer isn't the same as a tag that's been torn off.
  claim result == (Tag.read(answers.tag) is some(hers) and bag.tag == hers)

  bag.tag is not none and Tag.read(answers.tag) == bag.tag
}

pub fn counts_against(answers: Answers, question: Question, bag: Outside) -> Bool {
  // The belts give these as the reasons why a bag has faded.
  claim if result {
    not answers.is_blank(question) and not answers.unsure.has(question)
  }

  not answers.unsure.has(question) and compare(answers, question, bag) == :different
}

pub fn is_candidate(answers: Answers, rulings: Rulings, bag: Outside) -> Bool {
  spec is_set_aside = rulings.against(bag.id) is not none

  // A bag is only ruled out by an agent, or by an answer that she gave, that she's sure of, and
  // that doesn't fit.
  claim result or is_set_aside or any question: Question {
    not answers.is_blank(question)
      and not answers.unsure.has(question)
      and compare(answers, question, bag) == :different
  }

  // Either does rule it out, unless the bag carries her tag or an agent has given it to her.
  claim if has_exact_tag(answers, bag) or rulings.hers == bag.id {
    result
  } else {
    not (result and is_set_aside)
      and every question: Question { not (result and counts_against(answers, question, bag)) }
  }

  if has_exact_tag(answers, bag) or rulings.hers == bag.id { return true }
  rulings.against(bag.id) is none
    and not Question.all.any(question => counts_against(answers, question, bag))
}

pub fn candidates(answers: Answers, rulings: Rulings, bags: [Outside]) -> List<Outside> {
  claim every bag in bags { result.has(bag) == is_candidate(answers, rulings, bag) }
  claim result.size == bags.count(bag => is_candidate(answers, rulings, bag))

  bags.filter(bag => is_candidate(answers, rulings, bag))
}

// The harm would be to lose her own bag. However much she skips or guesses wrong, it stays as long
// as what she's sure of is true, and no agent sets it aside. Half a tag number counts as skipped,
// and so does a route that stops short of Amsterdam, or whose beginning she hasn't confirmed.
pub proof fn her_own_bag_stays(answers: Answers, rulings: Rulings, bag: Outside) {
  spec unsure = answers.unsure

  require rulings.against(bag.id) is none
  require unsure.has(:tag)
    or answers.tag.is_blank()
    or Tag.read(answers.tag) is none
    or bag.tag is none
    or Tag.read(answers.tag) == bag.tag
  require unsure.has(:flights)
    or answers.flights.is_empty()
    or answers.is_origin_right != true
    or not Route.of(answers.flights).is_whole
    or Route.of(answers.flights).stops.has(bag.held_at)
  require unsure.has(:shape) or answers.shape is none or answers.shape == bag.look.shape
  require unsure.has(:color) or answers.color is none or answers.color == bag.look.color
  require unsure.has(:bulk) or answers.bulk is none or answers.bulk == bag.look.bulk
  require unsure.has(:wheels) or answers.wheels is none or answers.wheels == bag.look.wheels
  require unsure.has(:pattern) or answers.pattern is none or answers.pattern == bag.look.pattern
  require unsure.has(:marker) or answers.marker is none or answers.marker == bag.look.marker

  claim is_candidate(answers, rulings, bag)
}

// Owning up to more doubts never costs her a bag that she had.
pub proof fn doubt_loses_no_bag(
  answers: Answers,
  unsure: List<Question>,
  rulings: Rulings,
  bag: Outside,
) {
  require every question in answers.unsure { unsure.has(question) }

  claim if is_candidate(answers, rulings, bag) {
    is_candidate(Answers { ..answers, unsure }, rulings, bag)
  }
}

// She can't probe a bag by changing her list and watching whether it fades.
pub proof fn her_list_moves_no_bag(
  answers: Answers,
  contents: List<Text>,
  rulings: Rulings,
  bag: Outside,
) {
  claim is_candidate(Answers { ..answers, contents }, rulings, bag)
    == is_candidate(answers, rulings, bag)
}
