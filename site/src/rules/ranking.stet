// Ranks the unclaimed bags for an agent. This is the only file that can read a bag's contents.
import ./answers { Answers, Question }
import ./contents { is_same_thing }
import ./looks { Likeness }
import ./matching { Outside, has_exact_tag, is_candidate }
import ./rulings { Rulings }
import ./tags { Tag }

const points_per_item = 6

pub type Bag { pub readonly outside: Outside, contents: List<Text> }

pub fn Bag.new(take outside: Outside, take contents: List<Text>) -> Bag {
  Bag { outside, contents }
}

// `items_found` has her own words for the things that are in the bag, and never the agent's.
pub data Match {
  bag: Outside,
  has_exact_tag: Bool,
  is_candidate: Bool,
  points: Int,
  items_found: List<Text>,
}

// An answer is worth more the fewer bags it would fit by chance.
table points_for(question: Question, likeness: Likeness) -> Int {
  _                  | :unknown   => 0
  _                  | :different => -8
  :tag               | :same      => 40
  :tag               | :close     => 20
  :flights or :color | :same      => 8
  :shape or :marker  | :same      => 6
  _                  | :same      => 4
  _                  | :close     => 2
}

// A guess earns half as much as a sure answer, and a wrong guess costs nothing.
fn answer_points(answers: Answers, question: Question, bag: Outside) -> Int {
  claim if answers.is_blank(question) or answers.unsure.has(question) { result >= 0 }

  points = points_for(question, matching.compare(answers, question, bag))
  if answers.unsure.has(question) { max(0, points / 2) } else { points }
}

fn assess(answers: Answers, rulings: Rulings, bag: Bag) -> Match {
  outside = bag.outside
  listed = answers.contents

  // It's the bag's things that are counted, so listing one of them in two ways earns no more.
  things_named = bag.contents.count(logged => listed.any(item => is_same_thing(item, logged)))
  points_each = if answers.unsure.has(:contents) { points_per_item / 2 } else { points_per_item }
  outside_points = Question.all.sum(question => answer_points(answers, question, outside))
  Match {
    bag: outside,
    has_exact_tag: has_exact_tag(answers, outside),
    is_candidate: is_candidate(answers, rulings, outside),
    points: outside_points + things_named * points_each,
    items_found: listed.filter(item => bag.contents.any(logged => is_same_thing(item, logged))),
  }
}

// The list that an agent is shown. It can end with the bags that were ruled out, since she may be
// sure and still be wrong.
pub fn rank(
  answers: Answers,
  rulings: Rulings,
  bags: [Bag],
  shows_all: Bool = true,
) -> List<Match> {
  // It has all the bags, or else just the candidates.
  claim result.size == bags.count(bag => shows_all or is_candidate(answers, rulings, bag.outside))
  claim every bag in bags {
    if shows_all or is_candidate(answers, rulings, bag.outside) {
      any found in result { found.bag == bag.outside }
    }
  }

  claim every found in result { shows_all or is_candidate(answers, rulings, found.bag) }

  // An exact tag number ranks first, whatever else she has said.
  claim every bag in bags {
    if Tag.read(answers.tag) is some(hers) and bag.outside.tag == hers {
      not result.is_empty() and result[0].bag.tag == hers
    }
  }

  // Tag numbers get reused, so if two bags have hers, no other bag comes between them.
  claim every later in 0..result.size {
    every earlier in 0..later {
      if has_exact_tag(answers, result[later].bag) { has_exact_tag(answers, result[earlier].bag) }
    }
  }

  // After that, candidates come before the rest, and among them more points come first.
  claim every later in 0..result.size {
    every earlier in 0..later {
      if is_candidate(answers, rulings, result[later].bag) {
        has_exact_tag(answers, result[earlier].bag)
          or (is_candidate(answers, rulings, result[earlier].bag)
            and result[earlier].points >= result[later].points)
      }
    }
  }

  // The desk's "Ruled out" and "Exact tag" badges go by these two fields.
  claim every found in result {
    found.is_candidate == is_candidate(answers, rulings, found.bag)
      and found.has_exact_tag == (Tag.read(answers.tag) is some(hers) and found.bag.tag == hers)
  }

  // A match names nothing that she didn't list herself.
  claim every found in result {
    every item in found.items_found { answers.contents.has(item) }
  }

  bags
    .filter(bag => shows_all or is_candidate(answers, rulings, bag.outside))
    .map(bag => assess(answers, rulings, bag))
    .sorted_by(found => (not found.has_exact_tag, not found.is_candidate, -found.points))
}
