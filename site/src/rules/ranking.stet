// Ranks the unclaimed bags for an agent. This is the only file that can read a bag's contents.
import ./answers { Answers, Question }
import ./contents { is_same_thing, is_suggestion }
import ./looks { Likeness }
import ./matching { Outside, has_exact_tag, is_candidate }
import ./rulings { Rulings }
import ./tags { Tag }
import ./two_pairs { has_two_pairs }
import ./typing { comparable }

const points_per_item = 6

pub type Bag { pub readonly outside: Outside, contents: List<Text> }

pub fn Bag.new(take outside: Outside, take contents: List<Text>) -> Bag {
  Bag { outside, contents }
}

// `items_found` has her own words for the things that are in the bag, and never the agent's.
pub data Match {
  bag: Outside,
  has_exact_tag: Bool,
  is_candidate: Bool,
  contents_fit: Bool,
  points: Int,
  items_found: List<Text>,
}

// The list has these groups, in this order. Her tag outweighs anything else. The badge comes next,
// even on a bag that's ruled out, since she may be sure of an answer and still be wrong.
type Group = tag_and_badge | tag | badge | candidate | ruled_out

// A bag with her tag is never ruled out.
table group_of(has_tag: Bool, has_badge: Bool, could_be_hers: Bool) -> Group {
  true  | true  | _     => :tag_and_badge
  true  | false | _     => :tag
  false | true  | _     => :badge
  false | false | true  => :candidate
  false | false | false => :ruled_out
}

// Within a group, more points come first. Only the group `badge` has both candidates and bags that
// are ruled out, and there a tie goes to the candidate, as it would without the badge. Any other
// tie stays in the order that the bags were logged.
fn sort_key(found: Match) -> (Int, Int, Bool) {
  group = group_of(found.has_exact_tag, found.contents_fit, found.is_candidate)
  (Int(group), -found.points, not found.is_candidate)
}

// The list that an agent is shown. It has the candidates and every bag whose contents fit, and can
// end with the others that were ruled out.
pub fn rank(
  answers: Answers,
  rulings: Rulings,
  bags: [Bag],
  shows_all: Bool = true,
) -> List<Match> {
  // THE ORDER

  // An exact tag number ranks first, whatever else she has said.
  claim every bag in bags {
    if Tag.read(answers.tag) is some(hers) and bag.outside.tag == hers {
      not result.is_empty() and result[0].bag.tag == hers
    }
  }

  // Tag numbers get reused, so if two bags have hers, no other bag comes between them.
  claim every later in 0..result.size {
    every earlier in 0..later {
      if has_exact_tag(answers, result[later].bag) { has_exact_tag(answers, result[earlier].bag) }
    }
  }

  // Only her tag comes before a bag with the badge, or else the badge with at least its points.
  claim every later in 0..result.size {
    every earlier in 0..later {
      if result[later].contents_fit {
        (result[earlier].has_exact_tag and not result[later].has_exact_tag)
          or (result[earlier].contents_fit and result[earlier].points >= result[later].points)
      }
    }
  }

  // After those, candidates come before the rest, and among them more points come first.
  claim every later in 0..result.size {
    every earlier in 0..later {
      if is_candidate(answers, rulings, result[later].bag) {
        has_exact_tag(answers, result[earlier].bag)
          or result[earlier].contents_fit
          or (is_candidate(answers, rulings, result[earlier].bag)
            and result[earlier].points >= result[later].points)
      }
    }
  }

  // Among themselves, bags without the badge are in the order that they'd have if no bag had it.
  claim every later in 0..result.size {
    every earlier in 0..later {
      if not result[earlier].contents_fit and not result[later].contents_fit {
        is_in_plain_order(result[earlier], result[later], bags)
      }
    }
  }

  // WHAT'S LISTED

  // It has all the bags, or else just the candidates and those that have earned the badge.
  claim result.size == bags.count(bag => {
    shows_all or is_candidate(answers, rulings, bag.outside) or earns_badge(answers, rulings, bag)
  })

  claim every bag in bags {
    if shows_all or is_candidate(answers, rulings, bag.outside) {
      any found in result { found.bag == bag.outside }
    }
  }

  claim every found in result {
    shows_all or is_candidate(answers, rulings, found.bag) or found.contents_fit
  }

  // THE BADGE

  // A bag that has earned the badge is never hidden, and no other has it.
  claim every bag in bags {
    if earns_badge(answers, rulings, bag) {
      any found in result { found.bag == bag.outside and found.contents_fit }
    }
  }

  claim every found in result {
    any bag in bags {
      bag.outside == found.bag and found.contents_fit == earns_badge(answers, rulings, bag)
    }
  }

  // One thing that she packed is never enough, however many it's taken for.
  claim every found in result {
    if found.contents_fit { answers.contents.size >= 2 }
  }

  // The badge never sends an agent after a bag that has been settled, or after a second one.
  claim every found in result {
    if found.contents_fit {
      rulings.against(found.bag.id) is none and rulings.hers is none
    }
  }

  // WHAT A MATCH SAYS

  // The desk's "Ruled out" and "Exact tag" badges go by these two fields.
  claim every found in result {
    found.is_candidate == is_candidate(answers, rulings, found.bag)
      and found.has_exact_tag == (Tag.read(answers.tag) is some(hers) and found.bag.tag == hers)
  }

  // A match names nothing that she didn't list herself.
  claim every found in result {
    every item in found.items_found { answers.contents.has(item) }
  }

  assessed = bags.map(bag => assess(answers, rulings, bag))
  listed = assessed.filter(found => shows_all or found.is_candidate or found.contents_fit)

  // The bags reach the sort in the order that they were logged, and it leaves ties that way.
  prove every j in 0..assessed.size {
    every i in 0..j {
      appears_before(bags.map(bag => bag.outside), assessed[i].bag, assessed[j].bag)
    }
  }

  prove every j in 0..listed.size {
    every i in 0..j {
      appears_before(bags.map(bag => bag.outside), listed[i].bag, listed[j].bag)
    }
  }

  listed.sorted_by(found => sort_key(found))
}

// Her tag first, then candidates, then more points, and then as the bags were logged.
spec fn is_in_plain_order(first: Match, second: Match, bags: [Bag]) -> Bool {
  if first.has_exact_tag != second.has_exact_tag { return first.has_exact_tag }
  if first.is_candidate != second.is_candidate { return first.is_candidate }
  if first.points != second.points { return first.points > second.points }
  appears_before(bags.map(bag => bag.outside), first.bag, second.bag)
}

// When a bag is to have the badge "Contents fit". The claims go by this, and the code doesn't.
spec fn earns_badge(answers: Answers, rulings: Rulings, bag: Bag) -> Bool {
  has_two_pairs(answers.contents, bag.contents)
    and not answers.unsure.has(:contents)
    and rulings.hers is none
    and not rulings.not_hers.has(bag.outside.id)
    and not rulings.taken.has(bag.outside.id)
}

fn assess(answers: Answers, rulings: Rulings, bag: Bag) -> Match {
  claim result.bag == bag.outside
  claim result.has_exact_tag == has_exact_tag(answers, bag.outside)
  claim result.is_candidate == is_candidate(answers, rulings, bag.outside)
  claim result.contents_fit == earns_badge(answers, rulings, bag)
  claim every item in result.items_found { answers.contents.has(item) }

  outside = bag.outside
  items_found =
    answers.contents.filter(item => bag.contents.any(logged => is_same_thing(item, logged)))
  own_words = items_found.filter(item => not is_suggestion(item))

  // Leaving out the suggestions and the entries that match nothing loses no pair.
  prove has_two_pairs(own_words, bag.contents) == has_two_pairs(answers.contents, bag.contents)

  is_guess = answers.unsure.has(:contents)
  points_each = if is_guess { points_per_item / 2 } else { points_per_item }
  outside_points = Question.all.sum(question => answer_points(answers, question, outside))
  Match {
    bag: outside,
    has_exact_tag: has_exact_tag(answers, outside),
    is_candidate: is_candidate(answers, rulings, outside),
    contents_fit: not is_guess
      and rulings.hers is none
      and rulings.against(outside.id) is none
      and bag.holds_two_of(own_words),
    points: outside_points + bag.things_named(items_found) * points_each,
    items_found,
  }
}

// An answer is worth more the fewer bags it would fit by chance.
table points_for(question: Question, likeness: Likeness) -> Int {
  _                  | :unknown   => 0
  _                  | :different => -8
  :tag               | :same      => 40
  :tag               | :close     => 20
  :flights or :color | :same      => 8
  :shape or :marker  | :same      => 6
  _                  | :same      => 4
  _                  | :close     => 2
}

// A guess earns half as much as a sure answer, and a wrong guess costs nothing.
fn answer_points(answers: Answers, question: Question, bag: Outside) -> Int {
  claim if answers.is_blank(question) or answers.unsure.has(question) { result >= 0 }

  points = points_for(question, matching.compare(answers, question, bag))
  if answers.unsure.has(question) { max(0, points / 2) } else { points }
}

// It's the bag's things that are counted, so listing one of them in two ways earns no more.
fn Bag.things_named(self, listed: [Text]) -> Int {
  @contents.count(logged => listed.any(item => is_same_thing(item, logged)))
}

// Each of `found` names something in the bag. So if there are two that differ, and two things are
// named, the entries can always be given one each.
fn Bag.holds_two_of(self, found: [Text]) -> Bool {
  proved require every item in found {
    not is_suggestion(item) and @contents.any(logged => is_same_thing(item, logged))
  }

  claim result == has_two_pairs(found, @contents)

  spellings = found.map(item => comparable(item))
  first = spellings.first() else return false
  proof two_pairs.count_reaches_two(found, @contents)
  proof two_pairs.two_each_make_two_pairs(found, @contents)
  proof if has_two_pairs(found, @contents) { two_pairs.two_pairs_take_two_each(found, @contents) }
  spellings.any(other => other != first) and @things_named(found) >= 2
}
