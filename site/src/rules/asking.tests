import ./flights { Airport, Route }
import ./helpers { flown, outside, whole_routes }
import ./rulings { Rulings }
import ./unclaimed

test "a question that splits the bags evenly beats one that picks off a single bag" {
  bags = [outside(1, color: :red, wheels: :two), outside(2, wheels: :two), outside(3), outside(4)]

  expect pairs_told_apart(:color, bags) == 6
  expect pairs_told_apart(:wheels, bags) == 8
  expect best_question(Answers {}, bags) == :wheels

  // Whether she guesses or doesn't know, the next best question takes its place.
  expect best_question(Answers { wheels: :two, unsure: [:wheels] }, bags) == :color
  expect best_question(Answers { unsure: [:wheels] }, bags) == :color
}

test "shades that pass for each other aren't worth asking about" {
  bags = [outside(1), outside(2, color: :navy)]
  expect best_question(Answers {}, bags) == :contents
  expect best_question(Answers { contents: ["kite"] }, bags) is none
}

test "a tie goes to the question that comes first on the form" {
  bags = [outside(1), outside(2, shape: :box, wheels: :zero)]
  expect best_question(Answers {}, bags) == :shape
}

test "flights can't rule out a bag that's already in Amsterdam" {
  expect pairs_told_apart(:flights, [outside(1), outside(2, held_at: :amsterdam)]) == 1
  expect pairs_told_apart(:flights, [outside(1), outside(2, held_at: :london)]) == 2
}

test "nothing more is asked once her tag is found" {
  bags = [outside(1, tag: "KL111111"), outside(2, color: :red)]
  expect best_question(Answers {}, bags) == :tag
  expect best_question(Answers { tag: "KL111111" }, bags) is none
}

test "with no candidates, she's only asked what she packed" {
  expect best_question(Answers {}, []) == :contents
}

test "a look tells two bags apart just when the true answer would rule the other out" (
  hers: Outside,
  other: Outside,
) {
  look = hers.look
  truths = [
    (Question.shape, Answers { shape: look.shape }),
    (Question.color, Answers { color: look.color }),
    (Question.bulk, Answers { bulk: look.bulk }),
    (Question.wheels, Answers { wheels: look.wheels }),
    (Question.pattern, Answers { pattern: look.pattern }),
    (Question.marker, Answers { marker: look.marker }),
  ]

  for (question, answers) in truths {
    expect tells_apart(question, hers, other) != matching.is_candidate(answers, Rulings {}, other)
  }
}

test "the tag tells two bags apart just when her receipt would find hers or rule out the other" {
  // Her own tag may have been torn off. The other's is gone, one slip from hers, or quite unlike.
  hers = outside(1, tag: each("KL111111", ""))
  other = outside(2, tag: each("", "KL111112", "AF111111", "KL222222"))
  answers = Answers { tag: hers.tag?.number else "KL999999" }
  expect tells_apart(:tag, hers, other)
    == (matching.has_exact_tag(answers, hers)
      or not matching.is_candidate(answers, Rulings {}, other))
  expect not tells_apart(:tag, hers, hers)
}

test "the flights tell two bags apart just when a route that passes hers would rule the other out" {
  for held_at in Airport.all {
    possible = whole_routes.filter(numbers => Route.of(numbers).stops.has(held_at))
    for elsewhere in Airport.all {
      other = outside(2, held_at: elsewhere)
      expect tells_apart(:flights, outside(1, held_at: held_at), other)
        == possible.any(numbers => not matching.is_candidate(flown(numbers), Rulings {}, other))
    }
  }
}

test "she flew from somewhere, so no answer leaves just the bags in Amsterdam" {
  bags = Airport.all.map(airport => outside(Int(airport), held_at: airport))
  expect pairs_told_apart(:flights, bags) == 8 * 6
}

// What the owner of `hers` could truly answer.
fn true_answers(question: Question, hers: Outside) -> List<Answers> {
  match question {
    :flights => whole_routes
      .filter(numbers => Route.of(numbers).stops.has(hers.held_at))
      .map(numbers => flown(numbers))
    :tag => [Answers { tag: hers.tag?.number else "KL000000" }]
    :shape => [Answers { shape: hers.look.shape }]
    :color => [Answers { color: hers.look.color }]
    :bulk => [Answers { bulk: hers.look.bulk }]
    :wheels => [Answers { wheels: hers.look.wheels }]
    :pattern => [Answers { pattern: hers.look.pattern }]
    :marker => [Answers { marker: hers.look.marker }]
    :contents => [Answers { contents: ["shirts"] }]
  }
}

fn bags_in_doubt(answers: Answers, bags: [Outside]) -> Int {
  left = matching.candidates(answers, Rulings {}, bags)
  if left.any(bag => matching.has_exact_tag(answers, bag)) { 1 } else { left.size }
}

// A slow model, in which each bag's owner fills in the form, and the bags that go are counted.
fn expect_counts_are_real(bags: [Outside]) {
  for question in Question.all {
    var total = 0
    for hers in bags {
      left = true_answers(question, hers).map(answers => bags_in_doubt(answers, bags))
      total += bags.size - (left.min() else panic("no answer is true of this bag"))
    }

    expect (question, pairs_told_apart(question, bags)) == (question, total)
  }
}

test "on a blank form, each question is credited with what its answers really set aside" {
  expect_counts_are_real(unclaimed.outsides)
}

test "whichever bags are left, each question is credited with no more or less" (picks: List<u8>) {
  expect_counts_are_real(unclaimed.outsides.filter(bag => picks.any(it => it % 48 + 1 == bag.id)))
}
