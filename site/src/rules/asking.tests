import ./helpers { outside }

test "a question that splits the bags evenly beats one that picks off a single bag" {
  bags = [outside(1, color: :red, wheels: :two), outside(2, wheels: :two), outside(3), outside(4)]

  expect pairs_told_apart(:color, bags) == 6
  expect pairs_told_apart(:wheels, bags) == 8
  expect best_question(Answers {}, bags) == :wheels

  // Whether she guesses or doesn't know, the next best question takes its place.
  expect best_question(Answers { wheels: :two, unsure: [:wheels] }, bags) == :color
  expect best_question(Answers { unsure: [:wheels] }, bags) == :color
}

test "shades that pass for each other aren't worth asking about" {
  bags = [outside(1), outside(2, color: :navy)]
  expect best_question(Answers {}, bags) == :contents
  expect best_question(Answers { contents: ["kite"] }, bags) is none
}

test "a tie goes to the question that comes first on the form" {
  bags = [outside(1), outside(2, shape: :box, wheels: :zero)]
  expect best_question(Answers {}, bags) == :shape
}

test "flights can't rule out a bag that's already in Amsterdam" {
  expect pairs_told_apart(:flights, [outside(1), outside(2, held_at: :amsterdam)]) == 1
  expect pairs_told_apart(:flights, [outside(1), outside(2, held_at: :london)]) == 2
}

test "nothing more is asked once her tag is found" {
  bags = [outside(1, tag: "KL111111"), outside(2, color: :red)]
  expect best_question(Answers {}, bags) == :tag
  expect best_question(Answers { tag: "KL111111" }, bags) is none
}

test "with no candidates, she's only asked what she packed" {
  expect best_question(Answers {}, []) == :contents
}

test "a look tells two bags apart just when the true answer would rule the other out" (
  hers: Outside,
  other: Outside,
) {
  look = hers.look
  truths = [
    (Question.shape, Answers { shape: look.shape }),
    (Question.color, Answers { color: look.color }),
    (Question.bulk, Answers { bulk: look.bulk }),
    (Question.wheels, Answers { wheels: look.wheels }),
    (Question.pattern, Answers { pattern: look.pattern }),
    (Question.marker, Answers { marker: look.marker }),
  ]

  for (question, answers) in truths {
    expect tells_apart(question, hers, other) != matching.is_candidate(answers, other)
  }
}
