import ./helpers { flown, outside }

fn ids_left(answers: Answers, rulings: Rulings = Rulings {}) -> List<Int> {
  bags = [
    outside(1),
    outside(2, tag: "KL111111", color: :navy),
    outside(3, tag: "KL222222", held_at: :lisbon, color: :red),
  ]

  candidates(answers, rulings, bags).map(bag => bag.id)
}

test "a blank form keeps every bag" { expect ids_left(Answers {}) == [1, 2, 3] }

test "a sure color keeps its own shade and its neighbors, and a guess keeps everything" {
  expect ids_left(Answers { color: :black }) == [1, 2]
  expect ids_left(Answers { color: :black, unsure: [:color] }) == [1, 2, 3]
  expect ids_left(Answers { color: :black, unsure: [:shape] }) == [1, 2]
}

test "a tag rules out other tags, but not a bag that has lost its own" {
  expect ids_left(Answers { tag: "KL999999" }) == [1]
  expect ids_left(Answers { tag: "KL111119" }) == [1, 2]
  expect ids_left(Answers { tag: "KL9999" }) == [1, 2, 3]
}

test "her tag keeps a bag that every other answer is against" {
  expect ids_left(Answers { ..flown(["KL 1406"]), tag: "KL222222", color: :green }) == [3]
}

test "a whole route rules out a bag that's held off it" {
  expect ids_left(flown(["KL 1406"])) == [1, 2]
  expect ids_left(flown(["AF 1025", "KL 1406"])) == [1, 2, 3]
}

test "each look is compared with the same look of the bag" {
  expect ids_left(Answers { shape: :box }) == []
  expect ids_left(Answers { bulk: :small }) == []
  expect ids_left(Answers { wheels: :two }) == []
  expect ids_left(Answers { pattern: :dots }) == []
  expect ids_left(Answers { marker: :stickers }) == []
}

test "a bag that isn't hers is ruled out, until it turns out to have her tag" {
  rulings = Rulings { not_hers: [1, 2] }
  expect ids_left(Answers {}, rulings) == [3]
  expect ids_left(Answers { tag: "KL111111" }, rulings) == [2]
}
