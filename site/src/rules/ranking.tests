import ./helpers { flown, outside }

fn standings(answers: Answers, bags: [Bag]) -> List<(Int, Int)> {
  rank(answers, Rulings {}, bags).map(found => (found.bag.id, found.points))
}

test "an exact tag beats a bag with more points, even if she isn't sure of it" {
  packed: List<Text> = ["kite", "novel", "scarf"]
  bags = [Bag(outside(1), packed), Bag(outside(2, tag: "KL111111", shape: :box, color: :red), [])]
  answers = Answers { tag: "0074111111", shape: :hard_case, color: :black, contents: packed }
  expect standings(answers, bags) == [(2, 40 - 8 - 8), (1, 6 + 8 + 18)]
  expect standings(Answers { ..answers, unsure: [:tag] }, bags) == [(2, 20 - 8 - 8), (1, 32)]
}

test "a bag that's ruled out comes after every candidate, however many points it has" {
  bags = [Bag(outside(1, color: :red), ["kite", "novel"]), Bag(outside(2, color: :navy), [])]
  expect standings(Answers { color: :black, contents: ["kite", "novel"] }, bags) == [(2, 2), (1, 4)]
}

test "a guess lifts the bags that it fits, and costs the others nothing" {
  bags = [Bag(outside(1, color: :red), []), Bag(outside(2, color: :navy), []), Bag(outside(3), [])]
  expect standings(Answers { color: :black, unsure: [:color] }, bags) == [(3, 4), (2, 1), (1, 0)]
}

test "a match has her words for what was found, and one thing only counts once" {
  bags = [Bag(outside(1), ["wool scarf", "diary"])]
  found = rank(Answers { contents: ["Scarf", "kite", "red scarf"] }, Rulings {}, bags)[0]
  expect found.items_found == ["Scarf", "red scarf"]
  expect found.points == 6
  expect standings(Answers { contents: ["scarf"], unsure: [:contents] }, bags) == [(1, 3)]
}

test "each kind of answer earns its own points" {
  bags = [Bag(outside(1, tag: "KL111111"), [])]
  earnings = [
    (Answers { tag: "KL111112" }, 20),
    (Answers { flights: ["KL 1406"] }, 8),
    (Answers { marker: :nothing }, 6),
    (Answers { bulk: :large }, 4),
    (Answers { wheels: :four }, 4),
    (Answers { pattern: :plain }, 4),
    (Answers { tag: "KL11", flights: ["BA 178"] }, 0),
    (Answers { flights: ["BA 430"] }, 0),
    (flown(["BA 430"]), -8),
  ]

  for (answers, points) in earnings { expect standings(answers, bags) == [(1, points)] }
}

test "two bags with her tag both come before the rest, and no bags give no matches" {
  twins = [outside(2, tag: "KL111111", color: :red), outside(3, tag: "KL111111")]
  bags = [Bag(outside(1), ["kite"]), Bag(twins[0], []), Bag(twins[1], [])]
  answers = Answers { tag: "KL111111", color: :black, contents: ["kite"], unsure: [:tag] }
  expect standings(answers, bags) == [(3, 28), (2, 12), (1, 14)]
  expect rank(answers, Rulings {}, [], shows_all: each(true, false)).is_empty()
}
