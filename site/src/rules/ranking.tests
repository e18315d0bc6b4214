import ./helpers { flown, outside }
import ./looks { Color }

fn standings(answers: Answers, bags: [Bag]) -> List<(Int, Int)> {
  rank(answers, Rulings {}, bags).map(found => (found.bag.id, found.points))
}

test "an exact tag beats a bag with more points, even if she isn't sure of it" {
  packed: List<Text> = ["kite", "novel", "scarf"]
  bags = [Bag(outside(1), packed), Bag(outside(2, tag: "KL111111", shape: :box, color: :red), [])]
  answers = Answers { tag: "0074111111", shape: :hard_case, color: :black, contents: packed }
  expect standings(answers, bags) == [(2, 40 - 8 - 8), (1, 6 + 8 + 18)]
  expect standings(Answers { ..answers, unsure: [:tag] }, bags) == [(2, 20 - 8 - 8), (1, 32)]
}

test "without the badge, a ruled-out bag comes after every candidate, whatever its points" {
  bags = [Bag(outside(1, color: :red), ["kite", "books"]), Bag(outside(2, color: :navy), [])]
  expect standings(Answers { color: :black, contents: ["kite", "books"] }, bags) == [(2, 2), (1, 4)]
}

test "with the badge, it comes before them" {
  bags = [Bag(outside(1), []), Bag(outside(2, color: :red), ["kite", "novel"])]
  expect standings(Answers { color: :black, contents: ["kite", "novel"] }, bags) == [(2, 4), (1, 8)]
}

test "a guess lifts the bags that it fits, and costs the others nothing" {
  bags = [Bag(outside(1, color: :red), []), Bag(outside(2, color: :navy), []), Bag(outside(3), [])]
  expect standings(Answers { color: :black, unsure: [:color] }, bags) == [(3, 4), (2, 1), (1, 0)]
}

test "a match has her words for what was found, and one thing only counts once" {
  bags = [Bag(outside(1), ["wool scarf", "diary"])]
  found = rank(Answers { contents: ["Scarf", "kite", "red scarf"] }, Rulings {}, bags)[0]
  expect found.items_found == ["Scarf", "red scarf"]
  expect found.points == 6
  expect standings(Answers { contents: ["scarf"], unsure: [:contents] }, bags) == [(1, 3)]
}

test "each kind of answer earns its own points" {
  bags = [Bag(outside(1, tag: "KL111111"), [])]
  earnings = [
    (Answers { tag: "KL111112" }, 20),
    (Answers { flights: ["KL 1406"] }, 8),
    (Answers { marker: :nothing }, 6),
    (Answers { bulk: :large }, 4),
    (Answers { wheels: :four }, 4),
    (Answers { pattern: :plain }, 4),
    (Answers { tag: "KL11", flights: ["BA 178"] }, 0),
    (Answers { flights: ["BA 430"] }, 0),
    (flown(["BA 430"]), -8),
  ]

  for (answers, points) in earnings { expect standings(answers, bags) == [(1, points)] }
}

test "two bags with her tag both come before the rest, and no bags give no matches" {
  twins = [outside(2, tag: "KL111111", color: :red), outside(3, tag: "KL111111")]
  bags = [Bag(outside(1), ["kite"]), Bag(twins[0], []), Bag(twins[1], [])]
  answers = Answers { tag: "KL111111", color: :black, contents: ["kite"], unsure: [:tag] }
  expect standings(answers, bags) == [(3, 28), (2, 12), (1, 14)]
  expect rank(answers, Rulings {}, [], shows_all: each(true, false)).is_empty()
}

fn has_badge(listed: List<Text>, logged: List<Text>) -> Bool {
  rank(Answers { contents: listed }, Rulings {}, [Bag(outside(1), logged)])[0].contents_fit
}

test has_badge {
  ["kite", "novel"], ["novel", "hat", "kite"]                   => true
  ["kite", "novel"], ["kite", "hat"]                            => false
  ["sardines", "tinned sardines"], ["tinned sardines", "hat"]   => false
  ["bicycle"], ["bicycle helmet", "bicycle pump"]               => false
  ["bicycle", "bicycle pump"], ["bicycle helmet", "bicycle pump"] => true
  ["bicycle", "Bicycle "], ["bicycle helmet", "bicycle pump"]   => false
  ["bicycle", "kite"], ["bicycle helmet", "bicycle pump"]       => false
  ["laptop charger", "Laptop"], ["laptop", "phone charger"]     => false
  ["Laptop.", "Shoes."], ["laptop", "running shoes"]            => true
  ["sardines and green dress"], ["tinned sardines", "green dress"] => false
  ["kite", "SHOES"], ["kite", "running shoes"]                  => false
  ["kite", "running shoes"], ["kite", "shoes"]                  => true
  ["kite", "Shoes", "running shoes"], ["kite", "running shoes"] => true
  ["Shoes", "running shoes"], ["kite", "running shoes"]         => false
  [], ["kite", "novel"]                                         => false
}

test "her tag comes before the badge, and keeps a bag that's set aside listed without one" {
  packed: List<Text> = ["kite", "novel"]
  bags = [
    Bag(outside(1), packed),
    Bag(outside(2, tag: "KL111111"), []),
    Bag(outside(3, tag: "KL111111", shape: :box, color: :red), packed),
  ]

  answers = Answers { tag: "KL111111", shape: :hard_case, color: :black, contents: packed }
  expect standings(answers, bags) == [(3, 36), (2, 54), (1, 26)]
  expect rank(answers, Rulings { taken: [3] }, bags).map(it => (it.bag.id, it.contents_fit))
    == [(2, false), (3, false), (1, true)]
}

test "bags with the badge go by points, and in a tie the candidates still come first" {
  bags = [
    Bag(outside(1, color: :red), ["kite", "novel", "hat", "wine"]),
    Bag(outside(2, color: :navy), ["kite", "novel"]),
    Bag(outside(3, color: :red), ["kite", "novel", "hat", "wine", "tea"]),
    Bag(outside(4, shape: :box, color: :red), ["kite", "novel", "hat", "wine", "tea", "map"]),
    Bag(outside(5), ["kite", "novel"]),
  ]

  packed: List<Text> = ["kite", "novel", "hat", "wine", "tea", "map"]
  answers = Answers { color: :black, shape: :hard_case, contents: packed }
  expect standings(answers, bags) == [(3, 28), (5, 26), (1, 22), (2, 20), (4, 20)]
}

// Few enough things and looks that bags often hold two of hers, and often tie.
type Thing = kite | novel | wine | shoes | laptop
type Shade = black | navy | red
type Fate = not_hers | taken
data Stock { things: List<Thing>, shade: Shade, has_her_tag: Bool, fate: Fate? }

test "the list is the plain order, with the bags whose contents fit lifted out of it" (
  stock: List<Stock>,
  packed: List<Thing>,
  unsure: List<Question>,
  found_id: u8?,
  shows_all: Bool,
) {
  names = packed.map(thing => "{thing.name}")
  answers = Answers { tag: "KL111111", color: :black, contents: names, unsure }
  var rulings = Rulings { hers: found_id.map(id => Int(id)) }
  var bags = List<Bag>(), earned = List<Int>()
  for id, entry in stock {
    color = Color.from_name(entry.shade.name) else panic("no such color")
    tag = if entry.has_her_tag { "KL111111" } else { "" }
    held = Thing.all.filter(thing => entry.things.has(thing))
    bags.push(Bag(outside(id, tag: tag, color: color), held.map(thing => "{thing.name}")))
    if entry.fate == :not_hers { rulings.not_hers.push(id) }
    if entry.fate == :taken { rulings.taken.push(id) }
    telling = held.count(thing => packed.has(thing) and thing is :kite | :novel | :wine)
    is_open = found_id is none and entry.fate is none
    if telling >= 2 and is_open and not unsure.has(:contents) { earned.push(id) }
  }

  plain = bags
    .map(bag => rank(answers, rulings, [bag])[0])
    .sorted_by(it => (not it.has_exact_tag, not it.is_candidate, -it.points))
  lifted = plain.filter(it => earned.has(it.bag.id)).sorted_by(it => -it.points)
  rest = plain.filter(it => not earned.has(it.bag.id) and (shows_all or it.is_candidate))
  both = lifted + rest
  ranked = rank(answers, rulings, bags, shows_all)
  expect ranked == both.filter(it => it.has_exact_tag) + both.filter(it => not it.has_exact_tag)
  for found in ranked { expect found.contents_fit == earned.has(found.bag.id) }
}
