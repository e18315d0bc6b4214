// The made-up unclaimed bags. The passenger's screens get their outsides, and package.stet lets
// only the agent's desk call any function here. It can't limit who reads a constant, so `outsides`
// has to stay the only public one. The script in test/ fails if contents reach her screens.
import ./answers { Answers }
import ./flights { Airport }
import ./looks { Bulk, Color, Look, Marker, Pattern, Shape, Wheels }
import ./matching { Outside }
import ./ranking { Bag, Match }
import ./rulings { Rulings }
import ./tags { Tag }

const inventory: Str = embed "unclaimed.txt"
const bags: List<Bag> = read_inventory()

pub const outsides: List<Outside> = bags.map(bag => bag.outside)

// The desk draws this list as it is, and neither filters nor sorts it.
pub fn rank_for_agent(answers: Answers, rulings: Rulings, shows_all: Bool) -> List<Match> {
  // This carries all of rank's claims through to the desk.
  claim result == ranking.rank(answers, rulings, bags, shows_all)

  // No bag that's lit on her belts is kept from the agent, and one with her tag is at the top.
  claim every bag in outsides {
    if matching.is_candidate(answers, rulings, bag) {
      any found in result { found.bag == bag }
    }
  }

  claim every bag in outsides {
    if Tag.read(answers.tag) is some(hers) and bag.tag == hers {
      not result.is_empty() and result[0].bag.tag == hers
    }
  }

  prove outsides == bags.map(bag => bag.outside)
  ranking.rank(answers, rulings, bags, shows_all)
}

// This runs as the page is built, so a mistake in the file stops the build.
fn read_inventory() -> List<Bag> {
  var found = List<Bag>()
  for index, line in inventory.lines() {
    found.push(read_bag(index + 1, line) else panic("a line of unclaimed.txt can't be read"))
  }

  found
}

fn read_bag(id: Int, line: Str) -> Bag? {
  (described, some(packed)) = line.cut('|') else return none
  words = described.words().list()
  [airport, bulk, color, shape, wheels, pattern, marker, tag] = words else return none
  if tag != "-" and Tag.read(tag) is none { return none }
  look = Look {
    shape: try Shape.from_name(shape),
    color: try Color.from_name(color),
    bulk: try Bulk.from_name(bulk),
    wheels: try Wheels.from_name(wheels),
    pattern: try Pattern.from_name(pattern),
    marker: try Marker.from_name(marker),
  }

  outside = Outside { id, held_at: try Airport.from_name(airport), tag: Tag.read(tag), look }
  Bag(outside, packed.split(',').list().map(item => "{item.trim()}"))
}

test "there are 48 bags, and the 14 that kept their tags all have different ones" {
  expect outsides.size == 48
  expect Set.of(outsides.filter_map(bag => bag.tag?.number)).size == 14
}

test "a tag that's mistyped in the inventory isn't taken for one that was torn off" {
  described = "paris large navy trunk zero plain nothing"
  expect read_bag(1, "{described} KL12345 | kite") is none
  expect read_bag(1, "{described} {each("-", "KL123456")} | kite") is not none
}

test "a tag puts its own bag first, whatever the other answers and rulings" (
  answers: Answers,
  rulings: Rulings,
  pick: u8,
  shows_all: Bool,
) {
  tags = outsides.filter_map(bag => bag.tag)
  tag = tags[Int(pick) % tags.size]
  expect rank_for_agent(Answers { ..answers, tag: tag.number }, rulings, shows_all)[0].bag.tag
    == tag
}
