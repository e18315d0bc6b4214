// The made-up unclaimed bags. The passenger's screens get their outsides, and package.stet lets
// only the agent's desk call any function here. It can't limit who reads a constant, so `outsides`
// has to stay the only public one.
import ./answers { Answers }
import ./flights { Airport }
import ./looks { Bulk, Color, Look, Marker, Pattern, Shape, Wheels }
import ./matching { Outside }
import ./ranking { Bag, Match }
import ./tags { Tag }

const inventory: Str = embed "unclaimed.txt"
const bags: List<Bag> = read_inventory()

pub const outsides: List<Outside> = bags.map(bag => bag.outside)

pub fn rank_for_agent(answers: Answers) -> List<Match> { ranking.rank(answers, bags) }

// This runs as the page is built, so a mistake in the file stops the build.
fn read_inventory() -> List<Bag> {
  var found = List<Bag>()
  for index, line in inventory.lines() {
    found.push(read_bag(index + 1, line) else panic("a line of unclaimed.txt can't be read"))
  }

  found
}

fn read_bag(id: Int, line: Str) -> Bag? {
  (described, some(packed)) = line.cut('|') else return none
  words = described.words().list()
  [airport, bulk, color, shape, wheels, pattern, marker, tag] = words else return none
  look = Look {
    shape: try Shape.from_name(shape),
    color: try Color.from_name(color),
    bulk: try Bulk.from_name(bulk),
    wheels: try Wheels.from_name(wheels),
    pattern: try Pattern.from_name(pattern),
    marker: try Marker.from_name(marker),
  }

  outside = Outside { id, held_at: try Airport.from_name(airport), tag: Tag.read(tag), look }
  Bag(outside, packed.split(',').list().map(item => "{item.trim()}"))
}

test "there are 48 bags, and the 14 that kept their tags all have different ones" {
  expect outsides.size == 48
  expect Set.of(outsides.filter_map(bag => bag.tag?.number)).size == 14
}

test "a tag puts its own bag first, whatever the other answers" (answers: Answers, pick: u8) {
  tags = outsides.filter_map(bag => bag.tag)
  tag = tags[Int(pick) % tags.size]
  expect rank_for_agent(Answers { ..answers, tag: tag.number })[0].bag.tag == tag
}
