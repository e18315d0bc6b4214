test "the same noun is the same thing, whatever its case, number or adjectives" {
  expect is_same_thing("My red scarf!", "wool scarves")
  expect is_same_thing("Dresses", "silk dress")
  expect is_same_thing("teddy", "teddy bear")
  expect is_same_thing("camera with two lenses", "film camera")
  expect is_same_thing("creme", "crème")
}

test "an adjective in common isn't enough, and nor is nothing at all" {
  expect not is_same_thing("red scarf", "red dress")
  expect not is_same_thing("green dress", "dress shoes")
  expect not is_same_thing("charger for laptop", "laptop")
  expect not is_same_thing(each("", " ", "?"), each("", "laptop"))
}

test "an entry is a suggestion whatever its case, but not with any other word or ending" {
  for entry in ["Shoes", "shoes", "LAPTOP", " Gifts ", "books\u{a0}"] {
    expect is_suggestion(entry)
  }

  for entry in ["running shoes", "laptop charger", "shoe", "sunglasses", ""] {
    expect not is_suggestion(entry)
  }
}
