import test_tabs { css, open_tab }
import ../rules/contents { is_suggestion }
import ./helpers { add_chip, bags_left }

with test_tabs

test "things are typed or picked, and a tile knows what she has typed" {
  tab = open_tab("/?step=contents")
  add_chip(tab, "Things you packed", "camera")
  add_chip(tab, "Things you packed", "tinned sardines")
  tab.click("Gifts")
  expect tab.texts(css(".tile[aria-pressed=true]")) == ["Camera", "Gifts"]
  tab.click("Camera")
  expect tab.texts(css(".chip")) == ["tinned sardines ×", "Gifts ×"]

  // Only one bag has sardines in it, and the belts mustn't say which.
  expect bags_left(tab) == 48
}

test "a thing that's typed but not entered is kept when she moves on" {
  tab = open_tab("/?step=contents")
  tab.type("Things you packed", "kite")
  tab.click("Bag")
  tab.click("Contents")
  expect tab.texts(css(".chip")) == ["kite ×"]
}

test "the form has twelve suggestions, and each is known for one when she types it" {
  labels = open_tab("/?step=contents").texts(css(".suggestions .tile"))
  expect labels == [
    "Shirts", "Shoes", "Toiletries", "Medicine", "Laptop", "Camera", "Charger", "Books", "Glasses",
    "Jewelry", "Toys", "Gifts",
  ]

  expect labels.all(label => is_suggestion(label.lower_ascii()))
}
