import test_tabs { BrowserTab, css, open_tab }
import ./helpers { add_chip, bags_left, enter_direct_flight, enter_holiday, finish_report }

with test_tabs

fn signposted(tab: BrowserTab) -> List<Text> { tab.texts(css(".signpost strong")) }

// The best questions here were worked out from unclaimed.txt, apart from this program.
test "the highlight moves to the question that best separates the bags that are left" {
  tab = open_tab("/")
  expect signposted(tab) == ["What color is it, mostly?"]  // It has 1776 pairs, and flights 1769.
  enter_direct_flight(tab, "KL 1406")
  expect signposted(tab) == ["What color is it, mostly?"] and tab.count(css(".best")) == 0

  tab.click(css(".signpost"))
  expect tab.is_focused(css("#ask-color.best"))
  tab.click("Black")
  expect tab.texts(css(".best h2")) == ["Does it have wheels?"]
}

test "she isn't asked again what she doesn't know" {
  tab = open_tab("/?step=bag")
  tab.click("Not sure of the color")
  tab.click("Flights")
  expect tab.texts(css(".best h2")) == ["Which flights did you take?"]
  tab.click("Not sure of the route")
  expect tab.is_visible("That's fine. Skip it, or make a guess.")
  expect signposted(tab) == ["What kind of bag is it?"]
}

test "the sign counts her flights as blank until she says whether she began there" {
  tab = open_tab("/?step=bag")
  for label in ["Not sure of the color", "Flights"] { tab.click(label) }
  add_chip(tab, "Your flights", "AF 1025")  // This stops short, so there's nothing to confirm.
  expect signposted(tab) == ["What kind of bag is it?"]
  add_chip(tab, "Your flights", "KL 1406")
  expect signposted(tab) == ["Which flights did you take?"]
  expect tab.count(css("#ask-flights.best")) == 1
  tab.click(each("Yes", "No", "Not sure of the route"))
  expect tab.count(css("#ask-flights.best")) == 0
}

test "when no bag fits, she's told to carry on" {
  tab = open_tab("/?step=bag")
  tab.click("Guitar case")
  tab.click("Pink")
  expect bags_left(tab) == 0 and tab.has_text(css("aside"), "do finish your report")
  expect signposted(tab) == ["What did you pack?"]
}

test "once her tag is found, the sign leads her to the end of the form" {
  tab = open_tab("/")
  tab.type("Tag number", "0074482913")
  expect signposted(tab) == ["Where can we bring it?"]
  tab.click(css(".signpost"))
  enter_holiday(tab)
  expect signposted(tab) == ["Finish your report"]
  finish_report(tab)
  expect signposted(tab) == ["See your report"]
}

test "a guess at the tag doesn't end the questions, even if some bag has that number" {
  tab = open_tab("/")
  tab.click("Not sure of the tag number")
  tab.type("Tag number", "KL482913")
  expect bags_left(tab) == 48 and signposted(tab) == ["What color is it, mostly?"]
}

test "when the questions run out, the sign doesn't call a guessed tag hers" {
  tab = open_tab("/")
  tab.click("Not sure of the tag number")
  tab.type("Tag number", "KL482913")
  for label in ["Bag", "Guitar case", "Pink", "Contents", "Gifts"] { tab.click(label) }
  expect tab.texts(css(".signpost")) == ["That's enough about the bag Where can we bring it?"]
}
