import test_tabs { css, open_tab, role }
import ./helpers { add_chip, bags_left, enter_direct_flight, form_key, uncover }

with test_tabs

const still_looking =
  "Until your flights join up to Amsterdam, we'll keep looking at every airport."

test "her flights narrow the search once they reach Amsterdam" {
  tab = open_tab("/")
  tab.type("Your flights", "lisb")
  expect tab.texts(role(:option))
    == ["“lisb”, as typed", "TP 674 · Lisbon to Amsterdam", "AF 1025 · Lisbon to Paris"]
  tab.click(role(:option, "AF 1025 · Lisbon to Paris"))
  expect tab.is_visible(still_looking) and bags_left(tab) == 48
  expect tab.count(css(".origin")) == 0

  add_chip(tab, "Your flights", "kl1406")
  tab.click("Yes")
  add_chip(tab, "Your flights", "KL 01406")  // The same flight again changes nothing.
  expect tab.texts(css(".route li")) == ["LIS Lisbon", "CDG Paris", "AMS Amsterdam"]
  expect not tab.is_visible(still_looking) and bags_left(tab) == 6 + 7 + 5
}

test "her last flight alone doesn't rule out her bag where she checked it in" {
  tab = open_tab("/")
  add_chip(tab, "Your flights", "KL 1406")
  expect tab.count(css(`[aria-label="Held in Lisbon"] .candidate`)) == 6
}

test "flights only rule out bags after a Yes, and she's asked again when they change" {
  set_time_limit(120s)
  tab = open_tab("/")
  add_chip(tab, "Your flights", "KL 1406")
  expect bags_left(tab) == 48 and tab.is_visible("Did you check your bag in at Paris?")
  tab.click("No")
  expect bags_left(tab) == 48 and tab.has_text(css(".origin"), "Which flight took you to Paris?")
  tab.click("Yes")
  expect bags_left(tab) == 12 and tab.texts(css(".origin [aria-pressed=true]")) == ["Yes"]

  add_chip(tab, "Your flights", "AF 1025")
  expect bags_left(tab) == 48 and tab.is_visible("Did you check your bag in at Lisbon?")
  expect tab.texts(css(".origin [aria-pressed=true]")) == []
  tab.click("Yes")
  expect bags_left(tab) == 18
  tab.click("Not sure of the route")
  expect bags_left(tab) == 48
}

test "a report that was saved before the form asked where she began hasn't answered" {
  tab = open_tab("/")
  tab.store(:local, form_key, `{"answers": {"flights": ["KL 1406"]}}`)
  uncover(tab)
  expect bags_left(tab) == 48 and tab.is_visible("Did you check your bag in at Paris?")
  expect tab.texts(css(".origin [aria-pressed=true]")) == []
}

test "a flight that isn't in the timetable is kept, and rules nothing out" {
  tab = open_tab("/")
  enter_direct_flight(tab, "KL 1406")
  expect bags_left(tab) == 7 + 5
  add_chip(tab, "Your flights", "XY 12")
  expect tab.is_visible("We don't know XY 12, so we'll keep looking at every airport.")
  expect bags_left(tab) == 48
}

test "Enter doesn't turn KL 100 into KL 1008, or a blank field into a flight" {
  tab = open_tab("/")
  tab.click("Your flights")
  tab.press("enter")
  expect tab.texts(css(".chip")) == [] and bags_left(tab) == 48
  add_chip(tab, "Your flights", "KL 100")
  expect tab.texts(css(".chip")) == ["KL 100 ×"] and bags_left(tab) == 48
}

test "whatever part of a flight's name she enters, her report has just what she typed" {
  set_time_limit(120s)
  name = each("KL 1406", "DL 46", "BA 430", "AF 1025", "Lisbon", " to Ams")
  tab = open_tab("/")
  var expected = List<Text>()
  for size in 1..=name.size {
    typed = name[..size]
    for _ in 0..2 { add_chip(tab, "Your flights", typed) }  // A repeat changes nothing.
    if not typed.is_blank() and not expected.has(typed.trim()) { expected.push(typed.trim()) }
  }

  tab.click("Finish")
  expect tab.texts(css(".answers dd"))[0] == expected.join(", ")
}

test "a flight outlasts a click on its chip, and Backspace takes it off" {
  tab = open_tab("/")
  enter_direct_flight(tab, "KL 1406")
  tab.click(css(".chip"))
  tab.click("Tag number")
  expect bags_left(tab) == 12
  tab.press_in("Your flights", "backspace")
  tab.click("Tag number")
  expect bags_left(tab) == 48 and tab.count(css(".chip")) == 0
}

test "a tag counts only when it's whole, and an exact one points at her bag" {
  tab = open_tab("/")
  tab.type("Tag number", "kl 4829")
  expect bags_left(tab) == 48 and tab.has_text(css("#tag-note"), "isn't a whole number")
  tab.type("Tag number", "kl 000000")
  expect bags_left(tab) == 48 - 14 and tab.count(css(".hers")) == 0
  tab.type("Tag number", "kl 482913")
  expect tab.texts(css("#tag-note")) == ["A bag with this tag is in Paris."]
  expect tab.is_visible("The one on yellow, in Paris, has your tag.")
  expect tab.attribute(css(".hers"), "aria-label") == "Medium yellow hard case: has your tag"
}

test "Next and Back move between the steps" {
  tab = open_tab("/?step=nonsense")
  tab.click("Next: Bag")
  expect tab.is_visible("What kind of bag is it?")
  tab.back()
  expect tab.is_visible("Which flights did you take?")
}
