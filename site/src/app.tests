import test_tabs { BrowserTab, css, open_tab }
import ./views/helpers { add_chip, bags_left }

with test_tabs

const step_labels = ["Flights", "Bag", "Contents", "Delivery", "Finish"]

fn open_example() -> BrowserTab {
  tab = open_tab("/")
  tab.click("Just looking? Fill in an example")
  tab
}

fn open_desk(tab: BrowserTab) {
  tab.click("Finish report")
  tab.click("Agent's desk")
  tab.type("Staff code", "2580")
  tab.click("Unlock")
}

// These are from the agent's notes on the example's best match, and she has typed none of them.
fn shows_notes(tab: BrowserTab) -> Bool {
  screen = tab.screen()
  ["silk", "film", "tinned", "sandals", "diary"].any(word => screen.contains(word))
}

test "no screen lists what's in a bag, and only the desk says which of her things were found" {
  tab = open_example()
  for label in step_labels {
    tab.click(label)
    expect not shows_notes(tab) and not tab.is_visible("Similar item: sardines")
  }

  open_desk(tab)
  expect tab.is_visible("Similar item: sardines") and not shows_notes(tab)
  expect tab.texts(css(".where"))[0] == "CDG 12 · in Paris"
}

test "starting over asks first, and then leaves nothing of hers behind" {
  tab = open_example()
  tab.click("Start over")
  tab.click("Cancel")
  expect bags_left(tab) == 8

  tab.click("Delivery")
  tab.click("Remove stay A")
  expect tab.is_visible("Undo")
  tab.click("Start over")
  tab.click("Erase")
  expect bags_left(tab) == 48 and not tab.is_visible("Undo")
  saved = tab.stored(:local, "missing-bag-report") else ""
  expect not ["Duarte", "Texel", "sardines"].any(word => saved.contains(word))
}

test "a stay can't be put back into a report that another tab has erased" {
  (tab, other) = (open_example(), open_tab("/"))
  tab.click("Delivery")
  tab.click("Remove stay A")
  expect tab.is_visible("Undo")
  other.click("Start over")
  other.click("Erase")
  expect not tab.is_visible("Undo") and tab.value("Address of stay A") == ""
}

test "a saved report that can't be read gives a blank form that works" {
  tab = open_tab("/")
  tab.store(:local, "missing-bag-report", `{"answers": {"color": "plaid"}}`)
  tab.reload()
  add_chip(tab, "Your flights", "KL 1406")
  expect bags_left(tab) == 12
}

test "every screen fits a small phone" {
  set_time_limit(120s)
  tab = open_example()
  tab.resize(340, 700)
  for label in step_labels {
    tab.click(label)
    expect not tab.overflows_horizontally(css("html"))
  }

  open_desk(tab)
  expect not tab.overflows_horizontally(css("html"))
}

test "random use doesn't break the page" {
  set_time_limit(120s)
  tab = open_example()
  tab.click(each("Flights", "Delivery"))
  tab.run_random_steps(40)
}
