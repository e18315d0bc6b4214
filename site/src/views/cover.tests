import test_tabs { BrowserTab, css, open_tab, wait }
import ../airport_clock { DeviceClock, RealClock }
import ../desk/agent_helpers { unlock }
import ../steps { Step }
import ./helpers {
  add_chip, bags_left, cover_title, finished_example, form_key, friday_at_two, next_passenger,
  register_key, uncover,
}

with test_tabs, Clock = friday_at_two()

// Also checks that a covered page has none of the words of these tests' reports.
fn is_covered(tab: BrowserTab) -> Bool {
  if not tab.is_visible(cover_title) { return false }
  screen = tab.screen()
  for word in [
    "Inês", "ines@", "AMS-", "Tulp", "Utrecht", "Texel", "Lisbon", "sardines", "violin",
  ] {
    expect not screen.contains(word)
  }

  expect tab.count(css(".hall")) == 0
  true
}

test "a report that's left is covered everywhere, until her email address brings it all back" {
  set_time_limit(120s)
  tab = finished_example()
  her_copy = tab.screen()
  wait(9m)
  expect tab.screen() == her_copy and her_copy.contains("sardines")
  wait(2m)
  expect is_covered(tab)
  tab.reload()
  other = open_tab("/")
  expect is_covered(tab) and is_covered(other)
  for step in Step.all {
    other.visit("/?step={step.name}")
    expect is_covered(other)
  }

  for entry in ["", " ", "ana@example.com", "Inês Duarte"] {
    uncover(tab, entry)
    expect is_covered(tab) and tab.is_visible("That doesn't match.")
  }

  uncover(tab, " INES@example.com")
  expect tab.screen() == her_copy and not is_covered(other)
  wait(11m)
  expect is_covered(tab) and is_covered(other)
}

test "the next day's passenger can't read what she packed" {
  finished_example().close()
  wait(24h)
  expect not open_tab("/?step=finish").screen().contains("sardines")
}

test "ten minutes on, the page is the same at every address, whatever report was left on it" {
  set_time_limit(120s)
  (full, bare) = (finished_example(), open_tab("/", "other"))
  bare.click("Finish")
  bare.type("Your name", "Bo")
  bare.type("Phone or email", "0612345678")
  if each(true, false) { bare.click("Finish report") }
  expect full.screen() != bare.screen()
  wait(10m + 1s)
  expect full.screen() == bare.screen()
  for step in Step.all.map(it => "{it.name}") + ["desk", "nonsense"] {
    for tab in [full, bare] { tab.visit("/?step={step}") }
    expect full.screen() == bare.screen() and full.title() == bare.title()
    expect full.count(css("body *")) == bare.count(css("body *"))
  }
}

test "a report with no phone or email is uncovered by the staff code, and not by a blank" {
  set_time_limit(120s)
  tab = open_tab("/?step=contents")
  tab.set_storage_full(each(false, true))
  add_chip(tab, "Things you packed", "violin")
  wait(11m)
  uncover(tab, "")
  expect is_covered(tab)
  uncover(tab, "2580")
  expect tab.texts(css(".chip")) == ["violin ×"]
}

test "any press or key, in any tab, begins the ten minutes again, but nothing else does" {
  set_time_limit(120s)
  (tab, other) = (finished_example(), open_tab("/"))
  way = each("press", "key", "key in a list", "key in a dialog", "reload", "hover")
  if way == "key in a dialog" { other.click("Next passenger") }
  wait(9m)
  match way {
    "press" => other.click(css("h1"))
    "key" | "key in a dialog" => other.press("shift")
    "key in a list" => other.press_in("Your flights", "down")
    "reload" => other.reload()
    else => other.hover(css("h1"))
  }

  wait(9m)
  expect is_covered(tab) == (way is "reload" | "hover")
  wait(2m)
  expect is_covered(tab)
}

test "an empty form is never covered, and nor is the first answer after a long wait" {
  set_time_limit(120s)
  tab = open_tab("/?step=stays")
  if each(false, true) {
    for address in ["Hotel", ""] { tab.type("Address of stay A", address) }
  }

  wait(1h)
  expect not is_covered(tab)
  tab.paste("Address of home", "Rua Nova 9")
  expect tab.value("Address of home") == "Rua Nova 9"
}

test "Next passenger empties the form from the cover, too" {
  tab = finished_example()
  wait(11m)
  for label in ["Next passenger", "Cancel"] { tab.click(label) }
  expect is_covered(tab)
  next_passenger(tab)
  expect bags_left(tab) == 48 and tab.stored_keys(:local) == [register_key]
}

test "a tooltip or a toast that the pointer rests on doesn't outlast her screen" {
  set_time_limit(120s)
  tab = finished_example()
  for label in ["Delivery", "Remove stay B"] { tab.click(label) }
  (target, words) =
    each(("Undo", "removed"), (css(`[aria-label^="Medium red soft case"]`), "different shape"))

  tab.hover(target)
  wait(9m)
  expect tab.screen().contains(words)
  wait(2m)
  expect is_covered(tab) and not tab.screen().contains(words)
}

test "a report that was saved before there was a cover is covered" {
  tab = open_tab("/?step=contents")
  tab.store(:local, form_key, `{"answers": {"contents": ["violin"]}}`)
  expect is_covered(tab)
  uncover(tab)
  expect tab.texts(css(".chip")) == ["violin ×"]
}

test "after a sleep the form is covered, and an agent's work at the desk leaves it so"
    with DeviceClock = RealClock {} {
  set_time_limit(120s)
  tab = finished_example()
  tab.click("Hand over to an agent")
  Clock.jump_after(0s, 2h)
  unlock(tab)
  expect tab.is_visible("Similar item: sardines")
  tab.click("Passenger's form")
  expect is_covered(tab)
}

test "the key that wakes the device neither keeps her report open nor changes it"
    with DeviceClock = RealClock {} {
  set_time_limit(120s)
  tab = open_tab("/?step=finish")
  tab.type("Phone or email", "ines@example.com")
  Clock.jump_after(0s, 2h)
  tab.press("x")
  expect is_covered(tab)
  uncover(tab, "ines@example.com")
  expect tab.value("Phone or email") == "ines@example.com"
}

test "a clock that jumps either way covers the report, and putting it right doesn't uncover it"
    with DeviceClock = RealClock {} {
  set_time_limit(120s)
  tab = finished_example()
  jump = each(2h, -2h)
  for by in [jump, -jump] {
    Clock.jump_after(0s, by)
    wait(1s)
    expect is_covered(tab)
  }
}

// The simulated browser doesn't have the runtime's notice of lost text, and a size needs Chromium.
fn open_in_chromium(address: Str) -> BrowserTab {
  tab = open_tab(address)
  expect tab.bounding_box(css("h1")).width > 0.0
  tab
}

test "a key on the cover doesn't bring up the last thing that she typed" {
  set_time_limit(120s)
  tab = open_in_chromium("/?step=finish")
  tab.type("Phone or email", "ines@example.com")
  wait(11m)
  tab.press("x")
  expect is_covered(tab)
}

test "whichever field is taken from under her, and however, later keys never show its text"
    with DeviceClock = RealClock {} {
  set_time_limit(120s)
  (step, field) = each(
    ("Flights", "Your flights"),
    ("Flights", "Tag number"),
    ("Contents", "Things you packed"),
    ("Delivery", "Address of home"),
    ("Finish", "Your name"),
  )

  tab = open_in_chromium("/?step=bag")
  tab.click(step)
  tab.type(field, "zither")
  if each("cover", "back") == "back" {
    tab.back()
  } else {
    Clock.jump_after(0s, 2h)
    wait(1s)
  }

  always(
    () => not tab.screen().contains("zither"),
    () => {
      for key in ["x", "enter", "y"] { tab.press(key) }
      wait(2s)
    },
  )
}
