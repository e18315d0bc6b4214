// What becomes of something that's typed, when she goes without entering it or leaving its field.
import test_tabs { BrowserTab, css, open_tab, wait }
import ../desk/agent { open_case }
import ./helpers { finished_example, friday_at_two, reference_on, uncover }

with test_tabs, Clock = friday_at_two()

const covered = "This report is covered"

fn example_at(step: Str) -> BrowserTab {
  tab = open_tab("/")
  for label in ["Just looking? Fill in an example", step] { tab.click(label) }
  tab
}

test "a checkout that's left by Back or to the cover keeps her bag from going to Texel" {
  set_time_limit(120s)
  tab = example_at("Next: Bag")
  for label in ["Next: Contents", "Next: Delivery", "Next: Finish", "Finish report"] {
    tab.click(label)
  }

  reference = reference_on(tab)
  tab.back()
  tab.type("Checkout of stay C", "2027-01-13")
  way = each("back", "cover")
  if way == "back" { tab.back() }
  wait(11m)
  expect tab.is_visible(covered) and not tab.screen().contains("Jan")
  tab.close()
  wait(96h - 11m)
  desk = open_tab("/")
  open_case(desk, reference)
  for label in ["It's hers: AMS 03", "Send"] { desk.click(label) }
  expect desk.texts(css(".facts dd:not(:has(.address)), .facts .address"))[1..]
    == ["Rua Nova 9, Lisbon", "Fri 15 Jan"]
}

test "the cover saves a thing and not a refused date, and comes on time and looks the same" {
  set_time_limit(120s)
  tab = example_at("Contents")
  tab.type("Things you packed", "violin")
  wait(10m + 1s)
  expect tab.is_visible(covered) and not tab.screen().contains("violin")
  cover = tab.screen()
  uncover(tab)
  expect tab.texts(css(".chip")) == ["Camera ×", "sardines ×", "green dress ×", "violin ×"]

  tab.click("Delivery")
  tab.type("Checkout of stay A", "2027-01-12")
  wait(10m + 1s)
  expect tab.screen() == cover.replace("step=contents", "step=stays")
  uncover(tab)
  expect ["A", "B", "C"].map(stay => tab.value("Checkout of stay {stay}"))
    == ["2027-01-10", "2027-01-12", "2027-01-15"]
}
