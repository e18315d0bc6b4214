// What one visitor leaves on a form that has no answers, and the next finds there.
import test_tabs { BrowserTab, css, open_tab, wait }
import ../airport_clock { DeviceClock, RealClock }
import ../desk/agent_helpers { open_case }
import ./helpers { cover_title, finish_report, friday_at_two, next_passenger, saved_form }

with test_tabs, Clock = friday_at_two()

test "words that were never entered are covered, and Next passenger erases them" {
  set_time_limit(120s)
  (step, field, words) =
    each(("contents", "Things you packed", "insulin pump"), ("flights", "Your flights", "KL 1406"))
  tab = open_tab("/?step={step}")
  tab.type(field, words)
  expect tab.is_visible("Next passenger") and not tab.is_visible("Find my report")
  if each(true, false) {
    wait(11m)
    expect tab.is_visible(cover_title) and not tab.screen().contains(words)
  }

  next_passenger(tab)
  for label in ["Bag", "Hard case"] { tab.click(label) }
  open_case(tab, finish_report(tab))
  expect tab.texts(css(".answers dd")).filter(answer => answer != "Not answered") == ["Hard case"]
}

table Leftover    | step: Literal {
  thing           | "contents"
  spaces          | "contents"
  flight          | "flights"
  erased_tag      | "flights"
  date            | "stays"
  refused_date    | "stays"
  date_to_refuse  | "stays"
  removed_stay    | "stays"
  missing_contact | "finish"
}

fn leave(tab: BrowserTab, leftover: Leftover) {
  match leftover {
    :thing => tab.type("Things you packed", "insulin pump")
    :spaces => tab.type("Things you packed", "  ")
    :flight => tab.type("Your flights", "KL 14")
    :erased_tag => {
      tab.type("Tag number", "KL 482913")
      next_passenger(tab)
    }
    :date => tab.type("Checkout of stay A", "2027-01-13")
    :date_to_refuse => tab.type("Arrival of stay A", "2027-01-20")
    :refused_date => {
      tab.type("Arrival of stay A", "2027-01-20")
      tab.press("enter")
    }
    :removed_stay => {
      tab.click("Add a stay")
      tab.type("Address of stay B", "Hotel V")
      tab.click("Remove stay B")
      tab.hover("Undo")
    }
    :missing_contact => tab.click("Finish report")
  }
}

test "whatever a visitor leaves, ten minutes later the form is covered or just like a new one" {
  set_time_limit(120s)
  leftover = Leftover.all[each(0..Leftover.all.size)]
  (used, unused) = (open_tab("/?step={leftover.step}"), open_tab("/?step={leftover.step}", "other"))
  leave(used, leftover)
  wait(10m + 1s)
  expect used.is_visible(cover_title) == (leftover is :thing | :flight | :date)
  if used.is_visible(cover_title) {
    next_passenger(used)
    if used.address() != unused.address() { used.back() }
  }

  if leftover == :erased_tag {
    used.click("Tag number")
    for key in ["ctrl+z", "ctrl+z", "ctrl+shift+z"] { used.press(key) }
  }

  expect used.screen() == unused.screen()
  for tab in [used, unused] {
    for label in ["Bag", "Hard case"] { tab.click(label) }
  }

  expect saved_form(used) == saved_form(unused)
}

test "a refused date goes at the key that wakes the device, and not before ten minutes"
    with DeviceClock = RealClock {} {
  tab = open_tab("/?step=stays")
  leave(tab, :refused_date)
  for _ in 0..2 {
    wait(9m)
    tab.press("shift")
  }

  expect tab.value("Arrival of stay A") == "2027-01-20"
  Clock.jump_after(0s, 2h)
  tab.press("shift")
  expect tab.value("Arrival of stay A") == "2027-01-08"
}
