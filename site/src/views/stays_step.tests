import json
import test_tabs { BrowserTab, css, open_blank_tab, open_tab, wait }
import ../rules/trip { Trip }
import ./helpers {
  come_back_to, enter_date, enter_holiday, finish_report, finished_example, form_key, friday_at_two,
  next_passenger, open_example, uncover,
}

with test_tabs

fn dates(tab: BrowserTab) -> List<Text> { tab.texts(css(".stay h3")) }

fn gaps(tab: BrowserTab) -> List<Text> { tab.texts(css(".gap strong")) }

const letters = ["A", "B", "C"]

fn itinerary(tab: BrowserTab) -> List<Text> {
  var stays = dates(tab)
  for stop in 0..stays.size - 1 {
    stays[stop] += ": " + tab.value("Address of stay {letters[stop]}")
  }

  stays
}

fn delivery_if_it_lands(tab: BrowserTab, day: Str) -> Text {
  tab.click("Lands on {day}")
  tab.texts(css(".forecast"))[0].replace("If it lands on {day}, you'll have it on ", "")
}

test "one more night at Hotel Tulp doesn't send her bag to Texel after she has left"
    with Clock = friday_at_two() {
  tab = open_example("/?step=stays")
  tab.click("One night more at stay A")
  expect delivery_if_it_lands(tab, "Wed 13 Jan") == "Sat 16 Jan at Rua Nova 9, Lisbon."
}

test "a new stay begins as the last one ends, and a removal moves none and can be undone" {
  tab = open_tab("/?step=stays")
  enter_holiday(tab)
  planned = dates(tab)
  expect planned == ["Mon 1 Mar to Wed 3 Mar", "Wed 3 Mar to Sat 6 Mar", "Home, from Sat 6 Mar"]
  tab.click("Remove stay A")
  expect dates(tab) == planned[1..] and gaps(tab) == ["Mon 1 Mar to Wed 3 Mar:"]
  expect tab.value("Address of stay A") == "Duinweg 4"
  tab.click("Undo")
  expect dates(tab) == planned and tab.value("Address of stay A") == "Hotel Tulp"
}

test "removing a second stay doesn't lose the first for good" {
  set_time_limit(120s)
  tab = open_tab("/?step=stays")
  enter_holiday(tab)
  for label in ["Remove stay A", "Remove stay A", "Undo"] { tab.click(label) }
  expect tab.value("Address of stay A") == "Hotel Tulp"
}

test "whichever stays she removes, in any order, Undo brings back the trip that she had" {
  set_time_limit(120s)
  tab = open_example("/?step=stays")
  planned = itinerary(tab)
  for removed in 0..each(1..=3) { tab.click("Remove stay {letters[each(0..3 - removed)]}") }
  expect itinerary(tab) != planned
  tab.click("Undo")
  expect itinerary(tab) == planned
}

test "Undo doesn't bring back a stay whose offer has run out, or that was in an erased report" {
  set_time_limit(120s)
  tab = open_example("/?step=stays")
  tab.click("Remove stay A")
  if each("wait", "erase") == "wait" {
    wait(1m)
  } else {
    next_passenger(tab)
    tab.click("Delivery")
  }

  planned = itinerary(tab)
  for label in ["Remove stay A", "Undo"] { tab.click(label) }
  expect itinerary(tab) == planned
}

test "a later checkout takes nights from the next stay, but not its last"
    with Clock = friday_at_two() {
  tab = open_example("/?step=stays")
  enter_date(tab, "Checkout of stay A", "2027-01-11")
  planned = dates(tab)
  expect planned == [
    "Fri 8 Jan to Mon 11 Jan",
    "Mon 11 Jan to Tue 12 Jan",
    "Tue 12 Jan to Fri 15 Jan",
    "Home, from Fri 15 Jan",
  ]
  expect tab.value("Arrival of stay B") == "2027-01-11"
  expect delivery_if_it_lands(tab, "Sun 10 Jan") == "Sun 10 Jan at Hotel Tulp, Amsterdam."
  expect delivery_if_it_lands(tab, "Mon 11 Jan") == "Wed 13 Jan at Duinweg 4, Texel."
  expect delivery_if_it_lands(tab, "Wed 13 Jan") == "Sat 16 Jan at Rua Nova 9, Lisbon."

  enter_date(tab, "Checkout of stay A", "2027-01-12")
  expect tab.has_text(css(".toasts"), "leave the next stay no night") and dates(tab) == planned
  expect tab.is_visible("Checkout · not saved")
}

test "dates that overlap, leave no night or have passed are refused with the reason"
    with Clock = friday_at_two() {
  set_time_limit(120s)
  tab = open_example("/?step=stays")
  planned = dates(tab)
  for (field, date, reason) in [
    ("Arrival of stay B", "2027-01-09", "overlap another stay"),
    ("Arrival of stay B", "2027-01-12", "leave this stay no night"),
    ("Checkout of stay B", "2027-01-09", "leave this stay no night"),
    ("Checkout of stay A", "2027-01-14", "leave the next stay no night"),
    ("Arrival of stay A", "2027-01-07", "nights that have passed"),
    ("Checkout of stay C", "2028-01-13", "longer than a year"),
  ] {
    enter_date(tab, field, date)
    expect tab.has_text(css(".toasts"), reason)
    tab.reload()
    expect dates(tab) == planned
  }
}

test "a new stay can be given nights that are free, and is then listed by date"
    with Clock = friday_at_two() {
  tab = open_example("/?step=stays")
  for label in ["Remove stay B", "Add a stay"] { tab.click(label) }
  tab.type("Address of stay C", "Hotel V")
  enter_date(tab, "Arrival of stay C", "2027-01-11")
  enter_date(tab, "Checkout of stay C", "2027-01-12")
  expect itinerary(tab)[1..] == [
    "Mon 11 Jan to Tue 12 Jan: Hotel V",
    "Tue 12 Jan to Fri 15 Jan: Duinweg 4, Texel",
    "Home, from Fri 15 Jan",
  ]
  expect gaps(tab) == ["Sun 10 Jan to Mon 11 Jan:"] and tab.count(css(".problem")) == 0
}

test "a later first arrival leaves a night with no address, and the search ends as it did"
    with Clock = friday_at_two() {
  tab = open_example("/?step=stays")
  enter_date(tab, "Arrival of stay A", "2027-01-09")
  expect gaps(tab) == ["Fri 8 Jan to Sat 9 Jan:"]
  expect delivery_if_it_lands(tab, "Fri 8 Jan") == "Sat 9 Jan at Hotel Tulp, Amsterdam."
  expect tab.attribute(css(".day:last-child"), "aria-label") == "Lands on Fri 29 Jan"
}

test "a date that's half typed takes no nights, and one that's left blank comes back"
    with Clock = friday_at_two() {
  tab = open_example("/?step=stays")
  tab.resize(1280, 800)
  enter_date(tab, "Checkout of stay C", "2027-02-20")
  tab.focus("Checkout of stay B")
  for key in ["0", "2", "0", "1"] { tab.press(key) }  // On the way to 1 Feb, it reads 12 Feb.
  tab.click("Address of stay B")
  planned = dates(tab)
  expect planned[1..3] == ["Sun 10 Jan to Mon 1 Feb", "Mon 1 Feb to Sat 20 Feb"]

  tab.press_in("Checkout of stay B", "backspace")
  tab.click("Address of stay B")
  expect dates(tab) == planned and tab.value("Checkout of stay B") == "2027-02-01"
}

test "a date from the picker is saved at once" with Clock = friday_at_two() {
  tab = open_example("/?step=stays")

  // A test can't open the picker, so this sends the events that it would.
  tab.type("Checkout of stay C", "2027-01-14")
  for event in ["pointerdown", "change"] { tab.fire_event("Checkout of stay C", event) }
  expect dates(tab)[2..] == ["Tue 12 Jan to Thu 14 Jan", "Home, from Thu 14 Jan"]
}

test "a stay can be at the very end of the calendar, but no later" with Clock = friday_at_two() {
  tab = open_example("/?step=stays")
  enter_date(tab, "Arrival of stay C", "9999-12-30")
  enter_date(tab, "Checkout of stay C", "9999-12-31")
  tab.click(each("One night more at stay C", "Add a stay"))
  expect tab.has_text(css(".toasts"), "end of the calendar") and dates(tab).size == 4
  expect delivery_if_it_lands(tab, "Wed 13 Jan") == "Thu 30 Dec at Duinweg 4, Texel."
}

test "the nights of a stay that's removed have no address, and get no delivery"
    with Clock = friday_at_two() {
  tab = open_example("/?step=stays")
  planned = itinerary(tab)
  tab.click("Remove stay B")
  expect itinerary(tab) == [planned[0], planned[2], planned[3]]
  expect tab.texts(css(".gap"))
    == ["Sun 10 Jan to Tue 12 Jan: no address for 2 nights, so no delivery."]
  expect tab.texts(css(".bed"))[..8] == ["A", "A", "–", "–", "B", "B", "B", "C"]
  expect delivery_if_it_lands(tab, "Sun 10 Jan") == "Tue 12 Jan at Duinweg 4, Texel."
  tab.click("Undo")
  expect itinerary(tab) == planned and gaps(tab) == []
  expect delivery_if_it_lands(tab, "Sun 10 Jan") == "Mon 11 Jan at Oudegracht 12, Utrecht."
}

test "Undo says why a stay whose nights are taken can't go back, and restores the rest"
    with Clock = friday_at_two() {
  tab = open_example("/?step=stays")
  for label in ["Remove stay C", "Remove stay B", "One night more at stay A", "Undo"] {
    tab.click(label)
  }

  expect tab.has_text(css(".toasts"), "would overlap another stay")
  expect dates(tab)[..2] == ["Fri 8 Jan to Mon 11 Jan", "Tue 12 Jan to Fri 15 Jan"]
}

test "a stay that's added after she got home begins tonight, and the search ends as it did"
    with Clock = friday_at_two() {
  set_time_limit(120s)
  finished_example().close()
  wait(24h * 12)
  tab = come_back_to("/?step=stays")
  tab.click("Add a stay")
  tab.type("Address of stay D", "Hotel V")
  tab.type("Region of stay D", "Amsterdam area")
  expect dates(tab)[3..] == ["Wed 20 Jan to Thu 21 Jan", "Home, from Thu 21 Jan"]
  expect delivery_if_it_lands(tab, "Wed 20 Jan") == "Wed 20 Jan at Hotel V."
  expect delivery_if_it_lands(tab, "Thu 21 Jan") == "Sun 24 Jan at Rua Nova 9, Lisbon."
  expect tab.attribute(css(".day:last-child"), "aria-label") == "Lands on Fri 29 Jan"
}

test "a report that was saved with counts of nights keeps its dates, then and after a change"
    with Clock = friday_at_two() {
  tab = open_tab("/?step=stays")
  saved = `{"trip":{"first_night":20826,"stays":[`
    + `{"id":3,"place":{"address":"Tulp","area":"amsterdam"},"nights":2},`
    + `{"id":1,"place":{"address":"Utrecht","area":"netherlands"},"nights":1},`
    + `{"id":2,"place":{"address":"Texel","area":"islands"},"nights":4}],`
    + `"home":{"address":"Lisbon","area":"europe"}}}`
  tab.store(:local, form_key, saved)
  uncover(tab)
  planned = itinerary(tab)
  expect planned == [
    "Fri 8 Jan to Sun 10 Jan: Tulp",
    "Sun 10 Jan to Mon 11 Jan: Utrecht",
    "Mon 11 Jan to Fri 15 Jan: Texel",
    "Home, from Fri 15 Jan",
  ]

  tab.click("One night fewer at stay A")
  tab.reload()
  expect dates(tab)[0] == "Fri 8 Jan to Sat 9 Jan" and itinerary(tab)[1..] == planned[1..]
  expect delivery_if_it_lands(tab, "Fri 29 Jan") == "Mon 1 Feb at Lisbon."
}

// She has just checked out of stay A.
fn holiday_on_wednesday() -> BrowserTab {
  tab = open_tab("/?step=stays")
  enter_holiday(tab)
  tab.close()
  wait(48h)
  come_back_to("/?step=stays")
}

test "tidying away a hotel that she has left doesn't send her bag there, or anywhere else" {
  set_time_limit(120s)
  tab = holiday_on_wednesday()
  if each("move", "remove") == "move" {
    enter_date(tab, "Arrival of stay A", "2027-03-06")
    enter_date(tab, "Checkout of stay A", "2027-03-08")
  } else {
    tab.click("Remove stay A")
  }

  tab.click("Finish")
  expect tab.texts(css(".spans .address")) == ["Duinweg 4", "Rua Nova 9"]
}

test "she's told why a stay that's over can't go, and can still stay on there or drop the next" {
  set_time_limit(120s)
  tab = holiday_on_wednesday()
  tab.click("Remove stay A")
  expect tab.has_text(css(".toasts"), "nights that have passed") and not tab.is_visible("Undo")
  tab.click("One night more at stay A")
  tab.click("Remove stay B")
  expect dates(tab) == ["Mon 1 Mar to Thu 4 Mar", "Home, from Thu 4 Mar"]
}

test "a stay that she's halfway through can be cut short, but isn't lost by one press" {
  set_time_limit(120s)
  tab = holiday_on_wednesday()
  for label in ["One night more at stay A", "One night fewer at stay B"] { tab.click(label) }
  planned = itinerary(tab)
  tab.click("Remove stay A")
  if tab.is_visible("Undo") { tab.click("Undo") }
  expect itinerary(tab) == planned

  // She can leave today, but not yesterday.
  for _ in 0..2 { tab.click("One night fewer at stay A") }
  expect dates(tab) == ["Mon 1 Mar to Wed 3 Mar", "Thu 4 Mar to Fri 5 Mar", "Home, from Fri 5 Mar"]
}

test "her dates stay put when she comes back another day" {
  set_time_limit(120s)
  tab = open_tab("/?step=stays")
  tab.type("Address of stay A", "Hotel Tulp")
  wait(48h)
  tab.reload()
  uncover(tab)
  expect dates(tab) == ["Mon 1 Mar to Tue 2 Mar", "Home, from Tue 2 Mar"]
}

// On Saturday morning, she reports a bag on a form that looks new.
fn expect_saturdays_dates(tab: BrowserTab) {
  expect dates(tab) == ["Sat 9 Jan to Sun 10 Jan", "Home, from Sun 10 Jan"]
  for label in ["Bag", "Hard case", "Navy", "Delivery"] { tab.click(label) }
  tab.type("Address of stay A", "Hotel Tulp")
  tab.type("Region of stay A", "Amsterdam area")
  tab.type("Address of home", "Rua Nova 9")
  tab.type("Region of home", "Rest of Europe")
  finish_report(tab)
  expect tab.texts(css(".spans .when"))
    == ["If it lands on Sat 9 Jan", "If it lands Sun 10 Jan to Sat 30 Jan"]
  expect tab.texts(css(".spans .address")) == ["Hotel Tulp", "Rua Nova 9"]
}

test "she doesn't inherit the dates of someone who took back what they entered last night"
    with Clock = friday_at_two() {
  set_time_limit(120s)
  (way, reloads) = each(("address", false), ("address", true), ("nights", false))
  tab = open_blank_tab()
  wait(8h)
  tab.visit("/?step=stays")
  if way == "address" {
    for address in ["H", ""] { tab.type("Address of stay A", address) }
  } else {
    for label in ["One night more at stay A", "One night fewer at stay A"] { tab.click(label) }
  }

  wait(12h)
  if reloads { tab.reload() }
  expect_saturdays_dates(tab)
}

test "nor does she inherit those of an empty form that was saved with dates"
    with Clock = friday_at_two() {
  set_time_limit(120s)
  tab = open_blank_tab()
  fridays = json.encode(Trip.blank(20826))
  tab.store(:local, form_key, "\{\"trip\": {fridays}}")
  wait(20h)
  tab.visit("/?step=stays")
  expect_saturdays_dates(tab)
}

test "at one in the morning her first night has begun, even if her phone is on Singapore time" {
  tab = open_blank_tab()
  wait(15h)
  tab.set_time_zone("Asia/Singapore")
  tab.visit("/?step=stays")
  expect dates(tab)[0] == "Mon 1 Mar to Tue 2 Mar"
}
