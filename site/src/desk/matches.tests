import test_tabs { BrowserTab, css, open_tab }
import ../views/helpers {
  add_chip, bags_left, enter_direct_flight, finish_report, finished_example, next_passenger,
  reference_on,
}
import ./agent_helpers { badges, click_among_ruled_out, has_page, open_case, ranked, turn_to_page }

with test_tabs

// A second tab, with the desk open at the report that's on the form.
fn desk_for(form: BrowserTab) -> BrowserTab {
  form.click("Finish")
  desk = open_tab("/")
  open_case(desk, reference_on(form))
  desk
}

fn pack(form: BrowserTab, things: [Str]) {
  form.click("Contents")
  for thing in things { add_chip(form, "Things you packed", thing) }
}

// Finishes a report of a navy hard case.
fn report_b(form: BrowserTab, things: [Str]) {
  for label in ["Bag", "Hard case", "Navy"] { form.click(label) }
  pack(form, things)
  finish_report(form)
}

// The rows on every page, such as "CDG 12: 40, fits". It ends on the first page.
fn standings(desk: BrowserTab) -> List<Text> {
  var rows = List<Text>(), page = 1
  loop {
    points = desk.texts(css("#matches .points"))
    for at, bag in ranked(desk) {
      mark = if badges(desk, at + 1).has("Contents fit") { ", fits" } else { "" }
      rows.push("{bag}: {points[at]}{mark}")
    }

    if not has_page(desk, page + 1) { break }
    page += 1
    turn_to_page(desk, page)
  }

  if page > 1 { turn_to_page(desk, 1) }
  rows
}

fn count_fitting(rows: [Text]) -> Int { rows.count(row => row.ends_with("fits")) }

test "only the example's best match has the badge" {
  set_time_limit(120s)
  rows = standings(desk_for(finished_example()))
  expect rows.size == 8 and count_fitting(rows) == 1
  expect rows[..2] == ["CDG 12: 40, fits", "AMS 03: 22"]
}

test "the wrong color doesn't hide a bag whose contents fit, unless she's unsure of those" {
  set_time_limit(120s)
  form = finished_example()
  for label in ["Bag", "Red"] { form.click(label) }
  expect bags_left(form) == 0
  desk = desk_for(form)
  expect standings(desk) == ["CDG 12: 24, fits"]
  expect badges(desk, 1) == [
    "Contents fit", "Ruled out", "Same route", "Same shape", "Other color", "Similar item: Camera",
    "Similar item: sardines", "Similar item: green dress",
  ]

  desk.click("Include bags that were ruled out")
  rows = standings(desk)
  expect rows.size == 48 and Set.of(rows.map(row => "{row[..6]}")).size == 48
  expect ranked(desk)[..2] == ["CDG 12", "CDG 13"] and count_fitting(rows) == 1

  for label in ["Contents", "Not sure of the contents"] { form.click(label) }
  expect count_fitting(standings(desk)) == 0
  desk.click("Include bags that were ruled out")
  expect ranked(desk) == [] and desk.is_visible("No unclaimed bag fits yet.")
}

test "a misrouted bag whose contents fit is listed first, but isn't lit on her belts" {
  set_time_limit(120s)
  form = finished_example()
  form.click("Flights")
  for _ in 0..2 { form.press_in("Your flights", "backspace") }
  enter_direct_flight(form, "LH 992")
  expect bags_left(form) == 3
  expect standings(desk_for(form)) == ["CDG 12: 24, fits", "AMS 03: 22", "AMS 01: 16", "FRA 24: 16"]
}

test "the form's suggestions earn points, but no badge" {
  set_time_limit(120s)
  form = open_tab("/")
  report_b(form, ["Laptop", "shoes", "Shirts"])
  rows = standings(desk_for(form))
  expect rows.size == 11 and rows[0] == "AMS 03: 26" and count_fitting(rows) == 0
}

test "one thing that she lists in two ways earns no badge" {
  set_time_limit(120s)
  form = open_tab("/")
  report_b(form, ["sardines", "tinned sardines"])
  rows = standings(desk_for(form))
  expect rows.size == 11 and count_fitting(rows) == 0
}

test "one entry that finds two things doesn't list a bag that's ruled out" {
  set_time_limit(120s)
  form = open_tab("/")
  for label in ["Bag", "Soft case", "Red"] { form.click(label) }
  pack(form, ["laptop charger"])
  finish_report(form)
  expect standings(desk_for(form)) == ["AMS 02: 14", "LHR 10: 14", "IST 35: 8"]
}

test "one entry earns the points of two things, but the badge takes a second in her own words" {
  set_time_limit(120s)
  form = open_tab("/")
  report_b(form, ["laptop charger"])
  desk = desk_for(form)
  rows = standings(desk)
  expect rows.size == 11 and rows[0] == "AMS 03: 26" and count_fitting(rows) == 0
  pack(form, ["Laptop"])
  expect standings(desk) == rows
  form.click("Remove: Laptop")
  pack(form, ["jeans"])
  expect standings(desk).filter(row => row.ends_with("fits"))
    == ["AMS 03: 32, fits", "CDG 14: 26, fits"]
}

test "two entries earn the badge in either order, though one of them finds both things" {
  set_time_limit(120s)
  (first, second) = each(("bicycle", "bicycle pump"), ("bicycle pump", "bicycle"))
  form = open_tab("/")
  report_b(form, [first])
  desk = desk_for(form)
  alone = standings(desk)
  expect alone.size == 11 and not alone.any(row => row.starts_with("SIN 43"))
  pack(form, [second])
  rows = standings(desk)
  expect rows[0] == "SIN 43: -4, fits" and rows[1..] == alone
}

test "bags with the badge come first and go by their points, even below zero" {
  set_time_limit(120s)
  form = open_tab("/")
  report_b(form, ["goggles", "wool socks"])
  desk = desk_for(form)
  rows = standings(desk)
  expect bags_left(form) == 11 and rows.size == 12
  expect rows[..2] == ["CDG 16: -4, fits", "AMS 03: 14"]
  pack(form, ["wine", "jeans"])
  expect standings(desk)[..3] == ["CDG 14: 26, fits", "CDG 16: -4, fits", "AMS 03: 20"]
}

test "a bag that's set aside has no badge, and nor has any once hers is found" {
  set_time_limit(120s)
  form = finished_example()
  a = reference_on(form)
  next_passenger(form)
  report_b(form, ["goggles", "wool socks"])
  (b, desk) = (reference_on(form), desk_for(form))
  with_badge = standings(desk)
  desk.click("Not hers: CDG 16")
  expect standings(desk) == with_badge[1..]
  expect with_badge.size == 12 and ranked(desk)[0] == "AMS 03"
  click_among_ruled_out(desk, "Take back: CDG 16")
  desk.click("Include bags that were ruled out")
  turn_to_page(desk, 1)
  expect standings(desk)[0] == "CDG 16: -4, fits"

  open_case(desk, a)
  click_among_ruled_out(desk, "It's hers: CDG 16")
  desk.click("Include bags that were ruled out")
  open_case(desk, b)
  expect standings(desk) == with_badge[1..]

  open_case(desk, a)
  desk.click("Release")
  open_case(desk, b)
  expect standings(desk) == with_badge
  desk.click("It's hers: AMS 03")
  expect standings(desk) == ["AMS 03: 14"]
}

test "a ruled-out bag with the badge can be given to her, and then loses it" {
  set_time_limit(120s)
  form = open_tab("/")
  report_b(form, ["goggles", "wool socks"])
  desk = desk_for(form)
  desk.click("It's hers: CDG 16")
  expect standings(desk) == ["CDG 16: -4"] and badges(desk, 1)[0] == "Hers"
}

test "a bag with her exact tag stays above one with the badge" {
  set_time_limit(120s)
  form = finished_example()
  form.click("Flights")
  form.type("Tag number", "KL 730265")
  expect standings(desk_for(form))[..3] == ["AMS 02: 12", "CDG 12: 40, fits", "AMS 03: 22"]
}

test "on a phone the badge is whole, and taller than the others" {
  set_time_limit(120s)
  form = finished_example()
  for label in ["Bag", "Red"] { form.click(label) }
  desk = desk_for(form)
  desk.resize(340, 700)
  (badge, row) = (desk.bounding_box(css(".badge.fit")), desk.bounding_box(css(".evidence")))
  expect badge.x >= row.x and badge.x + badge.width <= row.x + row.width <= 340.0
  expect desk.bounding_boxes(css(".evidence .badge:not(.fit)")).all(it => it.height < badge.height)
}
