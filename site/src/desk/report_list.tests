import json
import test_tabs { BrowserTab, css, open_tab }
import ../rules/record { Report }
import ../rules/register { Register }
import ../views/helpers {
  bags_left, find_report, finish_report, form_key, friday_at_two, next_passenger, register_key,
  two_reports,
}
import ./agent_helpers { go_to_list, hand_over, listed, open_case, ranked, turn_to_page }

with test_tabs, Clock = friday_at_two()

test "the desk lists the reports as they were finished, and finds one by name or reference" {
  set_time_limit(120s)
  (tab, a, b) = two_reports()
  both: List<Text> = ["{a} Inês Duarte Searching", "{b} B Searching"]
  expect listed(tab) == both
  for (search, found) in [("duarte", 0), ("ines", 0), (b[..], 1)] {
    tab.type("Search by name or reference", search)
    expect listed(tab) == [both[found]]
  }

  // A report that's back on the form is listed once, in its old place, as it now stands.
  tab.click("Passenger's form")
  find_report(tab, a)
  tab.click("Change contact details")
  tab.type("Your name", "Inês Costa")
  tab.click("Finish report")
  expect listed(tab) == ["{a} Inês Costa Searching", "{b} B Searching"]
}

test "an agent opens any report without putting it on the form or in the browser's history" {
  set_time_limit(120s)
  (tab, a, b) = two_reports()
  open_case(tab, a)
  expect tab.is_visible("Inês Duarte · ines@example.com") and ranked(tab).size == 8
  expect tab.texts(css("#deliveries .address"))[0] == "Hotel Tulp, Amsterdam"
  expect not tab.address().contains("AMS")
  tab.back()
  tab.click(b)
  expect tab.is_visible("B · 06 1234 5678") and ranked(tab)[0] == "AMS 03"
  expect tab.texts(css("#deliveries .address"))[0] == "Kept at the airport"
  expect tab.texts(css(".answers dd"))[0] == "Not answered"
  tab.click("Passenger's form")
  expect bags_left(tab) == 48 and tab.value("Your name") == ""
  tab.back()
  expect tab.is_visible("Staff code") and not tab.screen().contains(b)
}

test "handing over leads to her own report, among the others" {
  set_time_limit(120s)
  (tab, _, _) = two_reports()
  finish_report(tab)
  hand_over(tab)
  expect tab.is_visible("Inês · ines@example.com") and listed(tab).size == 3
}

test "the locked desk looks the same with reports as with none" {
  set_time_limit(120s)
  ((full, _, _), bare) = (two_reports(), open_tab("/", "other"))
  go_to_list(full)
  for page in ["", "hers", "picked"] {
    for tab in [full, bare] { tab.visit("/?step=desk&show={page}") }
    expect full.is_visible("Staff code") and full.screen() == bare.screen()
    expect full.count(css("body *")) == bare.count(css("body *"))
  }
}

// Adds so many reports like B to the register, and returns all the references.
fn add_copies(tab: BrowserTab, b: Str, count: Int) -> List<Text> {
  var all = json.decode_saved<Register>(tab.stored(:local, register_key) else "")
  model = copy all.cases[b].report
  for _ in 0..count {
    all.keep(Report { ..model, reference: all.new_reference(44_800) })
  }

  tab.store(:local, register_key, json.encode(all))
  all.cases.keys()
}

test "with 202 reports, each is listed once, and her typing writes none of them" {
  set_time_limit(120s)
  (tab, a, b) = two_reports()
  references = add_copies(tab, b, 200)
  tab.reload()
  go_to_list(tab)
  var seen = tab.texts(css("#reports .row-link"))
  for page in 2..=9 {
    turn_to_page(tab, page)
    seen += tab.texts(css("#reports .row-link"))
  }

  expect seen == references and Set.of(seen).size == 202
  tab.type("Search by name or reference", "duarte")
  expect listed(tab) == ["{a} Inês Duarte Searching"]

  tab.click("Passenger's form")
  find_report(tab, a)
  tab.click("Flights")
  before = tab.stored(:local, register_key)
  tab.type("Tag number", "KL482913")
  expect tab.stored(:local, register_key) == before
  expect (tab.stored(:local, form_key) else "").size < 1500
}

// Neither the page nor any table scrolls sideways, and no words or controls lie outside the window.
fn expect_fits(tab: BrowserTab, width: Int) {
  expect not tab.overflows_horizontally(css("html"))
  for box in tab.bounding_boxes(css("main :is(button, a, input, td, .badge, .address), dialog")) {
    expect box.x >= 0.0 and box.x + box.width <= F64(width)
  }

  for sheet in ["#reports", "#matches", "#deliveries"] {
    if tab.count(css(sheet)) == 0 { continue }
    expect tab.bounding_box(css("{sheet} table")).width <= tab.bounding_box(css(sheet)).width
  }
}

test "the list and every action on a report fit a phone, even with long words" {
  set_time_limit(120s)
  width = each(340, 390, 700, 1000)
  tab = open_tab("/?step=stays")
  tab.resize(width, 800)
  tab.click("Just looking? Fill in an example")
  tab.type("Address of stay A", "Burgemeesterdevlugtlaanappartementencomplex 1234, Amsterdam")
  reference =
    finish_report(tab, "Wolfeschlegelsteinhausenbergerdorff-Featherstonehaugh", "06 1234 5678")
  next_passenger(tab)
  go_to_list(tab)
  expect_fits(tab, width)
  for label in [
    reference[..],
    "Not hers: CDG 13",
    "Include bags that were ruled out",
    "It's hers: AMS 03",
    "Release",
    "It's hers: AMS 03",
    "Send",
    "Erase report",
    "OK",
    "Delivered",
    "Yes, it's delivered",
    "Erase report",
    "Erase it",
  ] {
    tab.click(label)
    expect_fits(tab, width)
  }
}
