// What a passenger does and sees, for any page test to use. There are no tests here.
import clock { FakeClock }
import json
import test_tabs { BrowserTab, css, open_tab }
import ../rules/record { Report }

// These are typed out, and not imported, so that the tests fail if the page saves under other keys.
pub const form_key = "missing-bag-report"
pub const register_key = "missing-bag-register"

pub const step_labels = ["Flights", "Bag", "Contents", "Delivery", "Finish"]
pub const cover_title = "This report is covered"

// A clock that starts on Fri 8 Jan 2027 at 14:00, Dutch time.
pub fn friday_at_two() -> FakeClock { FakeClock { ms: 1_799_413_200_000 } }

// Begun on 8 Jan, the example has Hotel Tulp to the 10th, Utrecht to the 12th and Texel to the
// 15th.
pub fn open_example(address: Str = "/", browser: Str = "tab") -> BrowserTab {
  tab = open_tab(address, browser)
  tab.click("Just looking? Fill in an example")
  tab
}

pub fn finished_example() -> BrowserTab {
  tab = open_example()
  for label in ["Finish", "Finish report"] { tab.click(label) }
  tab
}

// Reads the number of candidates, and checks that just so many bags are lit on the belts.
pub fn bags_left(tab: BrowserTab) -> Int {
  lit = tab.count(css(".belt .candidate"))
  expect tab.texts(css(".tally strong")) == ["{lit}"]
  lit
}

// What each bag on the belts says of itself, in order. `screen` leaves these out.
pub fn captions(tab: BrowserTab) -> List<Text> {
  bag_attributes(tab, "data-tip").map(caption => caption else panic("no caption"))
}

pub fn bag_attributes(tab: BrowserTab, name: Str) -> List<Text?> {
  var found = List<Text?>()
  for belt in 1..=tab.count(css(".belt")) {
    bags = ".belt:nth-child({belt}) li"
    for bag in 1..=tab.count(css(bags)) {
      found.push(tab.attribute(css("{bags}:nth-child({bag})"), name))
    }
  }

  found
}

// Types something into a field of chips, and presses Enter.
pub fn add_chip(tab: BrowserTab, field: Str, text: Str) {
  tab.type(field, text)
  tab.press("enter")
}

pub fn enter_date(tab: BrowserTab, field: Str, date: Str) {
  tab.type(field, date)
  tab.press("enter")
}

// Her only flight, which she confirms.
pub fn enter_direct_flight(tab: BrowserTab, number: Str) {
  add_chip(tab, "Your flights", number)
  tab.click("Yes")
}

// Tests begin at ten in the morning on Monday 1 March, Dutch time. She has two nights in Amsterdam
// and three on Texel, and is home in Lisbon from Saturday.
pub fn enter_holiday(tab: BrowserTab) {
  tab.type("Address of stay A", "Hotel Tulp")
  tab.type("Region of stay A", "Amsterdam area")
  tab.click("One night more at stay A")
  tab.click("Add a stay")
  tab.type("Address of stay B", "Duinweg 4")
  tab.type("Region of stay B", "Wadden Islands")
  tab.click("One night more at stay B")
  tab.click("One night more at stay B")
  tab.type("Address of home", "Rua Nova 9")
  tab.type("Region of home", "Rest of Europe")
}

pub fn uncover(tab: BrowserTab, entry: Str = "2580") {
  tab.type("Phone, email or staff code", entry)
  tab.click("Uncover")
}

// Opens a report that was left for long enough to be covered.
pub fn come_back_to(address: Str) -> BrowserTab {
  tab = open_tab(address)
  uncover(tab)
  tab
}

// Returns the report's reference.
pub fn finish_report(
  tab: BrowserTab,
  name: Str = "Inês",
  phone_or_email: Str = "ines@example.com",
) -> ignorable Text {
  tab.click("Finish")
  tab.type("Your name", name)
  tab.type("Phone or email", phone_or_email)
  tab.click("Finish report")
  reference_on(tab)
}

pub fn next_passenger(tab: BrowserTab) {
  for label in ["Next passenger", "Empty the form"] { tab.click(label) }
}

pub fn reference_on(tab: BrowserTab) -> Text { tab.texts(css(".reference"))[0] }

// A page on which two reports were put away, with their references. A is the example, and B is a
// navy hard case.
pub fn two_reports() -> (BrowserTab, Text, Text) {
  tab = finished_example()
  a = reference_on(tab)
  next_passenger(tab)
  for label in ["Bag", "Hard case", "Navy"] { tab.click(label) }
  b = finish_report(tab, "B", "06 1234 5678")
  next_passenger(tab)
  (tab, a, b)
}

pub fn find_report(tab: BrowserTab, reference: Str, entry: Str = "2580") {
  if not tab.is_visible("Find it") { tab.click("Find my report") }
  tab.type("Reference", reference)
  tab.type("Phone, email or staff code", entry)
  tab.click("Find it")
}

// A found bag's landing day, and any address and evening. The desk shows them as her form does.
pub fn facts(tab: BrowserTab) -> List<Text> {
  tab.texts(css(".facts dd:not(:has(.address)), .facts .address"))
}

// The report on the form, without the time of its last press.
pub fn saved_form(tab: BrowserTab) -> Report {
  saved = json.decode_saved<Report>(tab.stored(:local, form_key) else "")
  Report { ..saved, last_used: none }
}
