import test_tabs { BrowserTab, css, open_tab, wait }
import ../airport_clock { DeviceClock, RealClock }
import ../views/helpers {
  add_chip, bags_left, come_back_to, cover_title, enter_direct_flight, enter_holiday, finish_report,
  finished_example, friday_at_two, next_passenger,
}
import ./agent_helpers { badges, hand_over, turn_to_page, unlock }

with test_tabs

fn is_open(tab: BrowserTab) -> Bool { tab.count(css("#matches")) == 1 }

test "the desk needs the code, and lists a report only once it's finished" {
  set_time_limit(120s)
  tab = open_tab("/")
  tab.type("Tag number", "KL482913")
  tab.click("Agent's desk")
  unlock(tab)
  expect tab.is_visible("No report has been finished yet.")
  tab.click("Passenger's form")
  finish_report(tab)
  tab.click("Hand over to an agent")
  unlock(tab, code: "1234")
  expect tab.is_visible("That isn't the code.") and not is_open(tab)
  unlock(tab)
  expect is_open(tab)
}

test "the lock doesn't tell the passenger its code" {
  tab = open_tab("/")
  finish_report(tab)
  tab.click("Hand over to an agent")
  expect tab.is_visible("Staff code") and not tab.screen().contains("2580")
}

test "the desk locks again when it's left, reloaded or forgotten" {
  set_time_limit(120s)
  tab = open_tab("/")
  finish_report(tab)
  hand_over(tab)
  expect is_open(tab)
  match each("leave", "reload", "forget", "lock") {
    "leave" => {
      tab.click("Passenger's form")
      tab.back()
    }
    "reload" => tab.reload()
    "forget" => wait(10m)
    else => tab.click("Lock")
  }

  expect tab.is_visible("Staff code") and not is_open(tab)
}

// A provider that a test gives the page runs in the test, so there RealClock reads the fake.
test "the desk is locked when the device wakes two hours later"
    with Clock = friday_at_two(), DeviceClock = RealClock {} {
  set_time_limit(120s)
  tab = finished_example()
  hand_over(tab)
  matches = tab.texts(css(".where"))
  Clock.jump_after(0s, 2h)
  wait(1s)
  expect not is_open(tab)
  unlock(tab)
  expect tab.texts(css(".where")) == matches and matches.size == 8
  tab.click("Passenger's form")
  expect tab.is_visible(cover_title)
}

test "asleep or awake, the desk is open for just the ten minutes after it's unlocked"
    with Clock = friday_at_two(), DeviceClock = RealClock {} {
  set_time_limit(120s)
  tab = finished_example()
  (awake, asleep) = each((9, 0), (0, 9), (4, 5), (10, 0), (0, 10), (5, 5), (1, 1440), (0, -60))
  hand_over(tab)
  wait(1m * awake)
  tab.press("shift")  // This buys no more time.
  Clock.jump_after(0s, 1m * asleep)
  wait(1s)
  expect is_open(tab) == (0 <= awake + asleep < 10)
}

test "a desk that was left open is locked for the next passenger's report" {
  set_time_limit(120s)
  (desk, form) = (open_tab("/"), open_tab("/"))
  finish_report(desk)
  hand_over(desk)
  expect is_open(desk)
  next_passenger(form)
  finish_report(form)
  expect desk.is_visible("Staff code") and not is_open(desk)
}

test "what she packed decides between bags that look alike" {
  set_time_limit(120s)
  tab = open_tab("/?step=bag")
  tab.click("Golf bag")
  tab.click("Contents")
  add_chip(tab, "Things you packed", "my clubs")
  add_chip(tab, "Things you packed", "Cuban cigar")
  tab.click("Delivery")
  enter_holiday(tab)
  finish_report(tab)
  hand_over(tab)
  expect tab.texts(css(".bag-cell strong"))
    == ["Large red golf bag", "Large green golf bag", "Large white golf bag"]
  expect tab.texts(css(".points")) == ["18", "12", "12"]
  expect badges(tab, 1)
    == ["Contents fit", "Same shape", "Similar item: my clubs", "Similar item: Cuban cigar"]

  // The red one is two days away in New York, and by then she has left her hotel.
  expect tab.texts(css(".soonest .address")) == ["Duinweg 4", "Hotel Tulp", "Hotel Tulp"]
  expect tab.texts(css(".soonest small"))[0] == "Lands Wed 3 Mar, delivered Fri 5 Mar"
}

test "an exact tag is first even though she describes another bag" {
  set_time_limit(120s)
  tab = open_tab("/")
  tab.type("Tag number", "KL482913")
  tab.click("Bag")
  for label in ["Golf bag", "Green", "Two wheels", "Checks"] { tab.click(label) }
  finish_report(tab)
  hand_over(tab)
  expect tab.texts(css(".bag-cell strong")) == ["Medium yellow hard case", "Large green golf bag"]
  expect tab.texts(css(".points")) == ["8", "22"]
  expect badges(tab, 1)[..2] == ["Exact tag", "Other shape"]
  tab.click("Include bags that were ruled out")
  expect tab.count(css(".rank")) == 10 and badges(tab, 3)[0] == "Ruled out"

  // Hiding them again from a later page comes back to the candidates.
  turn_to_page(tab, 3)
  expect tab.texts(css(".rank"))[0] == "21"
  tab.click("Include bags that were ruled out")
  expect tab.texts(css(".rank")) == ["1", "2"]
}

test "her tag is exact with another first digit, and only close with another airline's digits" {
  set_time_limit(120s)
  (desk, form) = (open_tab("/?step=bag"), open_tab("/"))
  form.type("Tag number", "4074482913")
  desk.click("Black")
  finish_report(desk)
  hand_over(desk)
  expect desk.texts(css(".where"))[0] == "CDG 17 · in Paris"
  expect badges(desk, 1) == ["Exact tag", "Other color"]

  form.type("Tag number", "4057482913")
  expect form.count(css(`[aria-label="Medium yellow hard case: different color"]`)) == 1
  expect bags_left(form) == 12
  desk.click("Include bags that were ruled out")
  turn_to_page(desk, 2)
  expect desk.texts(css(".where"))[2] == "CDG 17 · in Paris"
  expect badges(desk, 3) == ["Ruled out", "Close tag number", "Other color"]
}

test "the desk lists every bag that's lit on her belts, over as many pages as it takes" {
  set_time_limit(120s)
  tab = open_tab("/")
  enter_direct_flight(tab, "KL 1406")
  expect bags_left(tab) == 12
  finish_report(tab)
  hand_over(tab)
  var listed = tab.texts(css(".where"))
  turn_to_page(tab, 2)
  listed += tab.texts(css(".where"))
  expect listed.map(place => "{place[..6]}") == [
    "AMS 01", "AMS 02", "AMS 03", "AMS 04", "AMS 05", "CDG 12", "CDG 13", "CDG 14", "CDG 15",
    "CDG 16", "CDG 17", "CDG 18",
  ]
}

test "a wrong guess is shown to the agent as a guess, and hides no bag" {
  set_time_limit(120s)
  tab = open_tab("/?step=bag")
  for label in ["Golf bag", "Red", "Not sure of the color"] { tab.click(label) }
  finish_report(tab)
  hand_over(tab)
  expect tab.texts(css(".points")) == ["10", "6", "6"]
  expect badges(tab, 1) == ["Same shape", "Same color (a guess)"]
  expect badges(tab, 3) == ["Same shape", "Other color (a guess)"]
}

test "an exact tag stays on top with points below zero, whichever heading is pressed" {
  set_time_limit(120s)
  tab = open_tab("/")
  tab.type("Tag number", "KL482913")
  tab.click("Not sure of the tag number")
  tab.click("Bag")
  for label in ["Golf bag", "Green", "Two wheels", "Checks"] { tab.click(label) }
  finish_report(tab)
  hand_over(tab)
  if each(false, true) { tab.click("Include bags that were ruled out") }
  for heading in ["Rank", "Rank", "Bag", "Points", "Points"] {
    tab.click(css("#matches th", text: heading))
    expect tab.texts(css(".where"))[0] == "CDG 17 · in Paris"
  }

  expect tab.texts(css(".points"))[0] == "-12"
  expect badges(tab, 1)
    == ["Exact tag", "Other shape", "Other color", "Other wheels", "Other pattern"]
}

test "there's an address for each day on which the bag could land" {
  tab = open_tab("/?step=stays")
  enter_holiday(tab)
  finish_report(tab)
  hand_over(tab)
  (lands, evenings) = (tab.texts(css(".lands")), tab.texts(css(".evening")))
  expect lands.size == 22 and lands[0] == "Mon 1 Mar" and lands[21] == "Mon 22 Mar"
  expect evenings[..5] == ["Mon 1 Mar", "Tue 2 Mar", "Fri 5 Mar", "Sun 7 Mar", "Mon 8 Mar"]
  addresses = tab.texts(css("#deliveries .address"))
  expect addresses[..3] == ["Hotel Tulp", "Hotel Tulp", "Duinweg 4"]
  expect addresses[3..] == List.filled(19, "Rua Nova 9")
}

test "on her last evening at the hotel, a bag in Amsterdam has missed the van to it" {
  set_time_limit(120s)
  tab = open_tab("/")
  tab.type("Tag number", "KL730265")
  tab.click("Delivery")
  enter_holiday(tab)
  tab.close()
  wait(34h)
  later = come_back_to("/")
  finish_report(later)
  hand_over(later)
  expect later.texts(css(".where"))[0] == "AMS 02 · in Amsterdam"
  expect later.texts(css(".soonest .address"))[0] == "Duinweg 4"
  expect not later.texts(css(".address")).has("Hotel Tulp")
}

test "an open desk stops offering a hotel when she cuts her stay short in another tab" {
  set_time_limit(120s)
  (desk, form) = (open_tab("/"), open_tab("/?step=stays"))
  desk.type("Tag number", "KL482913")  // It's in Paris, so it would land tomorrow.
  enter_holiday(form)
  finish_report(desk)
  hand_over(desk)
  expect desk.texts(css(".soonest .address"))[0] == "Hotel Tulp"
  form.click("One night fewer at stay A")
  expect desk.texts(css(".soonest .address"))[0] == "Duinweg 4"
  expect desk.texts(css("#deliveries .address"))[..4]
    == ["Hotel Tulp", "Duinweg 4", "Duinweg 4", "Rua Nova 9"]
}
