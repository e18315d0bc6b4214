// What becomes of something that's typed, when she goes without entering it or leaving its field.
import json
import test_tabs { BrowserTab, css, open_tab, wait }
import ../airport_clock { DeviceClock, RealClock }
import ../desk/agent_helpers { open_case }
import ../rules/record { Report }
import ../rules/unentered { Words }
import ./helpers {
  bags_left, come_back_to, cover_title, enter_date, facts, finished_example, form_key,
  friday_at_two, next_passenger, open_example, reference_on, saved_form, uncover,
}

with test_tabs, Clock = friday_at_two()

test "a checkout that's left by Back or to the cover keeps her bag from going to Texel" {
  set_time_limit(120s)
  tab = open_example()
  for label in ["Next: Bag", "Next: Contents", "Next: Delivery", "Next: Finish", "Finish report"] {
    tab.click(label)
  }

  reference = reference_on(tab)
  tab.back()
  tab.type("Checkout of stay C", "2027-01-13")
  way = each("back", "cover")
  if way == "back" { tab.back() }
  wait(11m)
  expect tab.is_visible(cover_title) and not tab.screen().contains("Jan")
  tab.close()
  wait(96h - 11m)
  desk = open_tab("/")
  open_case(desk, reference)
  for label in ["It's hers: AMS 03", "Send"] { desk.click(label) }
  expect facts(desk)[1..] == ["Rua Nova 9, Lisbon", "Fri 15 Jan"]
}

test "the cover saves a thing and not a refused date, and comes on time and looks the same" {
  set_time_limit(120s)
  tab = open_example("/?step=contents")
  tab.type("Things you packed", "violin")
  wait(10m + 1s)
  expect tab.is_visible(cover_title) and not tab.screen().contains("violin")
  cover = tab.screen()
  uncover(tab)
  expect tab.texts(css(".chip")) == ["Camera ×", "sardines ×", "green dress ×", "violin ×"]

  tab.click("Delivery")
  tab.type("Checkout of stay A", "2027-01-12")
  wait(10m + 1s)
  expect tab.screen() == cover.replace("step=contents", "step=stays")
  uncover(tab)
  expect ["A", "B", "C"].map(stay => tab.value("Checkout of stay {stay}"))
    == ["2027-01-10", "2027-01-12", "2027-01-15"]
}

// The kinds of thing that can be left in a field of the example.
table Typing          | step: Str {
  thing               | "Contents"
  repeated_thing      | "Contents"
  corrected_thing     | "Contents"
  emptied_thing       | "Contents"
  given_up_correction | "Contents"
  flight              | "Flights"
  unknown_flight      | "Flights"
  flight_in_words     | "Flights"
  repeated_flight     | "Flights"
  checkout            | "Delivery"
  arrival             | "Delivery"
  refused_date        | "Delivery"
  moved_stay          | "Delivery"
}

fn start_typing(tab: BrowserTab, typing: Typing) {
  if typing is :corrected_thing | :emptied_thing | :given_up_correction { tab.click("sardines") }
  match typing {
    :thing => tab.type("Things you packed", " toy violin ")
    :repeated_thing => tab.type("Things you packed", "sardines")
    :corrected_thing => tab.type("Things you packed", "anchovies")
    :emptied_thing => tab.type("Things you packed", "")
    :given_up_correction => for key in ["x", "escape"] { tab.press(key) }
    :flight => tab.type("Your flights", "tp0674")
    :unknown_flight => tab.type("Your flights", "KL 100")
    :flight_in_words => tab.paste("Your flights", "tp 674 · lisbon to amsterdam")
    :repeated_flight => tab.type("Your flights", "kl1406")
    :checkout => tab.type("Checkout of stay A", "2027-01-11")
    :arrival => tab.type("Arrival of stay B", "2027-01-11")
    :refused_date => tab.type("Arrival of stay B", "2027-01-09")
    :moved_stay => {
      tab.type("Arrival of stay A", "2027-01-20")
      tab.type("Checkout of stay A", "2027-01-22")
    }
  }
}

fn expect_same_as_leaving(typing: Typing, way: Str) {
  (left, gone) = (open_example(browser: "one"), open_example(browser: "other"))
  gone.click("Bag")
  for tab in [left, gone] { tab.click(typing.step) }
  if way == "forward" {
    gone.click("Agent's desk")
    gone.back()
  }

  for tab in [left, gone] { start_typing(tab, typing) }
  left.click(css("h1"))
  match way {
    "back" => gone.back()
    "forward" => gone.forward()
    else => {
      Clock.jump_after(0s, 24h)
      wait(1s)
    }
  }

  expect gone.is_visible(cover_title) == (way == "cover")
  expect saved_form(gone) == saved_form(left)
}

test "Back and the cover save whatever's typed just as leaving its field does"
    with DeviceClock = RealClock {} {
  set_time_limit(120s)
  expect_same_as_leaving(Typing.all[each(0..Typing.all.size)], each("back", "cover"))
}

test "so does Forward" {
  set_time_limit(120s)
  expect_same_as_leaving(each(Typing.thing, Typing.flight, Typing.checkout), "forward")
}

test "Back says why a date is refused, and doesn't put off the cover" {
  tab = open_example()
  tab.click("Delivery")
  tab.type("Checkout of stay A", "2027-01-12")
  wait(9m)
  tab.back()
  expect tab.has_text(css(".toasts"), "leave the next stay no night")
  wait(1m + 1s)
  expect tab.is_visible(cover_title)
}

test "the key that wakes the device neither changes nor loses what she typed"
    with DeviceClock = RealClock {} {
  set_time_limit(120s)
  tab = open_example("/?step=contents")
  tab.type("Things you packed", "violin")
  Clock.jump_after(0s, 2h)
  tab.press(each("x", "enter", "backspace", "tab"))
  uncover(tab)
  expect saved_form(tab).answers.contents[3..] == ["violin"]
}

test "a date is judged by the night on which she typed it, however long the device then sleeps"
    with DeviceClock = RealClock {} {
  set_time_limit(120s)
  tab = open_example("/?step=stays")
  types_on_friday = each(true, false)
  if types_on_friday { tab.type("Arrival of stay A", "2027-01-09") }
  Clock.jump_after(0s, 48h)
  wait(1s)
  uncover(tab)
  if types_on_friday {
    expect tab.texts(css(".stay h3"))[0] == "Sat 9 Jan to Sun 10 Jan"
    expect tab.has_text(css(".gap"), "Fri 8 Jan to Sat 9 Jan: no address for 1 night")
  } else {
    enter_date(tab, "Arrival of stay A", "2027-01-09")
    expect tab.has_text(css(".toasts"), "That would move nights that have passed")
    expect tab.texts(css(".stay h3"))[0] == "Fri 8 Jan to Sun 10 Jan"
  }
}

test "a flight counts once the cover has saved it, and she's then asked again where she began" {
  set_time_limit(120s)
  tab = open_example()
  tab.type("Your flights", "xy 12")
  expect bags_left(tab) == 8
  wait(11m)
  uncover(tab)
  expect saved_form(tab).answers.flights == ["AF 1025", "KL 1406", "xy 12"] and bags_left(tab) == 11
  tab.click("Remove: xy 12")
  expect bags_left(tab) == 11 and tab.is_visible("Did you check your bag in at Lisbon?")
  expect tab.texts(css(".origin [aria-pressed=true]")) == []
  tab.click("Yes")
  expect bags_left(tab) == 8
}

test "a thing is saved though Back leads away from the page, and she comes back the next day" {
  tab = open_tab("/?step=contents")
  tab.type("Things you packed", "violin")
  tab.close()
  wait(24h)
  expect come_back_to("/?step=contents").texts(css(".chip")) == ["violin ×"]
}

test "tabs that each have something typed lose none of it, and put none in the next report" {
  set_time_limit(120s)
  (tab, second, third) =
    (open_example("/?step=contents"), open_tab("/?step=stays"), open_tab("/?step=contents"))
  tab.type("Things you packed", "violin")
  second.type("Checkout of stay C", "2027-01-13")
  third.type("Things you packed", "kite")
  wait(11m)
  uncover(second)
  expect saved_form(tab).answers.contents[3..] == ["violin", "kite"]
  expect second.value("Checkout of stay C") == "2027-01-13"

  tab.type("Things you packed", "insulin pump")
  next_passenger(second)
  expect tab.value("Things you packed") == ""
  for label in ["Bag", "Hard case"] { tab.click(label) }
  expect saved_form(tab).answers.contents == []
}

test "what's typed doesn't get into a report that has been delivered since" {
  set_time_limit(120s)
  tab = finished_example()
  open_case(tab, reference_on(tab))
  for label in ["It's hers: AMS 03", "Send", "Delivered", "Yes, it's delivered"] {
    tab.click(label)
  }

  delivered = saved_form(tab)
  typing = Report { ..delivered, unentered: :thing(Words { text: "violin" }) }
  tab.store(:local, form_key, json.encode(typing))
  expect saved_form(tab) == delivered
}
