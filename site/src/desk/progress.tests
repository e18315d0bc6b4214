import test_tabs { BrowserTab, css, open_tab, role, wait }
import ../views/helpers {
  bags_left, captions, facts, find_report, finished_example, friday_at_two, next_passenger,
  reference_on, register_key, step_labels, two_reports,
}
import ./agent_helpers { badges, listed, open_case, ranked, refusal, turn_to_page }

with test_tabs, Clock = friday_at_two()

// Gives CDG 12 to A, and closes the page. Returns the references of A and B.
fn give_to_a() -> (Text, Text) {
  (tab, a, b) = two_reports()
  open_case(tab, a)
  tab.click("It's hers: CDG 12")
  tab.close()
  (a, b)
}

// Her copy in one tab, and her report at the desk in another. No tab is open during the wait, which
// saves running its timers.
fn open_both(reference: Str, after: Duration = 0s) -> (BrowserTab, BrowserTab) {
  wait(after)
  form = open_tab("/")
  if form.is_visible("Next passenger") { next_passenger(form) }
  find_report(form, reference)
  desk = open_tab("/")
  open_case(desk, reference)
  (form, desk)
}

test "once it's found, she's shown its outside and one delivery, and asked nothing more" {
  set_time_limit(120s)
  (form, desk) = open_both(give_to_a().0)
  expected: List<Text> = ["Sat 9 Jan", "Hotel Tulp, Amsterdam", "Sat 9 Jan"]
  expect facts(desk) == expected and desk.count(css("#deliveries")) == 0
  expect form.texts(css("#your-bag strong")) == ["Large navy hard case"]
  expect bags_left(form) == 1 and captions(form)[11] == "Large navy hard case: this one is yours"
  expect captions(form)[2] == "Large navy hard case: yours has been found"
  for label in step_labels {
    form.click(label)
    expect form.texts(css(".signpost")) == ["We've found your bag See your report"]
    expect form.count(css(".best, .beacon, .spans, .chart")) == 0
    expect not form.screen().contains("diary")
    if label is "Delivery" | "Finish" { expect facts(form) == expected }
  }
}

test "her bag stays lit whatever she answers, and so does one that has her tag" {
  set_time_limit(120s)
  (form, desk) = open_both(give_to_a().0)
  for label in ["Bag", "Pink", "Flights"] { form.click(label) }
  expect bags_left(form) == 1
  form.type("Tag number", "KL482913")
  expect bags_left(form) == 2 and ranked(desk) == ["CDG 17", "CDG 12"]
}

test "a bag that hasn't been sent follows her from stay to stay, even after the search has ended" {
  set_time_limit(120s)
  (a, _) = give_to_a()
  (after, address, evening) = each(
    (28h + 30m, "Oudegracht 12, Utrecht", "Mon 11 Jan"),
    (24h * 5, "Rua Nova 9, Lisbon", "Sat 16 Jan"),
    (24h * 24, "Rua Nova 9, Lisbon", "Thu 4 Feb"),
  )

  (form, desk) = open_both(a, after)
  expect facts(form) == ["Sat 9 Jan", address, evening] and facts(desk) == facts(form)
  expect not (form.screen() + desk.screen()).contains("lost")
}

test "Send is refused before the landing day, even when that day's van is the next" {
  set_time_limit(120s)
  (after, is_sent) = each((0h, false), (9h + 30m, false), (10h, true))
  (_, desk) = open_both(give_to_a().0, after)
  desk.click("Send")
  if not is_sent {
    expect refusal(desk) == "The bag can't be sent before the day that it lands in Amsterdam."
  }

  expect desk.texts(css(".state")) == [if is_sent { "Sent" } else { "Found" }]
  expect desk.is_visible("Release") != is_sent
}

// Puts the example away, and opens it at the desk so long after Friday at 14:00.
fn example_at_desk(after: Duration) -> BrowserTab {
  form = finished_example()
  reference = reference_on(form)
  next_passenger(form)
  form.close()
  wait(after)
  desk = open_tab("/")
  open_case(desk, reference)
  desk
}

test "a bag in Amsterdam lands on the next van's day, which for Send begins at midnight" {
  set_time_limit(120s)
  (after, rows, day, is_sent) = each(
    (3h + 59m, 22, "Fri 8 Jan", true),
    (4h, 21, "Sat 9 Jan", false),
    (12h, 21, "Sat 9 Jan", true),
  )

  desk = example_at_desk(after)
  expect desk.count(css("#deliveries tbody tr")) == rows
  desk.click("It's hers: AMS 03")
  expect facts(desk) == [day, "Hotel Tulp, Amsterdam", day]
  desk.click("Send")
  if not is_sent {
    expect refusal(desk).starts_with("The bag can't be sent before")
  }

  expect desk.texts(css(".state")) == [if is_sent { "Sent" } else { "Found" }]
}

test "a bag that's released and given again gets a new landing day" {
  set_time_limit(120s)
  (_, desk) = open_both(give_to_a().0, 96h)
  expect facts(desk)[0] == "Sat 9 Jan"
  for label in ["Release", "It's hers: CDG 12"] { desk.click(label) }
  expect facts(desk) == ["Wed 13 Jan", "Rua Nova 9, Lisbon", "Sat 16 Jan"]
}

test "the last day of the search has the one delivery that's left" {
  set_time_limit(120s)
  desk = example_at_desk(24h * 21)
  expect desk.texts(css("#deliveries :is(.lands, .address, .evening)"))
    == ["Fri 29 Jan", "Rua Nova 9, Lisbon", "Mon 1 Feb"]
}

test "the day after, the desk says that the search is over, but can still give and send a bag" {
  set_time_limit(120s)
  desk = example_at_desk(24h * 22)
  expect desk.is_visible("The 21 days of searching are over, so the bag now counts as lost.")
  expect desk.count(css("#deliveries table")) == 0
  expect listed(desk).map(row => row.ends_with("Searching")) == [true]
  for label in [css(".row-link"), "It's hers: AMS 03", "Send"] { desk.click(label) }
  expect desk.texts(css(".state")) == ["Sent"]
  expect facts(desk) == ["Sat 30 Jan", "Rua Nova 9, Lisbon", "Tue 2 Feb"]
}

test "with no address that can be reached, the bag is kept at the airport and can't be sent" {
  set_time_limit(120s)
  (form, desk) = open_both(give_to_a().0, 24h * 5)
  form.click("Delivery")
  form.type("Address of home", "")
  expect facts(form) == ["Sat 9 Jan", "Kept at the airport", "To arrange"]
  expect facts(desk) == facts(form)
  desk.click("Send")
  expect refusal(desk).starts_with("None of her addresses can be reached in time")
}

// Sends CDG 12 to A so long after Friday at 14:00, and closes the page.
fn send_to_a(after: Duration) -> (Text, Text) {
  (a, b) = give_to_a()
  wait(after)
  desk = open_tab("/")
  open_case(desk, a)
  desk.click("Send")
  desk.close()
  (a, b)
}

fn expect_no_promise(form: BrowserTab) {
  for label in ["Delivery", "Finish"] {
    form.click(label)
    expect form.texts(css("#your-bag h2")) == ["An agent will be in touch"]
    expect facts(form) == ["Sat 9 Jan"] and form.count(css(".destination, .forecast")) == 0
  }
}

test "a bag that's sent keeps its address and evening, until five the next morning" {
  set_time_limit(120s)
  (a, _) = send_to_a(24h)
  (after, state) = each((4h + 30m, "Sent"), (14h + 30m, "Sent"), (15h + 30m, "Call courier"))
  (form, desk) = open_both(a, after)
  expect desk.texts(css(".state")) == [state]
  if state == "Sent" {
    expect facts(form) == ["Sat 9 Jan", "Hotel Tulp, Amsterdam", "Sat 9 Jan"]
    expect facts(desk) == facts(form) and not desk.is_visible("Send again")
  } else {
    expect_no_promise(form)
    expect desk.texts(css(".trouble p")) == [
      "It was sent to Hotel Tulp, Amsterdam (Amsterdam area) for the evening of Sat 9 Jan.",
      "That evening has passed, and it hasn't been marked delivered.",
    ]

    desk.click("Send again")
    expect facts(form) == ["Sat 9 Jan", "Oudegracht 12, Utrecht", "Mon 11 Jan"]
  }
}

test "removing the stay that her bag is going to calls the courier, until Undo or it's sent again" {
  set_time_limit(120s)
  (a, b) = send_to_a(48h)
  (form, desk) = open_both(a)
  expect facts(form) == ["Sat 9 Jan", "Oudegracht 12, Utrecht", "Mon 11 Jan"]
  for label in ["Delivery", "Remove stay B"] { form.click(label) }
  expect_no_promise(form)
  expect desk.texts(css(".trouble p")) == [
    "It was sent to Oudegracht 12, Utrecht (Rest of the Netherlands) for the evening of Mon 11 Jan.",
    "Her stays now give no address for that night.",
  ]

  expect listed(desk) == ["{a} Inês Duarte Call courier", "{b} B Searching"]
  form.click("Undo")
  expect listed(desk) == ["{b} B Searching", "{a} Inês Duarte Sent"]

  for label in ["Delivery", "Remove stay B"] { form.click(label) }
  open_case(desk, a)
  desk.click("Send again")
  expect desk.texts(css(".state")) == ["Sent"]
  expect facts(form) == ["Sat 9 Jan", "Duinweg 4, Texel", "Tue 12 Jan"]
    and facts(desk) == facts(form)
}

test "a new address for that night calls the courier, and Send again goes there" {
  set_time_limit(120s)
  (form, desk) = (finished_example(), open_tab("/"))
  open_case(desk, reference_on(form))
  for label in ["It's hers: AMS 03", "Send"] { desk.click(label) }
  form.click("Delivery")
  form.type("Address of stay A", "Hotel V")
  expect form.texts(css("#your-bag h2")) == ["An agent will be in touch"]
  expect desk.texts(css(".state")) == ["Call courier"]
  expect desk.is_visible("Her stays now put her at Hotel V (Amsterdam area) that night.")
  desk.click("Send again")
  expect desk.texts(css(".state")) == ["Sent"] and facts(desk)[1..] == ["Hotel V", "Fri 8 Jan"]
}

fn mark_delivered(desk: BrowserTab) {
  for label in [role(:button, "Delivered"), "Yes, it's delivered"] { desk.click(label) }
}

test "a delivered report can be read but not changed, and its bag stays gone when it's erased" {
  set_time_limit(120s)
  (a, b) = send_to_a(24h)
  (form, desk) = open_both(a, 15h + 30m)
  for label in ["Delivered", "Cancel"] { desk.click(label) }
  expect desk.texts(css(".state")) == ["Call courier"]
  mark_delivered(desk)
  expect form.texts(css("#your-bag h2")) == ["Your bag has been delivered"]
  expect form.screen().contains("sardines") and not form.is_visible("Change contact details")
  for label in ["Flights", "Bag", "Contents", "Delivery"] {
    form.click(label)
    expect form.count(css("#step :is(input, select, button):enabled:not(.onward)")) == 0
  }

  expect form.is_disabled("Remove stay B") and form.value("Address of home") == "Rua Nova 9, Lisbon"
  expect listed(desk) == ["{b} B Searching", "{a} Inês Duarte Delivered"]

  // It's still on the form as it's erased.
  open_case(desk, a)
  for label in ["Erase report", "Cancel", "Erase report", "Erase it"] { desk.click(label) }
  expect desk.texts(css("#reports tbody tr")) == ["{b} B Searching"] and bags_left(form) == 47
  for key in desk.stored_keys(:local) {
    expect not ["Duarte", "Tulp"].any(word => (desk.stored(:local, key) else "").contains(word))
  }

  find_report(form, a)
  expect form.is_visible("No report has that reference with those details.")
  open_case(desk, b)
  desk.click("Include bags that were ruled out")
  turn_to_page(desk, 2)
  expect badges(desk, 1)[..2] == ["Ruled out", "Delivered to its owner"]
  desk.click("It's hers: CDG 12")
  expect refusal(desk) == "That bag has been given to another report."
}

test "a tab that hasn't heard of the delivery can't change her stays either" {
  set_time_limit(120s)
  (form, desk) = open_both(send_to_a(24h).0)
  sent = desk.stored(:local, register_key)
  mark_delivered(desk)
  delivered = desk.stored(:local, register_key)
  desk.close()
  form.store(:local, register_key, sent)
  form.click("Delivery")
  form.store(:local, register_key, delivered, is_heard: false)
  form.click("Remove stay B")
  expect form.has_text(css(".toasts"), "can't be changed") and not form.is_visible("Undo")
  expect form.value("Address of stay B") == "Oudegracht 12, Utrecht"
}

test "a report is erased while it's Searching, but not while its bag is on the way" {
  set_time_limit(120s)
  (a, b) = if each(false, true) { send_to_a(24h) } else { give_to_a() }
  (form, desk) = open_both(a)
  desk.click("Erase report")
  expect refusal(desk) == "Only a report that's Searching or Delivered can be erased."
  open_case(desk, b)
  for label in ["Erase report", "Erase it"] { desk.click(label) }
  expect listed(desk).map(row => row.contains(a)) == [true] and form.is_visible(a)
}
