import test_tabs { BrowserTab, css, open_tab, wait }
import ../views/helpers {
  bags_left, captions, find_report, friday_at_two, next_passenger, two_reports,
}
import ./agent { open_case, ranked }

with test_tabs, Clock = friday_at_two()

// Gives CDG 12 to A, and closes the page. Returns the references of A and B.
fn give_to_a() -> (Text, Text) {
  (tab, a, b) = two_reports()
  open_case(tab, a)
  tab.click("It's hers: CDG 12")
  tab.close()
  (a, b)
}

// Her copy in one tab, and her report at the desk in another. No tab is open during the wait, which
// saves running its timers.
fn open_both(reference: Str, after: Duration = 0s) -> (BrowserTab, BrowserTab) {
  wait(after)
  form = open_tab("/")
  if form.is_visible("Next passenger") { next_passenger(form) }
  find_report(form, reference)
  desk = open_tab("/")
  open_case(desk, reference)
  (form, desk)
}

// The landing day, and any address and evening.
fn facts(tab: BrowserTab) -> List<Text> {
  tab.texts(css(".facts dd:not(:has(.address)), .facts .address"))
}

test "once it's found, she's shown its outside and one delivery, and asked nothing more" {
  set_time_limit(120s)
  (form, desk) = open_both(give_to_a().0)
  expected: List<Text> = ["Sat 9 Jan", "Hotel Tulp, Amsterdam", "Sat 9 Jan"]
  expect facts(desk) == expected and desk.count(css("#deliveries")) == 0
  expect form.texts(css("#your-bag strong")) == ["Large navy hard case"]
  expect bags_left(form) == 1 and captions(form)[11] == "Large navy hard case: this one is yours"
  expect captions(form)[2] == "Large navy hard case: yours has been found"
  for label in ["Flights", "Bag", "Contents", "Delivery", "Finish"] {
    form.click(label)
    expect form.texts(css(".signpost")) == ["We've found your bag See your report"]
    expect form.count(css(".best, .beacon, .spans, .chart")) == 0
    expect not form.screen().contains("diary")
    if label is "Delivery" | "Finish" { expect facts(form) == expected }
  }
}

test "her bag stays lit whatever she answers, and so does one that has her tag" {
  set_time_limit(120s)
  (form, desk) = open_both(give_to_a().0)
  for label in ["Bag", "Pink", "Flights"] { form.click(label) }
  expect bags_left(form) == 1
  form.type("Tag number", "KL482913")
  expect bags_left(form) == 2 and ranked(desk) == ["CDG 17", "CDG 12"]
}

test "a bag that hasn't been sent follows her from stay to stay, even after the search has ended" {
  set_time_limit(120s)
  (a, _) = give_to_a()
  (after, address, evening) = each(
    (28h + 30m, "Oudegracht 12, Utrecht", "Mon 11 Jan"),
    (24h * 5, "Rua Nova 9, Lisbon", "Sat 16 Jan"),
    (24h * 24, "Rua Nova 9, Lisbon", "Thu 4 Feb"),
  )

  (form, desk) = open_both(a, after)
  expect facts(form) == ["Sat 9 Jan", address, evening] and facts(desk) == facts(form)
  expect not (form.screen() + desk.screen()).contains("lost")
}
