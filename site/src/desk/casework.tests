import test_tabs { css, open_tab, wait }
import ../views/helpers {
  bags_left, captions, find_report, finish_report, friday_at_two, next_passenger, reference_on,
  register_key, step_labels, two_reports,
}
import ./agent_helpers { badges, click_among_ruled_out, listed, open_case, ranked, refusal }

with test_tabs, Clock = friday_at_two()

test "Not hers sets a bag aside for one report, and can be taken back" {
  set_time_limit(120s)
  (form, a, b) = two_reports()
  find_report(form, a)
  desk = open_tab("/")
  open_case(desk, a)
  expect bags_left(form) == 8 and ranked(desk)[..2] == ["CDG 12", "AMS 03"]
  desk.click("Not hers: AMS 03")
  expect bags_left(form) == 7 and ranked(desk).size == 7
  expect ranked(desk)[..2] == ["CDG 12", "CDG 13"]
  expect captions(form)[2] == "Large navy hard case: an agent has checked, and it isn't yours"

  open_case(desk, b)
  expect ranked(desk)[0] == "AMS 03" and desk.has_text(css("#matches"), "of 11")

  open_case(desk, a)
  desk.click("Include bags that were ruled out")
  expect ranked(desk)[7] == "AMS 03" and badges(desk, 8)[..2] == ["Ruled out", "Not hers"]
  desk.click("Take back: AMS 03")
  expect bags_left(form) == 8 and badges(desk, 2)[0] == "Same route"
}

test "the sign goes by the bags that haven't been set aside" {
  set_time_limit(120s)
  tab = open_tab("/?step=bag")
  tab.click("Guitar case")
  finish_report(tab)
  expect bags_left(tab) == 2 and not tab.has_text(css(".signpost"), "What did you pack?")
  desk = open_tab("/")
  open_case(desk, reference_on(tab))
  desk.click("Not hers: LIS 29")
  expect bags_left(tab) == 1 and tab.has_text(css(".signpost"), "What did you pack?")
}

test "Not hers is refused for a bag with her exact tag" {
  set_time_limit(120s)
  tab = open_tab("/")
  tab.type("Tag number", "KL 482913")
  c = finish_report(tab, "C", "06 8765 4321")
  next_passenger(tab)
  open_case(tab, c)
  tab.click("Not hers: CDG 17")
  expect refusal(tab) == "That bag has her exact tag, so it can't be marked “Not hers”."
  expect badges(tab, 1) == ["Exact tag"]
}

test "a bag that's given to one report is set aside for all others, until it's released" {
  set_time_limit(120s)
  (form, a, b) = two_reports()
  desk = open_tab("/")
  open_case(desk, a)
  desk.click("It's hers: CDG 12")
  expect ranked(desk) == ["CDG 12"] and not desk.is_visible("It's hers")
  expect listed(desk) == ["{b} B Searching", "{a} Inês Duarte Found"]
  expect bags_left(form) == 47
  expect captions(form)[11] == "Large navy hard case: set aside for another passenger"
  open_case(desk, b)
  expect ranked(desk).size == 10 and not ranked(desk).has("CDG 12")

  open_case(desk, a)
  desk.click("Release")
  expect ranked(desk).size == 8 and bags_left(form) == 48
  open_case(desk, b)
  desk.click("It's hers: CDG 12")
  expect listed(desk) == ["{a} Inês Duarte Searching", "{b} B Found"]
}

test "a tab that hasn't heard of a decision can't give the bag again, or give her a second" {
  set_time_limit(120s)
  (desk, a, b) = two_reports()
  open_case(desk, a)
  desk.click("It's hers: CDG 12")
  given = desk.stored(:local, register_key)
  desk.click("Release")
  (reference, bag, reason) = each(
    (b, "CDG 12", "That bag has been given to another report."),
    (a, "CDG 14", "This report already has its bag."),
  )

  open_case(desk, reference)
  desk.store(:local, register_key, given, is_heard: false)
  desk.click("It's hers: {bag}")
  expect refusal(desk) == reason and desk.stored(:local, register_key) == given
}

test "a decision that can't be saved is refused, so another tab can't contradict it" {
  set_time_limit(120s)
  (one, a, b) = two_reports()
  other = open_tab("/")
  open_case(one, a)
  open_case(other, b)
  one.set_storage_full(true)
  one.click("It's hers: CDG 12")
  expect refusal(one).contains("couldn't save") and ranked(one).size == 8
  one.set_storage_full(false)
  other.click("It's hers: CDG 12")
  one.click("It's hers: CDG 14")
  expect ranked(one) == ["CDG 14"] and ranked(other) == ["CDG 12"]
}

test "giving away a bag with another report's tag asks first, and only the desk says who has it" {
  set_time_limit(120s)
  (form, a, _) = two_reports()
  form.type("Tag number", "KL 482913")
  c = finish_report(form)
  if each(false, true) { next_passenger(form) }
  desk = open_tab("/")
  open_case(desk, a)
  click_among_ruled_out(desk, "It's hers: CDG 17")
  expect desk.has_text(css("dialog"), "Its exact tag is on report {c}.")
  desk.click("Cancel")
  expect listed(desk)[0] == "{a} Inês Duarte Searching"
  open_case(desk, a)
  click_among_ruled_out(desk, "It's hers: CDG 17")
  desk.click("Give it anyway")
  expect desk.texts(css("#progress .where")) == ["CDG 17 · from Paris"]

  open_case(desk, c)
  expect ranked(desk)[0] == "CDG 17" and badges(desk, 1) == ["Exact tag", "Given to {a}"]
  desk.click("It's hers: CDG 17")
  expect refusal(desk) == "That bag has been given to another report."
  if not form.is_visible(c) { find_report(form, c) }
  expect form.count(css(".belt .candidate.hers")) == 1
  for label in step_labels {
    form.click(label)
    expect not form.screen().contains(a)
  }

  expect not captions(form).join("").contains(a)
}

test "a question that names a report goes when the desk locks" {
  set_time_limit(120s)
  (desk, a, _) = two_reports()
  desk.type("Tag number", "KL 482913")
  c = finish_report(desk, "C", "06 8765 4321")
  next_passenger(desk)
  open_case(desk, a)
  click_among_ruled_out(desk, "It's hers: CDG 17")
  expect desk.screen().contains(c)
  wait(10m + 1s)
  expect desk.is_visible("Staff code") and not desk.screen().contains("AMS-")
  expect listed(desk)[0] == "{a} Inês Duarte Searching"
}

test "what one tab was asking about is refused if another tab decides first" {
  set_time_limit(120s)
  (one, a, b) = two_reports()
  one.type("Tag number", "KL 482913")
  c = finish_report(one, "C", "06 8765 4321")
  next_passenger(one)
  (two, three) = (open_tab("/"), open_tab("/"))
  open_case(one, a)
  click_among_ruled_out(one, "It's hers: CDG 17")
  open_case(two, c)
  two.click("Erase report")
  open_case(three, c)
  three.click("It's hers: CDG 17")
  one.click("Give it anyway")
  two.click("Erase it")
  expect refusal(one) == "That bag has been given to another report."
  expect refusal(two) == "Only a report that's Searching or Delivered can be erased."
  expect listed(one) == ["{a} Inês Duarte Searching", "{b} B Searching", "{c} C Found"]
}
