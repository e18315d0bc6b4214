import test_tabs { BrowserTab, css, open_tab }
import ../views/helpers {
  bags_left, captions, file_report, find_report, finish_report, friday_at_two, two_reports,
}
import ./agent { badges, open_case, ranked, refusal }

with test_tabs, Clock = friday_at_two()

test "Not hers sets a bag aside for one report, and can be taken back" {
  set_time_limit(120s)
  (form, a, b) = two_reports()
  find_report(form, a)
  desk = open_tab("/")
  open_case(desk, a)
  expect bags_left(form) == 8 and ranked(desk)[..2] == ["CDG 12", "AMS 03"]
  desk.click("Not hers: AMS 03")
  expect bags_left(form) == 7 and ranked(desk).size == 7
  expect ranked(desk)[..2] == ["CDG 12", "CDG 13"]
  expect captions(form)[2] == "Large navy hard case: an agent has checked, and it isn't yours"

  open_case(desk, b)
  expect ranked(desk)[0] == "AMS 03" and desk.has_text(css("#matches"), "of 11")

  open_case(desk, a)
  desk.click("Include bags that were ruled out")
  expect ranked(desk)[7] == "AMS 03" and badges(desk, 8)[..2] == ["Ruled out", "Not hers"]
  desk.click("Take back: AMS 03")
  expect bags_left(form) == 8 and badges(desk, 2)[0] == "Same route"
}

test "the sign goes by the bags that haven't been set aside" {
  set_time_limit(120s)
  tab = open_tab("/?step=bag")
  tab.click("Guitar case")
  finish_report(tab)
  expect bags_left(tab) == 2 and not tab.has_text(css(".signpost"), "What did you pack?")
  desk = open_tab("/")
  open_case(desk, tab.texts(css(".reference"))[0])
  desk.click("Not hers: LIS 29")
  expect bags_left(tab) == 1 and tab.has_text(css(".signpost"), "What did you pack?")
}

test "Not hers is refused for a bag with her exact tag" {
  set_time_limit(120s)
  tab = open_tab("/")
  tab.type("Tag number", "KL 482913")
  open_case(tab, file_report(tab, "C", "06 8765 4321"))
  tab.click("Not hers: CDG 17")
  expect refusal(tab) == "That bag has her exact tag, so it can't be marked “Not hers”."
  expect badges(tab, 1) == ["Exact tag"]
}
