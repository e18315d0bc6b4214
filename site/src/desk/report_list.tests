import test_tabs { css, open_tab }
import ../views/helpers { bags_left, find_report, finish_report, friday_at_two, two_reports }
import ./agent { go_to_list, listed, open_case, ranked, unlock }

with test_tabs, Clock = friday_at_two()

test "the desk lists the reports as they were finished, and finds one by name or reference" {
  set_time_limit(120s)
  (tab, a, b) = two_reports()
  both: List<Text> = ["{a} Inês Duarte Searching", "{b} B Searching"]
  expect listed(tab) == both
  for (search, found) in [("duarte", 0), ("ines", 0), (b[..], 1)] {
    tab.type("Search by name or reference", search)
    expect listed(tab) == [both[found]]
  }

  // A report that's back on the form is listed once, in its old place, as it now stands.
  tab.click("Passenger's form")
  find_report(tab, a)
  tab.click("Change contact details")
  tab.type("Your name", "Inês Costa")
  expect listed(tab) == ["{a} Inês Costa Searching", "{b} B Searching"]
}

test "an agent opens any report without putting it on the form or in the browser's history" {
  set_time_limit(120s)
  (tab, a, b) = two_reports()
  open_case(tab, a)
  expect tab.is_visible("Inês Duarte · ines@example.com") and ranked(tab).size == 8
  expect tab.texts(css("#deliveries .address"))[0] == "Hotel Tulp, Amsterdam"
  expect not tab.address().contains("AMS")
  tab.back()
  tab.click(b)
  expect tab.is_visible("B · 06 1234 5678") and ranked(tab)[0] == "AMS 03"
  expect tab.texts(css("#deliveries .address"))[0] == "Kept at the airport"
  expect tab.texts(css(".answers dd"))[0] == "Not answered"
  tab.click("Passenger's form")
  expect bags_left(tab) == 48 and tab.value("Your name") == ""
  tab.back()
  expect tab.is_visible("Staff code") and not tab.screen().contains(b)
}

test "handing over leads to her own report, among the others" {
  set_time_limit(120s)
  (tab, _, _) = two_reports()
  finish_report(tab)
  tab.click("Hand over to an agent")
  unlock(tab)
  expect tab.is_visible("Inês · ines@example.com") and listed(tab).size == 3
}

test "the locked desk looks the same with reports as with none" {
  set_time_limit(120s)
  ((full, _, _), bare) = (two_reports(), open_tab("/", "other"))
  go_to_list(full)
  for page in ["", "hers", "picked"] {
    for tab in [full, bare] { tab.visit("/?step=desk&show={page}") }
    expect full.is_visible("Staff code") and full.screen() == bare.screen()
    expect full.count(css("body *")) == bare.count(css("body *"))
  }
}
