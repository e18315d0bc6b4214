import test_tabs { css, open_tab, role, wait }
import ../desk/agent_helpers { unlock }
import ./helpers {
  bags_left, cover_title, find_report, finish_report, finished_example, form_key, friday_at_two,
  next_passenger, reference_on, two_reports, uncover,
}

with test_tabs, Clock = friday_at_two()

test "every mismatch is refused in the same words" {
  set_time_limit(120s)
  (tab, a, _) = two_reports()
  find_report(tab, "AMS-1", "ines@example.com")
  refusal = tab.screen()
  expect tab.is_visible("No report has that reference with those details.")
  for (reference, entry) in [
    (a[..], "06 1234 5678"),
    (a[..], ""),
    ("", "2580"),
    ("AMS-1", "2580"),
  ] {
    find_report(tab, reference, entry)
    expect tab.screen() == refusal.replace("AMS-1", reference)
  }

  tab.click("Cancel")
  expect bags_left(tab) == 48
}

test "her details bring all of her report back, and it's covered and kept as before" {
  set_time_limit(120s)
  tab = finished_example()
  (a, her_copy) = (reference_on(tab), tab.screen())
  expect not tab.is_visible(role(:button, "Find my report"))
  next_passenger(tab)
  expect tab.is_visible(role(:button, "Find my report"))
  find_report(tab, a.lower_ascii(), " INES@example.com")
  expect tab.screen() == her_copy

  for label in ["Contents", "Toys"] { tab.click(label) }
  wait(11m)
  expect tab.is_visible(cover_title) and not tab.is_visible(role(:button, "Find my report"))
  next_passenger(tab)
  find_report(tab, a)
  expect tab.texts(css(".answers dd")).last() == "Camera, sardines, green dress, Toys"
}

test "the staff code may have spaces around it anywhere, but inside it only in Find my report" {
  set_time_limit(120s)
  tab = finished_example()
  reference = reference_on(tab)
  wait(11m)
  uncover(tab, "25 80")
  expect tab.is_visible("That doesn't match.")
  uncover(tab, " 2580 ")
  tab.click("Hand over to an agent")
  unlock(tab, "25 80")
  expect tab.is_visible("That isn't the code.")
  unlock(tab, " 2580 ")
  expect tab.is_visible("Ranked matches")
  tab.click("Passenger's form")
  next_passenger(tab)
  find_report(tab, reference, "25 80")
  expect reference_on(tab) == reference
}

test "a hyphen counts, in her phone number and in the reference" {
  set_time_limit(120s)
  tab = open_tab("/")
  reference = finish_report(tab, "Bo", "06-12345678")
  next_passenger(tab)
  for (typed, entry) in [(reference, "0612345678"), (reference.replace("-", " "), "06-12345678")] {
    find_report(tab, typed, entry)
    expect tab.is_visible("No report has that reference with those details.")
  }

  find_report(tab, reference, "06-12345678")
  expect reference_on(tab) == reference
}

test "details that were typed and left don't wait for the next passenger" {
  set_time_limit(120s)
  tab = open_tab("/")
  tab.click("Find my report")
  tab.type("Reference", "AMS-00001")
  wait(9m)
  expect tab.value("Reference") == "AMS-00001"
  wait(2m)
  tab.click("Find my report")
  expect tab.value("Reference") == ""
}

test "a report that's found doesn't take the place of one that another tab has just begun" {
  set_time_limit(120s)
  (tab, a, _) = two_reports()
  tab.click("Find my report")
  begun = `{"contact": {"name": "Ana"}, "last_used": "2027-01-08T13:00:00Z"}`
  tab.store(:local, form_key, begun, is_heard: false)
  find_report(tab, a)
  expect tab.value("Your name") == "Ana" and not tab.is_visible("Find it")
}
