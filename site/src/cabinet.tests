import json
import test_tabs { BrowserTab, css, open_tab }
import ./views/helpers {
  add_chip, bags_left, find_report, finish_report, finished_example, form_key, friday_at_two,
  next_passenger, reference_on, register_key, two_reports,
}

with test_tabs, Clock = friday_at_two()

fn kept(tab: BrowserTab) -> List<Text> {
  stored = json.decode_saved<Register>(tab.stored(:local, register_key) else "\{}")
  stored.cases.map((reference, case) => "{reference} {case.report.contact.name}")
}

test "finished reports are kept out of sight, and an unfinished one is erased" {
  set_time_limit(120s)
  (tab, a, b) = two_reports()
  for way in ["stay", "back", "back", "forward", "reload"] {
    match way {
      "back" => tab.back()
      "forward" => tab.forward()
      "reload" => tab.reload()
      else => {}
    }

    shown = tab.screen() + tab.address()
    expect bags_left(tab) == 48
    expect not [a[..], b[..], "Inês", "Tulp", "sardines", "1234"].any(word => shown.contains(word))
  }

  tab.click("Contents")
  add_chip(tab, "Things you packed", "violin")
  next_passenger(tab)
  expect kept(tab) == ["{a} Inês Duarte", "{b} B"] and tab.stored_keys(:local) == [register_key]
}

test "a report is kept while she's changing its contact details, too" {
  tab = finished_example()
  reference = reference_on(tab)
  tab.click("Change contact details")
  tab.type("Your name", "Ana")
  next_passenger(tab)
  expect kept(tab) == ["{reference} Inês Duarte"]
}

test "half a contact that an earlier version left on the form doesn't replace the one on file" {
  tab = finished_example()
  reference = reference_on(tab)
  next_passenger(tab)
  earlier = `{"contact": {"name": "Ana"}, "reference": ` + "\"{reference}\"}"
  tab.store(:local, form_key, earlier)
  next_passenger(tab)
  expect kept(tab) == ["{reference} Inês Duarte"]
}

test "a finished report that was saved before there was a register is kept from its cover" {
  tab = open_tab("/")
  earlier = `{"contact": {"name": "Ana"}, "reference": "AMS-00042", "is_finished": true}`
  tab.store(:local, form_key, earlier)
  next_passenger(tab)
  expect kept(tab) == ["AMS-00042 Ana"] and bags_left(tab) == 48
}

test "a report stays on the form for as long as it can't be saved among the others" {
  tab = finished_example()
  reference = reference_on(tab)
  tab.set_storage_full(true)
  for _ in 0..2 {
    next_passenger(tab)
    expect tab.has_text(css("dialog"), "couldn't save the report")
    tab.click("OK")
    expect reference_on(tab) == reference
  }

  tab.set_storage_full(false)
  next_passenger(tab)
  expect kept(tab) == ["{reference} Inês Duarte"] and bags_left(tab) == 48
}

test "a tab that has heard nothing of a report doesn't put the example over it" {
  tab = open_tab("/")
  earlier =
    `{"contact": {"name": "Ana"}, "reference": "AMS-00042", "last_used": "2027-01-08T13:00:00Z"}`
  tab.store(:local, form_key, earlier, is_heard: false)
  tab.click("Just looking? Fill in an example")
  next_passenger(tab)
  expect kept(tab) == ["AMS-00042 Ana"]
}

test "a register that can't be read is set aside, and no passenger erases it" {
  tab = open_tab("/")
  tab.store(:local, register_key, "cut short")
  reference = finish_report(tab, "B", "06 1234 5678")
  next_passenger(tab)
  expect kept(tab) == ["{reference} B"]
    and tab.stored(:local, "{register_key}.unread") == "cut short"
}

test "a save that failed doesn't stop an unchanged report from being put away later" {
  set_time_limit(120s)
  (tab, a, b) = two_reports()
  toys = css(".suggestions button", text: "Toys")
  find_report(tab, a)
  tab.set_storage_full(true)
  for label in ["Contents", toys] { tab.click(label) }
  next_passenger(tab)
  for label in ["OK", toys] { tab.click(label) }
  tab.set_storage_full(false)
  next_passenger(tab)
  expect bags_left(tab) == 48 and kept(tab) == ["{a} Inês Duarte", "{b} B"]
}
