import test_tabs { BrowserTab, css, open_tab, wait }
import ../desk/agent_helpers { open_case }
import ./helpers {
  come_back_to, enter_holiday, find_report, finish_report, finished_example, next_passenger,
  reference_on, uncover,
}

with test_tabs

test "a report can't be finished without a name and a way to reach her" {
  tab = open_tab("/?step=finish")
  tab.click("Finish report")
  expect tab.count(css(".problem")) == 2
  tab.type("Your name", "Inês")
  tab.type("Phone or email", "ines@")
  tab.click("Finish report")
  expect tab.texts(css(".problem")) == ["Please give a whole phone number or email address."]
  tab.type("Phone or email", "+351 912 345 678")
  tab.click("Finish report")
  expect tab.is_visible("That's it, Inês. Go and get some rest.")
  expect tab.texts(css(".spans .address")) == ["Kept at the airport"]
}

test "her copy repeats her answers, and says where the bag goes" {
  tab = open_tab("/")
  tab.type("Tag number", "kl 123456")
  tab.click("Not sure of the route")
  tab.click("Bag")
  for label in ["Duffel", "Red", "Not sure of the color", "Small", "No wheels", "Dots", "Strap"] {
    tab.click(label)
  }

  tab.click("Delivery")
  enter_holiday(tab)
  finish_report(tab)
  expect tab.texts(css(".answers dd")) == [
    "Not sure", "KL 123456", "Duffel", "Red (a guess)", "Small", "No wheels", "Dots", "Strap",
    "Not answered",
  ]
  expect tab.texts(css(".spans .when")) == [
    "If it lands Mon 1 Mar to Tue 2 Mar",
    "If it lands on Wed 3 Mar",
    "If it lands Thu 4 Mar to Mon 22 Mar",
  ]
  expect tab.texts(css(".spans .address")) == ["Hotel Tulp", "Duinweg 4", "Rua Nova 9"]
}

test "her copy doesn't promise her last night's hotel for a bag that lands after the van" {
  tab = open_tab("/?step=stays")
  enter_holiday(tab)
  finish_report(tab)
  expect tab.is_visible("A bag that lands after 18:00 counts as the next day's.")
}

test "a report that's finished twice keeps its reference" {
  tab = open_tab("/")
  reference = finish_report(tab)
  expect reference.starts_with("AMS-")
  tab.click("Change contact details")
  tab.click("Finish report")
  tab.reload()
  expect reference_on(tab) == reference
}

// The example, with other details typed over hers, and its reference.
fn changing_contact(name: Str, phone: Str) -> (BrowserTab, Text) {
  tab = finished_example()
  reference = reference_on(tab)
  tab.click("Change contact details")
  tab.type("Your name", name)
  tab.type("Phone or email", phone)
  (tab, reference)
}

fn contact_at_desk(reference: Str) -> Text {
  desk = open_tab("/")
  open_case(desk, reference)
  shown = desk.texts(css("hgroup p"))[0]
  desk.close()
  shown
}

test "contact details that Finish report hasn't accepted don't replace hers" {
  set_time_limit(120s)
  (name, phone, presses_finish) =
    each(("Inês Duarte", "06 12", true), ("", "", true), ("Inês Duarte", "06 1234 5678", false))
  (tab, reference) = changing_contact(name, phone)
  if presses_finish { tab.click("Finish report") }
  expect (tab.count(css(".problem")) > 0) == presses_finish
  next_passenger(tab)
  expect contact_at_desk(reference) == "Inês Duarte · ines@example.com"
  find_report(tab, reference, "ines@example.com")
  expect tab.value("Your name") == "Inês Duarte"
  expect tab.value("Phone or email") == "ines@example.com"
}

test "her old details uncover a report in the middle of a change, which she can then go on with" {
  set_time_limit(120s)
  (tab, reference) = changing_contact("Inês Costa", "06 1234 5678")
  for label in ["Contents", "Toys", "Finish"] { tab.click(label) }
  wait(11m)
  uncover(tab, "06 1234 5678")
  expect tab.is_visible("That doesn't match.")
  uncover(tab, "ines@example.com")
  expect tab.value("Your name") == "Inês Costa" and tab.value("Phone or email") == "06 1234 5678"
  next_passenger(tab)
  find_report(tab, reference, "ines@example.com")
  expect tab.texts(css(".answers dd")).last() == "Camera, sardines, green dress, Toys"
}

test "half a change of contact outlasts a reload and a visit to the desk, which doesn't show it" {
  set_time_limit(120s)
  (tab, reference) = changing_contact("Inês Duarte", "06 12")
  tab.reload()
  expect tab.value("Your name") == "Inês Duarte" and tab.value("Phone or email") == "06 12"
  open_case(tab, reference)
  expect tab.is_visible("Inês Duarte · ines@example.com")
  tab.click("Passenger's form")
  expect tab.value("Phone or email") == "06 12"
}

test "details that Finish report accepts take the place of the old ones" {
  set_time_limit(120s)
  (tab, reference) = changing_contact("Inês Duarte", "06 1234 5678")
  tab.click("Finish report")
  expect reference_on(tab) == reference
  next_passenger(tab)
  expect contact_at_desk(reference) == "Inês Duarte · 06 1234 5678"
  find_report(tab, reference, "ines@example.com")
  expect tab.is_visible("No report has that reference with those details.")
  find_report(tab, reference, "0612345678")
  expect reference_on(tab) == reference
}

test "finishing fixes the last day of the search, even with no address" {
  tab = open_tab("/")
  finish_report(tab)
  tab.close()
  wait(48h)
  later = come_back_to("/?step=finish")
  expect later.texts(css(".spans .when")) == ["If it lands Wed 3 Mar to Mon 22 Mar"]
}
