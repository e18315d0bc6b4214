import test_tabs { css, open_tab, wait }
import ./helpers { come_back_to, enter_holiday, finish_report }

with test_tabs

test "a report can't be finished without a name and a way to reach her" {
  tab = open_tab("/?step=finish")
  tab.click("Finish report")
  expect tab.count(css(".problem")) == 2
  tab.type("Your name", "Inês")
  tab.type("Phone or email", "ines@")
  tab.click("Finish report")
  expect tab.texts(css(".problem")) == ["Please give a whole phone number or email address."]
  tab.type("Phone or email", "+351 912 345 678")
  tab.click("Finish report")
  expect tab.is_visible("That's it, Inês. Go and get some rest.")
  expect tab.texts(css(".spans .address")) == ["Kept at the airport"]
}

test "her copy repeats her answers, and says where the bag goes" {
  tab = open_tab("/")
  tab.type("Tag number", "kl 123456")
  tab.click("Not sure of the route")
  tab.click("Bag")
  for label in ["Duffel", "Red", "Not sure of the color", "Small", "No wheels", "Dots", "Strap"] {
    tab.click(label)
  }

  tab.click("Delivery")
  enter_holiday(tab)
  finish_report(tab)
  expect tab.texts(css(".answers dd")) == [
    "Not sure", "KL 123456", "Duffel", "Red (a guess)", "Small", "No wheels", "Dots", "Strap",
    "Not answered",
  ]
  expect tab.texts(css(".spans .when")) == [
    "If it lands Mon 1 Mar to Tue 2 Mar",
    "If it lands on Wed 3 Mar",
    "If it lands Thu 4 Mar to Mon 22 Mar",
  ]
  expect tab.texts(css(".spans .address")) == ["Hotel Tulp", "Duinweg 4", "Rua Nova 9"]
}

test "her copy doesn't promise her last night's hotel for a bag that lands after the van" {
  tab = open_tab("/?step=stays")
  enter_holiday(tab)
  finish_report(tab)
  expect tab.is_visible("A bag that lands after 18:00 counts as the next day's.")
}

test "a report that's finished twice keeps its reference" {
  tab = open_tab("/")
  finish_report(tab)
  reference = tab.texts(css(".reference"))[0]
  expect reference.starts_with("AMS-")
  tab.click("Change contact details")
  tab.click("Finish report")
  tab.reload()
  expect tab.texts(css(".reference")) == [reference]
}

test "finishing fixes the last day of the search, even with no address" {
  tab = open_tab("/")
  finish_report(tab)
  tab.close()
  wait(48h)
  later = come_back_to("/?step=finish")
  expect later.texts(css(".spans .when")) == ["If it lands Wed 3 Mar to Mon 22 Mar"]
}
