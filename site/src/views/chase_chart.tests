import test_tabs { BrowserTab, css, open_blank_tab, open_tab, wait }
import ./helpers { come_back_to, enter_holiday, uncover }

with test_tabs

fn forecast_in(tab: BrowserTab) -> Text { tab.texts(css(".forecast"))[0] }

test "the chart draws her nights, and a line to each delivery" {
  tab = open_tab("/?step=stays")
  enter_holiday(tab)
  expect tab.texts(css(".bed"))[..7] == ["A", "A", "B", "B", "B", "C", "C"]
  expect forecast_in(tab) == "If it lands on Mon 1 Mar, you'll have it on Mon 1 Mar at Hotel Tulp."
  tab.click("Lands on Wed 3 Mar")
  expect forecast_in(tab) == "If it lands on Wed 3 Mar, you'll have it on Fri 5 Mar at Duinweg 4."
  expect tab.attribute(css("path.picked.stop-1"), "d") == "M2 0C2 1 4 1 4 2"

  // It would reach Texel on the evening of the day that she leaves.
  tab.click("Lands on Thu 4 Mar")
  expect forecast_in(tab) == "If it lands on Thu 4 Mar, you'll have it on Sun 7 Mar at Rua Nova 9."
}

test "nothing is sent to an address that's half filled in" {
  tab = open_tab("/?step=stays")
  tab.type("Address of stay A", "Hotel Tulp")
  expect forecast_in(tab).ends_with("We'll keep it here and contact you.")
  expect tab.count(css(".track path")) == 0
  tab.type("Region of stay A", "Amsterdam area")
  expect tab.count(css(".track path")) == 1
  tab.type("Region of stay A", "Choose…")
  expect tab.count(css(".track path")) == 0
}

test "a page that's left open stops offering a hotel once its last van has gone" {
  set_time_limit(120s)
  tab = open_tab("/?step=stays")
  enter_holiday(tab)
  wait(31h + 55m)
  uncover(tab)
  tab.click("Lands on Tue 2 Mar")
  expect forecast_in(tab).ends_with("at Hotel Tulp.")
  wait(7m)
  expect forecast_in(tab) == "If it lands on Wed 3 Mar, you'll have it on Fri 5 Mar at Duinweg 4."
}

test "in summer the last van still goes at six by Dutch clocks" {
  tab = open_blank_tab()
  wait(24h * 30 + 6h + 55m)  // It's 15:55 UTC on 31 March, after the clocks have gone forward.
  tab.visit("/?step=stays")
  tab.type("Address of stay A", "Hotel Tulp")
  tab.type("Region of stay A", "Amsterdam area")
  expect forecast_in(tab)
    == "If it lands on Wed 31 Mar, you'll have it on Wed 31 Mar at Hotel Tulp."
  wait(7m)
  expect forecast_in(tab).starts_with("If it lands on Thu 1 Apr, we have no address")
}

test "a page that she comes back to doesn't wait for its timer to see that the van has gone" {
  tab = open_blank_tab()
  wait(7h + 59m + 30s)
  tab.visit("/?step=stays")
  expect forecast_in(tab).starts_with("If it lands on Mon 1 Mar")
  tab.hide()
  wait(40s)
  tab.show()
  expect forecast_in(tab).starts_with("If it lands on Tue 2 Mar")
}

test "after three weeks there's nothing left to plan" {
  tab = open_tab("/?step=stays")
  enter_holiday(tab)
  tab.close()
  wait(24h * 22)
  later = come_back_to("/?step=stays")
  expect later.is_visible("The 21 days of searching are over, so the bag now counts as lost.")
}
