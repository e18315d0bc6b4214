import test_tabs { css, open_tab, wait }
import ./desk/agent_helpers { badges, hand_over, ranked }
import ./views/helpers {
  bags_left, enter_direct_flight, facts, form_key, friday_at_two, next_passenger, open_example,
  reference_on,
}

with test_tabs

test "README.md's tour runs as it's shown, by day and in the small hours"
    with Clock = friday_at_two() {
  set_time_limit(120s)
  wait(each(0h, 12h))
  tab = open_example()
  expect bags_left(tab) == 8 and tab.has_text(css(".signpost"), "Did you add anything")
  tab.click("Delivery")
  expect tab.texts(css(".nights output")) == ["2 nights", "2 nights", "3 nights"]
  for label in ["Finish", "Finish report"] { tab.click(label) }
  expect reference_on(tab).starts_with("AMS-")
  hand_over(tab)
  expect ranked(tab).size == 8 and ranked(tab)[..2] == ["CDG 12", "AMS 03"]
  expect tab.texts(css(".points"))[..2] == ["40", "22"] and badges(tab, 1)[0] == "Contents fit"
  tab.click("It's hers: AMS 03")
  expect tab.texts(css(".state")) == ["Found"] and facts(tab)[1] == "Hotel Tulp, Amsterdam"
  tab.click("Send")
  expect tab.texts(css(".state")) == ["Sent"]
  for label in ["Delivered", "Yes, it's delivered", "Passenger's form"] { tab.click(label) }
  expect tab.texts(css("#your-bag h2")) == ["Your bag has been delivered"]
  next_passenger(tab)
  tab.type("Tag number", "KL 482913")
  expect tab.texts(css("#tag-note")) == ["A bag with this tag is in Paris."]
}

test "a saved report that can't be read gives a blank form that works" {
  tab = open_tab("/")
  tab.store(:local, form_key, `{"answers": {"color": "plaid"}}`)
  tab.reload()
  enter_direct_flight(tab, "KL 1406")
  expect bags_left(tab) == 12
}

test "random use doesn't break the page" {
  set_time_limit(120s)
  tab = open_example()
  tab.click(each("Flights", "Delivery"))
  tab.run_random_steps(40)
}
