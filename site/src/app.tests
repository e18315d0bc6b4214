import test_tabs { open_tab }
import ./views/helpers { bags_left, enter_direct_flight, form_key, open_example }

with test_tabs

test "a saved report that can't be read gives a blank form that works" {
  tab = open_tab("/")
  tab.store(:local, form_key, `{"answers": {"color": "plaid"}}`)
  tab.reload()
  enter_direct_flight(tab, "KL 1406")
  expect bags_left(tab) == 12
}

test "random use doesn't break the page" {
  set_time_limit(120s)
  tab = open_example()
  tab.click(each("Flights", "Delivery"))
  tab.run_random_steps(40)
}
