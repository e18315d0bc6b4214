// Next passenger leaves nothing of an unfinished report behind, on the screen or in storage.
import test_tabs { open_tab }
import ./views/helpers { bags_left, form_key, next_passenger, open_example, uncover }

with test_tabs

test "Next passenger asks first, and then leaves nothing of hers behind" {
  tab = open_example()
  tab.click("Next passenger")
  tab.click("Cancel")
  expect bags_left(tab) == 8

  tab.click("Delivery")
  tab.click("Remove stay A")
  expect tab.is_visible("Undo")
  next_passenger(tab)
  expect bags_left(tab) == 48 and not tab.is_visible("Undo")
  saved = tab.stored(:local, form_key) else ""
  expect not ["Duarte", "Texel", "sardines"].any(word => saved.contains(word))
}

test "Next passenger erases a report that couldn't be read, too" {
  tab = open_tab("/")
  tab.store(:local, form_key, `{"contact": {"name": "Duarte"}, "trip": 1}`)
  tab.type("Tag number", "KL")
  next_passenger(tab)
  expect tab.stored(:local, "{form_key}.unread") is none
}

test "whatever was saved, and even if nothing more can be, Next passenger leaves nothing stored" {
  set_time_limit(120s)
  tab = open_tab("/")
  tab.store(:local, "another-page", "kept")
  rest = each("}", `, "from_a_later_version": 1}`, `, "trip": 1}`, ", cut short")
  tab.store(:local, form_key, `{"contact": {"name": "Duarte"}` + rest)
  if tab.is_visible("Uncover") { uncover(tab) }  // Only those that can be read are covered.
  tab.type("Tag number", "KL")
  tab.set_storage_full(each(false, true))
  next_passenger(tab)
  expect tab.stored_keys(:local) == ["another-page"] and tab.stored_keys(:session) == []
  expect tab.value("Tag number") == "" and not tab.is_visible("Next passenger")
}

test "a stay can't be put back into a report that another tab has erased" {
  (tab, other) = (open_example(), open_tab("/"))
  tab.click("Delivery")
  tab.click("Remove stay A")
  other.click("Next passenger")
  expect tab.is_visible("Undo")
  other.click("Empty the form")
  expect not tab.is_visible("Undo") and tab.value("Address of stay A") == ""
}
