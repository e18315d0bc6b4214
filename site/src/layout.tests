// What every screen has to do: fit a phone, work by keyboard, and make sense on paper.
import test_tabs { css, open_tab, wait }
import ./desk/agent_helpers { hand_over }
import ./views/helpers { open_example, step_labels }

with test_tabs

test "every screen fits a small phone" {
  set_time_limit(120s)
  tab = open_tab("/")
  tab.resize(340, 700)
  tab.click("Delivery")
  for address in ["Hotel", ""] { tab.type("Address of stay A", address) }
  expect tab.is_visible("Find my report") and not tab.overflows_horizontally(css("html"))
  tab.click("Just looking? Fill in an example")
  for label in step_labels {
    tab.click(label)
    expect not tab.overflows_horizontally(css("html"))
  }

  tab.click("Finish report")
  hand_over(tab)
  expect not tab.overflows_horizontally(css("html"))
  wait(11m)
  tab.click("Passenger's form")
  expect tab.is_visible("Uncover") and not tab.overflows_horizontally(css("html"))
}

test "on every screen, whatever has a tooltip can be reached by Tab" {
  set_time_limit(120s)
  tab = open_example()
  expect tab.count(css("[data-tip]")) >= 48
  out_of_reach = `:not(button, a[href], input, select, [tabindex="0"])`
  for label in step_labels[..] + ["Desk"] {
    tab.click(if label == "Desk" { "Finish report" } else { label })
    if label == "Desk" { hand_over(tab) }
    expect tab.count(css("[data-tip]{out_of_reach}, [title]{out_of_reach}")) == 0
  }
}

test "every screen that goes by the day a bag lands says when that day ends, on paper too" {
  set_time_limit(120s)
  tab = open_example()
  var with_days = List<Text>()
  for label in step_labels[..] + ["Desk"] {
    tab.click(if label == "Desk" { "Finish report" } else { label })
    if label == "Desk" { hand_over(tab) }
    tab.set_printing(true)
    shown = tab.screen()
    tab.set_printing(false)
    if not shown.contains(" lands ") { continue }
    with_days.push(label)
    expect (label, shown.contains("18:00")) == (label, true)
  }

  expect with_days == ["Delivery", "Finish", "Desk"]
}
