// What one visitor leaves on a form that has no answers, and the next finds there.
import test_tabs { BrowserTab, css, open_tab, wait }
import ../desk/agent { open_case }
import ./helpers { finish_report, friday_at_two, next_passenger, reference_on }

with test_tabs, Clock = friday_at_two()

const covered = "This report is covered"

test "words that were never entered are covered, and Next passenger erases them" {
  set_time_limit(120s)
  (step, field, words) =
    each(("contents", "Things you packed", "insulin pump"), ("flights", "Your flights", "KL 1406"))
  tab = open_tab("/?step={step}")
  tab.type(field, words)
  expect tab.is_visible("Next passenger") and not tab.is_visible("Find my report")
  if each(true, false) {
    wait(11m)
    expect tab.is_visible(covered) and not tab.screen().contains(words)
  }

  next_passenger(tab)
  for label in ["Bag", "Hard case"] { tab.click(label) }
  finish_report(tab)
  open_case(tab, reference_on(tab))
  expect tab.texts(css(".answers dd")).filter(answer => answer != "Not answered") == ["Hard case"]
}
