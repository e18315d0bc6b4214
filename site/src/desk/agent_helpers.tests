// What an agent does and sees, for any page test to use. There are no tests here.
import test_tabs { BrowserTab, css }

pub fn unlock(tab: BrowserTab, code: Str = "2580") {
  tab.type("Staff code", code)
  tab.click("Unlock")
}

// Goes from her copy of the report to the same report at the desk.
pub fn hand_over(tab: BrowserTab) {
  tab.click("Hand over to an agent")
  unlock(tab)
}

// Goes to the desk's list from anywhere.
pub fn go_to_list(tab: BrowserTab) {
  if tab.is_visible("Agent's desk") { tab.click("Agent's desk") }
  if tab.is_visible("Unlock") { unlock(tab) }
  if tab.is_visible("All reports") { tab.click("All reports") }
}

pub fn listed(tab: BrowserTab) -> List<Text> {
  go_to_list(tab)
  tab.texts(css("#reports tbody tr"))
}

pub fn open_case(tab: BrowserTab, reference: Str) {
  go_to_list(tab)
  tab.click(reference)
}

// The bags on this page of the matches, such as "CDG 12".
pub fn ranked(tab: BrowserTab) -> List<Text> {
  tab.texts(css("#matches .where")).map(place => "{place[..6]}")
}

fn page_button(page: Int) -> Text { css(".desk nav button", text: "{page}") }

// These two go for the matches and for the list of reports. A table with one page has no buttons.
pub fn has_page(tab: BrowserTab, page: Int) -> Bool { tab.count(page_button(page)) > 0 }

pub fn turn_to_page(tab: BrowserTab, page: Int) { tab.click(page_button(page)) }

// Lists the bags that were ruled out, and presses a button on whichever page has it.
pub fn click_among_ruled_out(tab: BrowserTab, label: Str) {
  tab.click("Include bags that were ruled out")
  var page = 1
  while not tab.is_visible(label) {
    page += 1
    turn_to_page(tab, page)
  }

  tab.click(label)
}

// What the desk says in refusing, which is then closed.
pub fn refusal(tab: BrowserTab) -> Text {
  reason = tab.texts(css("dialog p")).join("")
  tab.click("OK")
  reason
}

pub fn badges(tab: BrowserTab, rank: Int) -> List<Text> {
  tab.texts(css("#matches tbody tr:nth-child({rank}) .badge"))
}
