// What an agent does and sees, for any page test to use. There are no tests here.
import test_tabs { BrowserTab, css }

pub fn unlock(tab: BrowserTab, code: Str = "2580") {
  tab.type("Staff code", code)
  tab.click("Unlock")
}

// Goes to the desk's list from anywhere.
pub fn go_to_list(tab: BrowserTab) {
  if tab.is_visible("Agent's desk") { tab.click("Agent's desk") }
  if tab.is_visible("Unlock") { unlock(tab) }
  if tab.is_visible("All reports") { tab.click("All reports") }
}

pub fn listed(tab: BrowserTab) -> List<Text> {
  go_to_list(tab)
  tab.texts(css("#reports tbody tr"))
}

pub fn open_case(tab: BrowserTab, reference: Str) {
  go_to_list(tab)
  tab.click(reference)
}

// The bags on this page of the matches, such as "CDG 12".
pub fn ranked(tab: BrowserTab) -> List<Text> {
  tab.texts(css("#matches .where")).map(place => "{place[..6]}")
}

// What the desk says in refusing, which is then closed.
pub fn refusal(tab: BrowserTab) -> Text {
  reason = tab.texts(css("dialog p")).join("")
  tab.click("OK")
  reason
}

pub fn badges(tab: BrowserTab, rank: Int) -> List<Text> {
  tab.texts(css("#matches tbody tr:nth-child({rank}) .badge"))
}
