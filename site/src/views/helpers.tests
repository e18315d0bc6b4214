import test_tabs { BrowserTab, css }

// Reads the number of candidates, and checks that just so many bags are lit on the belts.
pub fn bags_left(tab: BrowserTab) -> Int {
  lit = tab.count(css(".belt .candidate"))
  expect tab.texts(css(".tally strong")) == ["{lit}"]
  lit
}

// Types something into a field of chips, and presses Enter.
pub fn add_chip(tab: BrowserTab, field: Str, text: Str) {
  tab.type(field, text)
  tab.press("enter")
}
