import test_tabs { css, open_tab }
import ./helpers { bags_left }

with test_tabs

test "each drawing that she picks narrows the bags, and changes her own" {
  tab = open_tab("/?step=bag")
  expect bags_left(tab) == 48
  tab.click("Soft case")
  expect bags_left(tab) == 11
  tab.click("Two wheels")
  expect bags_left(tab) == 7
  tab.click("Plain")
  expect bags_left(tab) == 5
  tab.click("Black")  // The gray one in Paris stays too.
  expect bags_left(tab) == 4
  tab.click("Strap")  // So do the two that may have lost theirs.
  expect bags_left(tab) == 3
  tab.click("Small")
  expect bags_left(tab) == 1
  expect tab.attribute(css(".candidate"), "aria-label") == "Medium black soft case: could be yours"
  expect tab.count(css(`[aria-label="Medium red soft case: different color, markings"]`)) == 1
  expect tab.attribute(css(".portrait svg"), "data-shape") == "soft_case"
  expect tab.count(css(".portrait .bulk-small .strap")) == 1
}

test "an answer that's unsure, or taken back, rules out nothing" {
  tab = open_tab("/?step=bag")
  tab.click("Golf bag")
  expect bags_left(tab) == 3
  tab.click("Not sure of the shape")
  expect bags_left(tab) == 48
  expect tab.is_visible("Noted as a guess. It won't rule out any bag.")
  tab.click("Not sure of the shape")
  expect bags_left(tab) == 3
  tab.click("Golf bag")
  expect bags_left(tab) == 48
}

test "answers outlast a reload, and two tabs don't undo each other's" {
  (first, second) = (open_tab("/?step=bag"), open_tab("/?step=bag"))
  first.click("Golf bag")
  second.click("Two wheels")
  first.reload()
  expect bags_left(first) == 2 and bags_left(second) == 2
}
