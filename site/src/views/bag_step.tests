import test_tabs { css, open_tab }
import ./helpers { bags_left }

with test_tabs

test "each drawing that she picks narrows the bags, and changes her own" {
  tab = open_tab("/?step=bag")
  expect bags_left(tab) == 48
  tab.click("Soft case")
  expect bags_left(tab) == 11
  tab.click("Two wheels")
  expect bags_left(tab) == 7
  tab.click("Plain")
  expect bags_left(tab) == 5
  tab.click("Black")  // The gray one in Paris stays too.
  expect bags_left(tab) == 4
  tab.click("Strap")  // So do the two that may have lost theirs.
  expect bags_left(tab) == 3
  tab.click("Small")
  expect bags_left(tab) == 1
  expect tab.attribute(css(".candidate"), "aria-label") == "Medium black soft case: could be yours"
  expect tab.count(css(`[aria-label="Medium red soft case: different color, markings"]`)) == 1
  expect tab.attribute(css(".portrait svg"), "data-shape") == "soft_case"
  expect tab.count(css(".portrait .bulk-small .strap")) == 1
}

test "an answer that's unsure, or taken back, rules out nothing" {
  tab = open_tab("/?step=bag")
  tab.click("Golf bag")
  expect bags_left(tab) == 3
  tab.click("Not sure of the shape")
  expect bags_left(tab) == 48
  expect tab.is_visible("Noted as a guess. It won't rule out any bag.")
  tab.click("Not sure of the shape")
  expect bags_left(tab) == 3
  tab.click("Golf bag")
  expect bags_left(tab) == 48
}

test "just the drawings that she picked are pressed, even those that a blank form is drawn with" {
  set_time_limit(120s)
  tab = open_tab("/?step=bag")
  pressed = css(".tile[aria-pressed=true]")
  expect tab.count(css(".tile")) == 34 and tab.texts(pressed) == []
  expect tab.count(css(".tile .unpainted")) == 34 - 12  // Only the colors are painted.
  labels: List<Text> = each(
    ["Hard case", "Silver", "Large", "No wheels", "Plain", "Nothing added"],
    ["Box", "Pink", "Small", "Two wheels", "Dots", "Strap"],
  )

  for done, label in labels {
    tab.click(label)
    expect tab.texts(pressed) == labels[..done + 1]
  }

  expect tab.count(css(".tile .unpainted")) == 0
  for done, label in labels {
    tab.click(label)
    expect tab.texts(pressed) == labels[done + 1..]
  }
}

test "answers outlast a reload, and two tabs don't undo each other's" {
  (first, second) = (open_tab("/?step=bag"), open_tab("/?step=bag"))
  first.click("Golf bag")
  second.click("Two wheels")
  first.reload()
  expect bags_left(first) == 2 and bags_left(second) == 2
}
