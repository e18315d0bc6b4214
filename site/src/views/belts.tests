import test_tabs { css, open_tab }

with test_tabs

test "each unclaimed bag is drawn as it was logged, on its airport's belt" {
  tab = open_tab("/")
  expect tab.count(css(".belt li")) == 48
  bag = `[aria-label="Held in Amsterdam"] [aria-label^="Medium red soft case"]`
  expect tab.attribute(css("{bag} svg"), "data-shape") == "soft_case"
  expect tab.attribute(css("{bag} .bulk-medium .body"), "fill") == "#cf3a36"
  expect tab.count(css("{bag} .wheel")) == 2
  expect tab.count(css("{bag} .ribbon")) == 1
  expect tab.count(css(`[aria-label^="Large green golf bag"] .pattern-checks`)) == 1
}
