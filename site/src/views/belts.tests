import test_tabs { css, open_tab, role, wait }
import ../rules/answers { Question }
import ../steps
import ./helpers { bags_left, captions, enter_direct_flight }

with test_tabs

test "each unclaimed bag is drawn as it was logged, on its airport's belt" {
  tab = open_tab("/")
  expect tab.count(css(".belt li")) == 48
  bag = `[aria-label="Held in Amsterdam"] [aria-label^="Medium red soft case"]`
  expect tab.attribute(css("{bag} svg"), "data-shape") == "soft_case"
  expect tab.attribute(css("{bag} .bulk-medium .body"), "fill") == "#cf3a36"
  expect tab.count(css("{bag} .wheel")) == 2
  expect tab.count(css("{bag} .ribbon")) == 1
  expect tab.count(css(`[aria-label^="Large green golf bag"] .pattern-checks`)) == 1
}

test "an answer to any question fades bags only while she's sure of it" {
  set_time_limit(120s)
  (question, answer, left) = each(
    (Question.flights, "KL 1406", 12),
    (Question.tag, "KL000000", 34),
    (Question.shape, "Golf bag", 3),
    (Question.color, "Green", 4),
    (Question.bulk, "Small", 26),
    (Question.wheels, "Two wheels", 13),
    (Question.pattern, "Dots", 3),
    (Question.marker, "Stickers", 9),
  )

  tab = open_tab("/?step={steps.step_of(question).name}")
  not_sure = "Not sure of the {question.topic}"
  tab.click(not_sure)
  match question {
    :flights => enter_direct_flight(tab, answer)
    :tag => tab.type("Tag number", answer)
    else => tab.click(answer)
  }

  tab.reload()
  expect bags_left(tab) == 48
  expect captions(tab).count(words => words.ends_with("could be yours")) == 48
  tab.click(not_sure)
  expect bags_left(tab) == left
  tab.click(not_sure)
  expect bags_left(tab) == 48
}

test "she can find out why a bag has faded without a mouse" {
  set_time_limit(120s)
  tab = open_tab("/?step=bag")
  tab.click("Red")
  tab.focus(css(".signpost"))
  for expected in ["Amsterdam", "Large black hard case: different color"] {
    tab.press("tab")
    wait(1s)
    expect tab.texts(role(:tooltip)) == [expected]
  }
}
