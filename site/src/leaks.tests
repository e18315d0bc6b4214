// Her screens give away neither what's in the unclaimed bags nor the staff code.
import json
import test_tabs { BrowserTab, css, open_tab }
import unicode
import ./desk/agent_helpers { hand_over }
import ./views/helpers {
  add_chip, bag_attributes, captions, finish_report, form_key, open_example, reference_on,
  step_labels, uncover,
}

with test_tabs

// These are from the agent's notes on the example's best match, and she has typed none of them.
fn shows_notes(tab: BrowserTab) -> Bool {
  screen = tab.screen()
  ["silk", "film", "tinned", "sandals", "diary"].any(word => screen.contains(word))
}

test "no screen lists what's in a bag, and only the desk says which of her things were found" {
  tab = open_example()
  for label in step_labels {
    tab.click(label)
    expect not shows_notes(tab) and not tab.is_visible("Similar item: sardines")
  }

  tab.click("Finish report")
  hand_over(tab)
  expect tab.is_visible("Similar item: sardines") and not shows_notes(tab)
  expect tab.texts(css(".where"))[0] == "CDG 12 · in Paris"
}

// The compiler follows calls, but not a constant or a second `embed`. The next three tests look for
// a leak by those routes on her screens, as the script in test/ does in the built page.
const inventory: Str = embed "rules/unclaimed.txt"

fn logged_things() -> List<Text> {
  var things = List<Text>()
  for line in inventory.lines() {
    (_, some(packed)) = line.cut('|') else panic("a bag has no contents")
    for thing in packed.split(',') {
      if not things.has(thing.trim()) { things.push(thing.trim()) }
    }
  }

  things
}

// All that she's shown, from the cover to the locked desk. `answers` has fields in JSON.
fn all_she_sees(answers: Str, packed: List<Text>, browser: Str) -> Text {
  tab = open_tab("/?step=desk", browser)
  saved = `{"contact": {"name": "Inês"}, "answers": {`
    + "{answers}, \"contents\": {json.encode(packed)}}}"
  tab.store(:local, form_key, saved)
  var seen = tab.screen()
  tab.click("Passenger's form")
  seen += tab.screen()
  uncover(tab)
  for label in step_labels {
    tab.click(label)
    seen += tab.screen()
  }

  finish_report(tab)
  seen += tab.screen().replace(reference_on(tab), "") + captions(tab).join("\n")
  for name in ["class", "style"] {
    seen += bag_attributes(tab, name).map(it => it else "").join("\n")
  }

  tab.click("Agent's desk")
  seen + tab.screen()
}

// These leave every bag, a few that look alike, and one that has her tag.
const descriptions = [`"tag": ""`, `"shape": "golf_bag"`, `"tag": "KL482913"`]

test "she's shown the same whether or not the things that she lists are in any bag" {
  set_time_limit(120s)
  answers = descriptions[each(0..descriptions.size)]
  packed: List<Text> = ["tinned sardines", "golf clubs", "cigars", "watercolors", "jeans"]
  garbled = packed.map(thing => "{thing[..1]}qzq{thing[1..]}qzq")
  (with_hits, without) =
    (all_she_sees(answers, packed, "one"), all_she_sees(answers, garbled, "other"))
  expect with_hits.contains("cigars") and without.contains("cqzqigarsqzq")
  expect with_hits == without.replace("qzq", "")
}

// The classes and style of an element and all that's in it, but for the strokes of the drawings.
fn looks_of(tab: BrowserTab, path: Str) -> Text {
  var looks = ["class", "style"].map(name => tab.attribute(css(path), name) else "").join(";")
  for child in 1..=tab.count(css("{path}:not(svg) > *")) {
    looks += "\n" + looks_of(tab, "{path} > :nth-child({child})")
  }

  looks
}

test "with cigars, which one bag holds, her screens look and read as they do with zithers" {
  set_time_limit(120s)
  (held, not_held) = (open_tab("/?step=contents"), open_tab("/?step=contents", "other"))
  add_chip(held, "Things you packed", "cigars")
  add_chip(not_held, "Things you packed", "zithers")
  label = step_labels[each(0..step_labels.size)]
  for tab in [held, not_held] { tab.click(label) }
  expect held.screen().replace("cigars", "zithers") == not_held.screen()
  looks = looks_of(held, "body")
  expect looks.contains("portrait") and looks == looks_of(not_held, "body")
}

// With a space on each side of every word, "port" isn't found in "airport".
fn spaced(text: Str) -> Text {
  var plain = " "
  for byte in text.lower_ascii().bytes {
    if byte is 'a'..='z' { plain.push(byte) } else { plain.push(' ') }
  }

  plain + " "
}

test "nothing that's logged in any bag is named on her screens" {
  set_time_limit(120s)
  shown = all_she_sees(descriptions[each(0..descriptions.size)], [], "one")
  seen = spaced(shown.replace("Two letters and six digits", ""))  // One bag holds letters.

  // The form suggests these to everyone.
  expect logged_things().filter(thing => seen.contains(spaced(thing))).sorted()
    == ["books", "camera", "gifts", "jewelry", "laptop", "medicine", "shirts", "toiletries"]
}

test "no word or number that she's shown opens the desk" {
  set_time_limit(120s)
  shown = all_she_sees(descriptions[0], [], "one")
  words = Set.of(unicode.split_where(shown, c => not unicode.is_word_char(c)).map(word => "{word}"))
  expect words.has("Unlock") and words.has("482913")
  tab = open_tab("/?step=desk", "one")
  for word in words {
    tab.type("Staff code", word)
    tab.press("enter")
    expect (word, tab.count(css("#reports"))) == (word, 0)
  }

  tab.type("Staff code", "2580")
  tab.press("enter")
  expect tab.count(css("#reports")) == 1
}
