// Compares what a passenger says she packed with what an agent wrote down on opening a bag.
import text_search

// Whether the two could be the same thing. They seldom use the same words, so it's enough that one
// mentions the other's noun: "my red scarf" is "wool scarves", but isn't "red dress".
pub fn is_same_thing(listed: Str, logged: Str) -> Bool {
  (hers, theirs) = (key_words(listed), key_words(logged))
  mentions_noun(hers, theirs) or mentions_noun(theirs, hers)
}

fn mentions_noun(words: [Text], other: [Text]) -> Bool {
  other.last() is some(noun) and words.has(noun)
}

// The words up to the noun, which in "camera with two lenses" is just the first.
fn key_words(item: Str) -> List<Text> {
  var plain = ""
  for byte in text_search.fold(item).bytes {
    if byte is 'a'..='z' | '0'..='9' { plain.push(byte) } else { plain.push(' ') }
  }

  var words = List<Text>()
  for word in plain.words() {
    if word is "with" | "for" | "from" | "in" { break }
    words.push(singular(word))
  }

  words
}

fn singular(word: Str) -> Text {
  if word == "scarves" { return "scarf" }
  if ["sses", "shes", "ches", "xes"].any(ending => word.ends_with(ending)) {
    return word.strip_suffix("es") else word
  }

  if word.ends_with("ss") { word } else { word.strip_suffix("s") else word }
}
