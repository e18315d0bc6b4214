// Compares what a passenger says she packed with what an agent wrote down on opening a bag.
import text_search
import unicode

// The things that the form offers everyone. They're a fixed list, and owe nothing to the bags.
pub table Suggestion | label: Str {
  shirts             | "Shirts"
  shoes              | "Shoes"
  toiletries         | "Toiletries"
  medicine           | "Medicine"
  laptop             | "Laptop"
  camera             | "Camera"
  charger            | "Charger"
  books              | "Books"
  glasses            | "Glasses"
  jewelry            | "Jewelry"
  toys               | "Toys"
  gifts              | "Gifts"
}

// Whether an entry is just one of those, which too many bags hold for it to point to any.
pub fn is_suggestion(listed: Str) -> Bool {
  entry = unicode.trim(listed)
  Suggestion.all.any(suggestion => text_search.equals_no_case(entry, suggestion.label))
}

// Whether the two could be the same thing. They seldom use the same words, so it's enough that they
// end in the same noun, or that one is the other with words left out, as "teddy" is "teddy bear".
pub fn is_same_thing(listed: Str, logged: Str) -> Bool {
  (hers, theirs) = (key_words(listed), key_words(logged))
  if hers.is_empty() or theirs.is_empty() { return false }
  hers.last() == theirs.last() or is_within(hers, theirs) or is_within(theirs, hers)
}

fn is_within(words: [Text], others: [Text]) -> Bool { words.all(word => others.has(word)) }

// The words up to the noun, which in "camera with two lenses" is just the first.
fn key_words(item: Str) -> List<Text> {
  var plain = ""
  for byte in text_search.fold(item).bytes {
    if byte is 'a'..='z' | '0'..='9' { plain.push(byte) } else { plain.push(' ') }
  }

  var words = List<Text>()
  for word in plain.words() {
    if word is "with" | "for" | "from" | "in" { break }
    words.push(singular(word))
  }

  words
}

fn singular(word: Str) -> Text {
  if word == "scarves" { return "scarf" }
  if ["sses", "shes", "ches", "xes"].any(ending => word.ends_with(ending)) {
    return word.strip_suffix("es") else word
  }

  if word.ends_with("ss") { word } else { word.strip_suffix("s") else word }
}
