// Passengers type on keyboards from all over the world.
import unicode

// Turns wide letters, odd spaces and the digits of any script into their ASCII forms.
pub fn plain(typed: Str) -> Text {
  var text = ""
  for char in unicode.nfkc(typed).chars {
    if unicode.digit_value(char) is some(digit) {
      text.add("{digit}")
    } else {
      text.push_char(char)
    }
  }

  text
}

// Without its case and spaces.
pub fn comparable(typed: Str) -> Text { unicode.words(unicode.fold_full(plain(typed))).join("") }
