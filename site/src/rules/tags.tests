fn tag(typed: Str) -> Tag { Tag.read(typed) else panic("not a tag number") }

test "both printed forms are the same tag, however they're spaced" {
  typed = each("KL482913", "kl 482913", " KL-48 29 13 ", "0074482913", "0 074 482913")
  expect tag(typed).number == "0074482913"
}

type Serial = Int where 0 <= it <= 999_999

// The claims about an exact tag begin once it's been read, so they'd miss a slip here.
test "any serial of any known airline is read the same in both forms" (serial: Serial) {
  codes = [
    ("KL", 74), ("AF", 57), ("BA", 125), ("DL", 6), ("LH", 220), ("SQ", 618), ("TK", 235),
    ("TP", 47),
  ]
  digits = serial.zero_pad(6)
  for (letters, code) in codes {
    long = "{code.zero_pad(4)}{digits}"
    expect tag(long).number == long
    expect tag("{letters.lower_ascii()} {digits[..3]}-{digits[3..]}").number == long
  }
}

type Digit = Int where 0 <= it <= 9
type LongForm = Int where 0 <= it <= 9_999_999_999

test "of a receipt's ten digits, each but the first tells one tag from another" (
  number: LongForm,
  digit: Digit,
) {
  printed = number.zero_pad(10)
  for at in 0..10 {
    changed = "{printed[..at]}{digit}{printed[at + 1..]}"
    expect (tag(changed) == tag(printed)) == (at == 0 or changed == printed)
  }
}

test "an airline that the airport doesn't know keeps its letters" {
  expect tag("u2 123456").number == "U2123456"
}

test "part of a number isn't a tag" {
  expect Tag.read(each("", "KL", "KL48291", "00744829", "007448291", "KL4829133", "KL48X913", "é"))
    is none
}

test "one slip is close, and two are different" {
  printed = tag("KL482913")
  expect tag("0074482913").against(printed) == :same
  expect tag(each("KL482918", "KL428913", "AF482913")).against(printed) == :close
  expect tag(each("KL482988", "KL382914")).against(printed) == :different
}

test "a tag is the same tag from a Japanese, Arabic or Persian keyboard" {
  expect Tag.read(each("ＫＬ４８２９１３", "KL ٤٨٢٩١٣", "۰۰۷۴۴۸۲۹۱۳")) == tag("KL482913")
}
