fn tag(typed: Str) -> Tag { Tag.read(typed) else panic("not a tag number") }

test "both printed forms are the same tag, however they're spaced" {
  typed = each("KL482913", "kl 482913", " KL-48 29 13 ", "0074482913", "0 074 482913")
  expect tag(typed).number == "0074482913"
}

test "an airline that the airport doesn't know keeps its letters" {
  expect tag("u2 123456").number == "U2123456"
}

test "part of a number isn't a tag" {
  expect Tag.read(each("", "KL", "KL48291", "00744829", "007448291", "KL4829133", "KL48X913", "é"))
    is none
}

test "one slip is close, and two are different" {
  printed = tag("KL482913")
  expect tag("0074482913").against(printed) == :same
  expect tag(each("KL482918", "KL428913", "AF482913")).against(printed) == :close
  expect tag(each("KL482988", "KL382914")).against(printed) == :different
}
