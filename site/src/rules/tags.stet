// Tag numbers. Her receipt, the sticker from check-in, prints the same number in two ways, as
// KL 482913 and as 0074 482913.
import ./looks { Likeness }
import ./typing

const serial_digits = 6
const long_form_digits = 10

// A whole tag number, in its long form if the airline is one that this airport knows.
pub type Tag { pub readonly number: Text }

table airline_digits(letters: Str) -> Str? {
  "KL" => "0074"
  "AF" => "0057"
  "BA" => "0125"
  "DL" => "0006"
  "LH" => "0220"
  "SQ" => "0618"
  "TK" => "0235"
  "TP" => "0047"
  else => none
}

// Returns none for anything but a whole number, so one that's half typed counts as no answer.
pub fn Tag.read(typed: Str) -> Tag? {
  var bare = ""
  for byte in typing.plain(typed).upper_ascii().bytes {
    if byte is 'A'..='Z' | '0'..='9' { bare.push(byte) }
  }

  // Receipts for the same bag vary in their first digit, so it's always read as 0.
  if bare.size == long_form_digits and is_digits(bare) { return Tag { number: "0{bare[1..]}" } }
  if bare.size != 2 + serial_digits { return none }
  (airline, serial) = (bare[..2], bare[2..])
  if is_digits(airline) or not is_digits(serial) { return none }
  Tag { number: "{airline_digits(airline) else airline}{serial}" }
}

fn is_digits(text: Str) -> Bool { text.bytes.all(byte => byte.is_digit()) }

// A number is close if it has one slip of the finger, or the right serial under another airline.
pub fn Tag.against(self, seen: Tag) -> Likeness {
  claim (result == :same) == (self == seen)

  if self == seen { return :same }
  is_close = @serial() == seen.serial() or is_one_slip(@number.bytes, seen.number.bytes)
  if is_close { :close } else { :different }
}

fn Tag.serial(self) -> [u8] { @number.bytes[max(0, @number.size - serial_digits)..] }

// A slip is one wrong digit, or two neighbors that have changed places.
fn is_one_slip(typed: [u8], printed: [u8]) -> Bool {
  if typed.size != printed.size { return false }
  var wrong = List<Size>()
  for at in 0..typed.size {
    if typed[at] != printed[at] { wrong.push(at) }
  }

  match wrong {
    [_] => true
    [left, right] =>
      right == left + 1 and typed[left] == printed[right] and typed[right] == printed[left]
    else => false
  }
}
