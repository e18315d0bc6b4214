// Who the passenger is, and how an agent can reach her.
import email { Email }
import ./typing { comparable }

const least_phone_digits = 7

pub data Contact { name: Text = "", phone_or_email: Text = "" }

pub fn Contact.is_reachable(self) -> Bool {
  entry = typing.plain(@phone_or_email)
  if entry.contains("@") { return Email.read(entry.trim()) is not none }
  entry.bytes.count(byte => byte.is_digit()) >= least_phone_digits
}

pub fn Contact.is_complete(self) -> Bool { not @name.is_blank() and @is_reachable() }

// Whether `entry` is her phone number or email address. If she gave neither, nothing is.
pub fn Contact.matches(self, entry: Str) -> Bool {
  hers = comparable(@phone_or_email)
  not hers.is_empty() and comparable(entry) == hers
}

test "a phone number or an email address will do, but not half of one" {
  expect Contact { phone_or_email: each("+31 6 1234 5678", " ines@example.com ") }.is_reachable()
  expect not Contact { phone_or_email: each("", "06 12", "ines", "1234567@") }.is_reachable()
}

test "she can be reached whatever her keyboard's digits and spaces" {
  entry = each("０６１２３４５６７８", "٠٦١٢٣٤٥٦٧٨", "ines@example.com\u{a0}", "ines＠example.com")
  expect Contact { phone_or_email: entry }.is_reachable()
}

test "her phone number or email address matches whatever its case and spaces, but only whole" {
  (email, phone) =
    (Contact { phone_or_email: "Inês@example.com " }, Contact { phone_or_email: "06 1234 5678" })
  expect email.matches(each(" INÊS@example.com", "inês @ example.com\u{a0}"))
  expect phone.matches(each("0612345678", "06 12 34 56 78", "０６１２３４５６７８"))
  expect not email.matches(each("inês", "inês@example.co", "ana@example.com"))
  expect not phone.matches(each("061234567", "06123456789"))
}

test "no kind of blank matches any other" {
  blanks = ["", " ", "\t", "\u{a0}", "\u{3000}"]
  for hers in blanks {
    for entry in blanks { expect not Contact { phone_or_email: hers }.matches(entry) }
  }
}
