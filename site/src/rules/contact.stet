// Who the passenger is, and how an agent can reach her.
import email { Email }
import ./typing

const least_phone_digits = 7

pub data Contact { name: Text = "", phone_or_email: Text = "" }

pub fn Contact.is_reachable(self) -> Bool {
  entry = typing.plain(@phone_or_email)
  if entry.contains("@") { return Email.read(entry.trim()) is not none }
  entry.bytes.count(byte => byte.is_digit()) >= least_phone_digits
}

pub fn Contact.is_complete(self) -> Bool { not @name.is_blank() and @is_reachable() }

test "a phone number or an email address will do, but not half of one" {
  expect Contact { phone_or_email: each("+31 6 1234 5678", " ines@example.com ") }.is_reachable()
  expect not Contact { phone_or_email: each("", "06 12", "ines", "1234567@") }.is_reachable()
}

test "she can be reached whatever her keyboard's digits and spaces" {
  entry = each("０６１２３４５６７８", "٠٦١٢٣٤٥٦٧٨", "ines@example.com\u{a0}", "ines＠example.com")
  expect Contact { phone_or_email: entry }.is_reachable()
}
