// The device is the airport's, so whoever comes to it next may be a stranger.
import ./typing { comparable }

const staff_code = "2580"

pub const minutes_open = 10

// Clocks get corrected by a little. One that has gone back by more can't say how long it's been.
const clock_slack = 1m

// Whether something that was opened or used at `since` may still show.
pub fn is_recent(since: Moment?, now: Moment) -> Bool {
  claim if result { since is some(then) and -1m < now - then < 10m }
  claim if since is some(then) and 0s <= now - then < 10m { result }

  since is some(then) and -clock_slack < now - then < 1m * minutes_open
}

// The cover and the desk's lock take the code only as it's written, give or take spaces around it.
pub fn is_staff_code(entry: Str) -> Bool { entry.trim() == staff_code }

// Find my report reads the code as loosely as it reads a reference or a phone number. So there, and
// only there, "25 80" will do, and so will the digits of any script.
pub fn is_loosely_staff_code(entry: Str) -> Bool { is_staff_code(comparable(entry)) }

test "only the loose reading takes the code with a space inside it, or in other digits" {
  exact = each("2580", " 2580 ")
  expect is_staff_code(exact) and is_loosely_staff_code(exact)
  loose = each("25 80", "２５８０")
  expect not is_staff_code(loose) and is_loosely_staff_code(loose)
  wrong = each("", "25-80", "25800")
  expect not is_staff_code(wrong) and not is_loosely_staff_code(wrong)
}
