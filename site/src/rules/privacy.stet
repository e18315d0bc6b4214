// The device is the airport's, so whoever comes to it next may be a stranger.

const staff_code = "2580"

pub const minutes_open = 10

// Clocks get corrected by a little. One that has gone back by more can't say how long it's been.
const clock_slack = 1m

// Whether something that was opened or used at `since` may still show.
pub fn is_recent(since: Moment?, now: Moment) -> Bool {
  claim if result { since is some(then) and -1m < now - then < 10m }
  claim if since is some(then) and 0s <= now - then < 10m { result }

  since is some(then) and -clock_slack < now - then < 1m * minutes_open
}

pub fn is_staff_code(entry: Str) -> Bool { entry.trim() == staff_code }
