// Days as a traveler and a courier count them.
import time

// Days are counted from 1970. A night goes by the day on which it begins.
pub type Day = Int

pub const last_van_hour = 18

// Someone who lands at one in the morning sleeps, and checks out, on that same date. So until this
// hour, "tonight" is still the night that began yesterday.
const morning_hour = 5

const weekday_names = ["Mon", "Tue", "Wed", "Thu", "Fri", "Sat", "Sun"]

spec fn ms_at(day: Int, hour: Int) -> Int { (day * 24 + hour) * 3_600_000 }

// Stet's dates stop at the year 9999. This runs from 1970 to past 9900.
spec fn is_on_calendar(wall_clock: Moment) -> Bool { 0 <= wall_clock.ms() < ms_at(2_900_000, 0) }

// `wall_clock` is a moment that reads, in UTC, as the airport's clocks do.
pub fn night_at(wall_clock: Moment) -> time.DayNumber {
  claim if is_on_calendar(wall_clock) { ms_at(result, 5) <= wall_clock.ms() < ms_at(result + 1, 5) }

  time.date(wall_clock - 1h * morning_hour).day_number()
}

// The day of the next van. It's also the soonest that a bag can land, since one that lands after
// the last van has gone counts as the next day's.
pub fn next_van_at(wall_clock: Moment) -> Day {
  // It's the first day whose van hasn't left.
  claim if is_on_calendar(wall_clock) {
    ms_at(result - 1, 18) <= wall_clock.ms() < ms_at(result, 18)
  }

  time.date(wall_clock + 1h * (24 - last_van_hour)).day_number()
}

// The three days that it can be at once. At 02:00 on Saturday, tonight is still Friday's.
pub data Dates { tonight: time.DayNumber, today: Day, next_van: Day }

pub fn dates_at(wall_clock: Moment) -> Dates {
  claim result.tonight == night_at(wall_clock) and result.next_van == next_van_at(wall_clock)
  claim if is_on_calendar(wall_clock) {
    ms_at(result.today, 0) <= wall_clock.ms() < ms_at(result.today + 1, 0)
      and result.tonight <= result.today <= result.next_van
  }

  Dates {
    tonight: night_at(wall_clock),
    today: time.date(wall_clock).day_number(),
    next_van: next_van_at(wall_clock),
  }
}

pub fn weekday(day: Day) -> Text { weekday_names[date_of(day).weekday() - 1] }

pub fn day_of_month(day: Day) -> Int { date_of(day).day }

// Such as "Mon 1 Mar".
pub fn day_name(day: Day) -> Text {
  month = time.month_names[date_of(day).month - 1]
  "{weekday(day)} {day_of_month(day)} {month.first_bytes(3)}"
}

pub fn date_of(day: Day) -> time.Date { time.Date.from_day_number(day) }

test "the night turns at five, and the next van's day at six in the evening" {
  midnight = time.Date { year: 2027, month: 3, day: 1 }.start_of_day()
  expect day_name(night_at(midnight + 5h - 1s)) == "Sun 28 Feb"
  expect day_name(night_at(midnight + 5h)) == "Mon 1 Mar"
  expect day_name(next_van_at(midnight + 18h - 1s)) == "Mon 1 Mar"
  expect day_name(next_van_at(midnight + 18h)) == "Tue 2 Mar"
}
