// The time in Amsterdam, wherever her phone thinks it is. It keeps running, so that a page that's
// left open doesn't go on offering yesterday's deliveries.
import locale
import ./rules/days

// A page test can't make `Clock` jump, as it does when a device wakes, but it can replace this.
pub port DeviceClock {
  now() -> Moment
}

pub data RealClock {}

pub RealClock is DeviceClock {
  fn now(self) -> Moment { Clock.now() }
}

pub var now = DeviceClock.now()

live wall_clock = @now
  + (locale.utc_offset(@now, zone: "Europe/Amsterdam")
    else panic("the browser doesn't know Dutch time"))

pub live dates = days.dates_at(@wall_clock)
pub live tonight = days.night_at(@wall_clock)
pub live next_van = days.next_van_at(@wall_clock)

// `now` can be a minute old, or older just after a sleep. This brings it up to date.
pub fn refresh() -> ignorable Moment {
  @now = DeviceClock.now()
  @now
}

task tick {
  loop {
    await sleep(1m)
    refresh()
  }
}

// A phone in a pocket runs no timers.
task catch_up {
  loop {
    await Window.wait_for(["visibilitychange", "focus"])
    refresh()
  }
}
