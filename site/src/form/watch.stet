// The ten-minute watch on a form that's been left. It goes by two times.
//
// `Report.last_used` is the last press in any tab. It's saved, and ten minutes later the report is
// covered. An empty form doesn't have it, since that has to be a new form in every way.
//
// `last_press_here` is the last press in this tab, even on an empty form. Ten minutes later this
// tab's screen is cleared, or a refused date or an offer of Undo would wait there for a stranger.
import ../airport_clock
import ../rules/privacy
import ./entering
import ./report
import ./screen

// It's none before the first press, and again once the screen has been cleared.
var last_press_here: Moment? = none

live was_left_here =
  @last_press_here is not none and not privacy.is_recent(@last_press_here, airport_clock.now)

// A screen reader may click without a pointer, and a dialog keeps its keydowns to itself.
task note_presses {
  loop {
    await Window.wait_for(["pointerdown", "click", "keydown", "keyup"])

    // A form that's empty or covered has no time to bring up to date.
    if report.current.last_used is none {
      note_press_here()
    } else {
      report.change_as_press(_ => {})
    }
  }
}

// Returns the time of the press. It may be the one that wakes the device, before any task has run.
internal fn note_press_here() -> ignorable Moment {
  now = airport_clock.refresh()
  if @was_left_here { screen.clear() }
  @last_press_here = now
  now
}

task clear_when_left {
  run while @was_left_here

  screen.clear()
  @last_press_here = none
}

// Timers stop while the device sleeps, so this keeps looking at the clock.
task watch_clock {
  run while report.current.last_used is not none or @last_press_here is not none

  loop {
    await sleep(1s)
    airport_clock.refresh()
  }
}

// With its time forgotten, setting the clock back can't uncover the report.
task keep_covered {
  run while report.is_covered

  entering.enter()
  if report.current.last_used is none { return }
  now = airport_clock.refresh()
  report.change_without_press(it => if it.is_covered(now) { it.last_used = none })
}

pub fn uncover(entry: Str) -> Bool {
  now = airport_clock.refresh()
  report.change_without_press(it => it.uncover(entry, now))
}
