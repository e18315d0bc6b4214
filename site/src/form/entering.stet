// A date, flight or thing that's typed but not entered. Its field would save it when she left, but
// Back, Forward, the cover or another tab can take her away without that. Then it's entered here.
import widgets/toasts
import ../cabinet
import ../rules/record { Report }
import ../rules/unentered { Unentered }
import ../steps
import ./report
import ./screen

// What one of this tab's fields holds. The report has it too, until it's entered or erased.
var unentered_here: Unentered? = none

// A field calls this whenever what it holds changes.
pub fn set_unentered(unentered: Unentered?) {
  if unentered == @unentered_here { return }
  report.change_as_press(it => it.unentered = copy unentered)
  @unentered_here = report.current.unentered
}

// Saves what's unentered, whichever tab it was typed in.
internal fn enter() {
  if report.latest().unentered is not none {
    cabinet.refresh()
    (is_too_late, was_covered) = (report.is_closed, report.is_covered)
    refusal = report.change_without_press(it => {
      if is_too_late { it.unentered = none }
      it.enter()
    })

    if refusal is some(it) and not was_covered { toasts.show(it.reason) }
  }

  empty_field()
}

// To press anything here, she has left any field that she was in elsewhere.
internal fn enter_if_from_other_tab() {
  if report.latest().unentered != @unentered_here { enter() }
}

// This runs as the page opens, too, since Back can lead to another site.
task enter_on_moving {
  restart on steps.current, steps.is_at_desk

  enter()
}

// The other tab may have entered or erased what this one's field holds.
internal fn hear_other_tab(latest: Report) {
  if latest.unentered != @unentered_here { empty_field() }
}

fn empty_field() {
  if @unentered_here.take() is not none { screen.redraw_fields() }
}
