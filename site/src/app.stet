// A form for reporting a bag that never arrived.
import icons { Icon }
import widgets/dialog
import widgets/toasts
import widgets/tooltips
import ./airport_clock { DeviceClock, RealClock }
import ./desk/desk { Desk }
import ./report
import ./rules/ranking
import ./steps
import ./views/cover { Cover }
import ./views/drawing { Fabrics }
import ./views/passenger { Passenger }

with DeviceClock = RealClock {}

// A ranking depends on what's in other people's bags. However many calls lie between, nothing but
// the desk's case file leads to one. That the case file is behind the lock is only tested.
claim never uses ranking.rank except [desk.CaseFile]

view Page() {
  <header class="signboard">
    <span class="pictogram"><Icon name={icons.luggage}/></span>
    <h1>"Missing bag " <span lang="nl">"Vermiste bagage"</span></h1>
    if steps.is_at_desk {
      <a href="?step=finish"><Icon name={icons.arrow_left}/><span>"Passenger's form"</span></a>
    } else {
      if not report.is_untouched and not report.is_covered {
        <button class="plain" on.click={start_over()}>
          <Icon name={icons.rotate_ccw}/><span>"Start over"</span>
        </button>
      }
      <a href="?step=desk"><Icon name={icons.id_card}/><span>"Agent's desk"</span></a>
    }
  </header>
  if steps.is_at_desk {
    <Desk key={report.reference}/>
  } else if report.is_covered {
    <Cover on.start_over={start_over()}/>
  } else {
    <Passenger/>
  }
  <Fabrics/>
  <dialog.ConfirmDialog/>

  // A toast would stay for as long as the pointer rests on it.
  if not report.is_covered { <toasts.ToastList/> }
  <tooltips.Tooltips/>
}

action start_over() {
  skip if running

  detail = "Your answers and addresses will be erased from this device."
  if await dialog.confirm("Start a new report?", detail, accept: "Erase", is_destructive: true) {
    report.erase()
    steps.go_to(:flights)
  }
}
