// A form for reporting a bag that never arrived.
import icons { Icon }
import notices
import widgets/dialog
import widgets/toasts
import widgets/tooltips
import ./airport_clock { DeviceClock, RealClock }
import ./desk/desk { Desk }
import ./form/filing
import ./form/report
import ./rules/ranking
import ./steps
import ./views/cover { Cover }
import ./views/find_report { FindReport }
import ./views/passenger { Passenger }
import ./views/shared/drawing { Fabrics }
import ./views/shared/refused { Refused }

with DeviceClock = RealClock {}

// A ranking depends on what's in other people's bags. However many calls lie between, nothing but
// the desk's case file leads to one. That the case file is behind the lock is only tested.
claim never uses ranking.rank except [desk.CaseFile]

var refusal: Text? = none

// Stet quotes a field's text if keys go on after the field has gone, as they do on the cover. The
// form has saved that text, and whoever is pressing the keys may be a stranger.
task dismiss_quotes {
  restart on notices.all

  for notice in notices.all {
    if not notice.quote.is_empty() { notice.choose(:dismiss) }
  }
}

view Page() {
  var is_finding = false

  // Another tab can fill the form while she's giving her details, and Back can lead to the desk.
  task stop_finding {
    run while not report.is_empty or steps.is_at_desk

    @is_finding = false
  }

  <header class="signboard">
    <span class="pictogram"><Icon name={icons.luggage}/></span>
    <h1>"Missing bag " <span lang="nl">"Vermiste bagage"</span></h1>
    if steps.is_at_desk {
      <a href="?step=finish"><Icon name={icons.arrow_left}/><span>"Passenger's form"</span></a>
    } else {
      if report.is_empty {
        <button class="plain" on.click={@is_finding = true}>
          <Icon name={icons.search}/><span>"Find my report"</span>
        </button>
      } else if not report.is_covered {
        <button class="plain" on.click={next_passenger()}>
          <Icon name={icons.rotate_ccw}/><span>"Next passenger"</span>
        </button>
      }
      <a href="?step=desk"><Icon name={icons.id_card}/><span>"Agent's desk"</span></a>
    }
  </header>
  if steps.is_at_desk {
    <Desk/>
  } else if report.is_covered {
    <Cover on.next_passenger={next_passenger()}/>
  } else {
    // The key drops whatever was half typed into a report that's been put away.
    <Passenger key={report.reference}/>
    if @is_finding { <FindReport on.close={@is_finding = false}/> }
  }
  <Fabrics/>
  <dialog.ConfirmDialog/>
  if @refusal is some(reason) { <Refused reason={reason} on.close={@refusal = none}/> }

  // A toast would stay for as long as the pointer rests on it.
  if not report.is_covered { <toasts.ToastList/> }
  <tooltips.Tooltips/>
}

action next_passenger() {
  skip if running

  // These words are the same for every report, since they're also shown over the cover.
  detail = "A report that has a reference is kept. Any other is erased from this device."
  title = "Start a new report?"
  if not await dialog.confirm(title, detail, accept: "Empty the form", is_destructive: true) {
    return
  }

  if filing.put_away() {
    steps.go_to(:flights)
  } else {
    @refusal = "This device couldn't save the report, so it stays on the form. Please ask an agent."
  }
}
