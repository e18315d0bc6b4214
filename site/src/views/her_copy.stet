// The passenger's copy of the finished report.
import icons { Icon }
import ../form/answering
import ../form/report
import ../rules/days { day_name, last_van_hour }
import ../rules/delivery
import ./shared/destination { Destination }
import ./shared/search_is_over { SearchIsOver }

pub view HerCopy() {
  <section class="ticket" tabindex="-1" autofocus>
    <div>
      <h2>"That's it, {report.contact.name.trim()}. Go and get some rest."</h2>
      <p>"Your reference is"</p>
      <p class="reference">{report.reference}</p>
      <p>
        "We have you at {report.contact.phone_or_email.trim()}."
        if not report.is_closed {
          " If your plans change, update them here. Keep the reference, which “Find my report” asks for."
        }
      </p>
    </div>
  </section>
  <div class="row screen-only">
    <button on.click={Window.print()}><Icon name={icons.printer}/>"Print"</button>
    if not report.is_closed {
      <button on.click={answering.reopen_contact()}>"Change contact details"</button>
    }
    <a class="button primary end" href="?step=desk&show=hers">
      "Hand over to an agent"<Icon name={icons.arrow_right}/>
    </a>
  </div>
}

pub view WhereItGoes() {
  <section class="sheet">
    <header>
      <h2>"Where we'll bring it"</h2>
      <p class="hint">"A bag that lands after {last_van_hour}:00 counts as the next day's."</p>
    </header>
    if report.outcomes.is_empty() { <SearchIsOver/> }
    <ul class="spans">
      for span in delivery.spans(report.outcomes) {
        <li>
          <span class="when">
            if span.first == span.last {
              "If it lands on {day_name(span.first)}"
            } else {
              "If it lands {day_name(span.first)} to {day_name(span.last)}"
            }
          </span>
          <Destination trip={report.trip} stop={span.stop}/>
        </li>
      }
    </ul>
  </section>
}
