// Shows how the bag would catch up with her: a line runs from each day on which it could land to
// the evening on which she'd get it.
import ../form/report
import ../rules/days { Day, day_name, day_of_month, last_van_hour, weekday }
import ../rules/delivery { Outcome, longest_courier_days }
import ./shared/search_is_over { SearchIsOver }
import ./shared/stop_badge { hue_count, stop_letter }

pub view ChaseChart() {
  var picked: Day? = none
  live shown =
    report.outcomes.first_where(outcome => outcome.lands == @picked) else report.outcomes.first()

  <section class="sheet">
    <header>
      <h2>"How your bag will catch up with you"</h2>
      <p class="hint">
        "Vans leave at {last_van_hour}:00 and come in the evening, so we only deliver where you'll sleep that night."
      </p>
    </header>
    if @shown is some(outcome) {
      <Chart picked={outcome.lands} on.pick={@picked = value}/>
      <p class="forecast" role="status">{forecast(outcome)}</p>
    } else {
      <SearchIsOver/>
    }
  </section>
}

fn forecast(outcome: Outcome) -> Text {
  opening = "If it lands on {day_name(outcome.lands)}"
  delivery = outcome.delivery
    else return "{opening}, we have no address that it can reach in time. We'll keep it here and contact you."

  "{opening}, you'll have it on {day_name(delivery.day)} at {report.trip.place(delivery.stop).address}."
}

view Chart(picked: Day, on.pick: Day) {
  first = report.outcomes.first()?.lands else return
  columns = report.outcomes.size + longest_courier_days

  <div class="chart">
    <p class="axis">"Pick a day for your bag to land in Amsterdam"</p>
    <div class="track">
      <div class="days">
        for outcome in report.outcomes {
          day = outcome.lands
          <button
            class="plain day"
            aria-label="Lands on {day_name(day)}"
            aria-pressed={day == picked}
            on.click={on.pick(day)}
          >
            <small>{weekday(day)}</small>
            <b>"{day_of_month(day)}"</b>
          </button>
        }
      </div>
      <svg viewBox="-0.5 0 {columns} 2" preserveAspectRatio="none" aria-hidden="true">
        for outcome in report.outcomes {
          delivery = outcome.delivery else continue
          (from, to) = (outcome.lands - first, delivery.day - first)
          <path
            class="stop-{delivery.stop % hue_count}"
            class.picked={outcome.lands == picked}
            d="M{from} 0C{from} 1 {to} 1 {to} 2"
          />
        }
      </svg>
      <div class="days" aria-hidden="true">
        for night in first..first + columns { <Night night={night}/> }
      </div>
    </div>
    <p class="axis">"Where you sleep that night"</p>
  </div>
}

view Night(night: Day) {
  <span class="bed">
    if report.trip.stop_on(night) is some(stop) {
      <b class="stop-{stop % hue_count}" class.unknown={not report.trip.place(stop).is_complete()}>
        {stop_letter(stop)}
      </b>
    } else {
      <b class="unknown nowhere">"–"</b>
    }
  </span>
}
