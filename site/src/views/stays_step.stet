// Where she'll sleep each night.
import icons { Icon }
import ../form/report
import ../form/stays
import ../rules/days { Day, day_name }
import ../rules/trip { Area, Place, Stay, max_nights }
import ./chase_chart { ChaseChart }
import ./shared/stop_badge { StopBadge, stop_letter }
import ./stay_dates { StayDates }
import ./your_bag { YourBag }

pub view StaysStep() {
  <section class="sheet">
    <header>
      <h2>"Where will you sleep each night?"</h2>
      <p class="hint">
        "Leave a stay blank if you don't know yet, or remove it if you're going straight home."
      </p>
    </header>
    <ol class="stays" aria-label="Your stays" tabindex="-1">
      for stop, stay in report.trip.stays {
        free_from = report.trip.day_after(stop)
        <li>
          if free_from < stay.arrival { <Gap from={free_from} to={stay.arrival}/> }
          <StayRow stop={stop} stay={stay}/>
        </li>
      }
    </ol>
    <button class="add" on.click={stays.add_stay()}>
      <Icon name={icons.plus}/>
      "Add a stay"
    </button>
    <HomeRow/>
  </section>
  if report.holding is some(holding) { <YourBag holding={holding}/> } else { <ChaseChart/> }
}

view Gap(from: Day, to: Day) {
  <p class="gap hint">
    <strong>"{day_name(from)} to {day_name(to)}: "</strong>
    "no address for {(to - from).with_noun("night", "nights")}, so no delivery."
  </p>
}

view StayRow(stop: Size, stay: Stay) {
  name = "stay {stop_letter(stop)}"

  <div class="stay">
    <header>
      <StopBadge stop={stop}/>
      <h3>"{day_name(stay.arrival)} to {day_name(stay.checkout)}"</h3>
      <div class="nights">
        <button
          class="icon"
          aria-label="One night fewer at {name}"
          disabled={stay.nights() == 1}
          on.click={stays.add_nights(stay.id, -1)}
        >
          <Icon name={icons.minus}/>
        </button>
        <output>{stay.nights().with_noun("night", "nights")}</output>
        <button
          class="icon"
          aria-label="One night more at {name}"
          disabled={stay.nights() == max_nights}
          on.click={stays.add_nights(stay.id, 1)}
        >
          <Icon name={icons.plus}/>
        </button>
        <button class="icon ghost" aria-label="Remove {name}" on.click={stays.remove_stay(stay.id)}>
          <Icon name={icons.x}/>
        </button>
      </div>
    </header>
    <StayDates name={name} stay={stay}/>
    <PlaceFields name={name} place={stay.place} on.change={stays.set_place(stay.id, value)}/>
  </div>
}

view HomeRow() {
  stop = report.trip.stays.size

  <div class="stay home">
    <header>
      <StopBadge stop={stop}/>
      <h3>"Home, from {day_name(report.trip.home_from())}"</h3>
    </header>
    <PlaceFields name="home" place={report.trip.home} on.change={stays.set_home(value)}/>
  </div>
}

view PlaceFields(name: Str, place: Place, on.change: Place) {
  <div class="place">
    <label>
      "Address"
      <input
        aria-label="Address of {name}"
        placeholder="Name or street, and town"
        value={place.address}
        on.input={on.change(Place { ..place, address: value })}
      />
    </label>
    <label>
      "Region"
      <select
        aria-label="Region of {name}"
        value={place.area}
        on.change={on.change(Place { ..place, area: value })}
      >
        <option value="">"Choose…"</option>
        for area in Area.all { <option value={area.name}>{area.label}</option> }
      </select>
    </label>
  </div>
  if place != Place {} and not place.is_complete() {
    <p class="hint">"We can only deliver here once we have both the address and the region."</p>
  }
}
