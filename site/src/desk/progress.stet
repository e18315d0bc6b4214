// How far her bag has got, and what an agent can do about it.
import ../airport_clock
import ../rules/days { day_name, last_van_hour }
import ../rules/holding { Holding, Shipment, State }
import ../rules/trip { Place, Trip }
import ../views/shared/found_bag { FoundBag, Whereabouts }
import ./casework { Decision }

pub view StateBadge(state: State) {
  <span
    class="badge state"
    class.danger={state == :call_courier}
    class.warning={state == :found}
    class.success={state == :sent}
  >
    {state.label}
  </span>
}

pub view Progress(holding: Holding, trip: Trip, on.decide: Decision) {
  live state = holding.state(trip, airport_clock.tonight)

  <section id="progress" class="sheet" tabindex="-1" autofocus>
    <h2>"Her bag"</h2>
    if @state == :call_courier and holding.stage is :sent(shipment) {
      <Trouble shipment={shipment} trip={trip}/>
    }
    <FoundBag holding={holding}>
      if @state == :call_courier {
        <Whereabouts
          label="If it's sent again now"
          trip={trip}
          delivery={holding.plan(trip, airport_clock.next_van)}
        />
      } else if @state != :delivered {
        <Whereabouts trip={trip} delivery={holding.promise(trip, airport_clock.dates)}/>
      }
    </FoundBag>
    if holding.stage is :delivered(shipment) {
      <p class="sent-to">"{sent_to(shipment)} It's been marked delivered."</p>
    } else if @state != :sent {
      <p class="hint">"After {last_van_hour}:00, it goes with the next day's van."</p>
    }
    <div class="row screen-only">
      if @state == :found {
        <button class="primary" on.click={on.decide(:send)}>"Send"</button>
        <button on.click={on.decide(:release)}>"Release"</button>
      } else if @state == :call_courier {
        <button class="primary" on.click={on.decide(:send)}>"Send again"</button>
      }
      if holding.stage is :sent(_) {
        <button on.click={on.decide(:deliver)}>"Delivered"</button>
      }
    </div>
  </section>
}

view Trouble(shipment: Shipment, trip: Trip) {
  <div class="alert danger trouble">
    <p>{sent_to(shipment)}</p>
    if shipment.stop_in(trip) is none {
      place = trip.stop_on(shipment.evening).map(stop => trip.place(stop)) else Place {}
      if place.address.is_blank() {
        <p>"Her stays now give no address for that night."</p>
      } else {
        <p>"Her stays now put her at {in_full(place)} that night."</p>
      }
    }
    if shipment.is_overdue(airport_clock.tonight) {
      <p>"That evening has passed, and it hasn't been marked delivered."</p>
    }
  </div>
}

fn sent_to(shipment: Shipment) -> Text {
  "It was sent to {in_full(shipment.place)} for the evening of {day_name(shipment.evening)}."
}

fn in_full(place: Place) -> Text { "{place.address} ({place.area?.label else "no region"})" }
