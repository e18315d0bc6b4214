// How far her bag has got, and what an agent can do about it.
import ../airport_clock
import ../rules/holding { Holding, State }
import ../rules/trip { Trip }
import ../views/found_bag { FoundBag, Whereabouts }
import ./casework { Decision }

pub view StateBadge(state: State) {
  <span class="badge state" class.primary={state == :found}>{state.label}</span>
}

pub view Progress(holding: Holding, trip: Trip, on.decide: Decision) {
  <section id="progress" class="sheet" tabindex="-1" autofocus>
    <h2>"Her bag"</h2>
    <FoundBag holding={holding}>
      <Whereabouts trip={trip} delivery={holding.plan(trip, airport_clock.soonest_arrival)}/>
    </FoundBag>
    <div class="row screen-only"><button on.click={on.decide(:release)}>"Release"</button></div>
  </section>
}
