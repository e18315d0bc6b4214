// What her form tells her once her bag has been found.
import ../airport_clock
import ../form/report
import ../rules/days { last_van_hour }
import ../rules/holding { Holding, State }
import ./shared/found_bag { FoundBag, Whereabouts }

pub view YourBag(holding: Holding) {
  live state = holding.state(report.trip, airport_clock.tonight)

  <section id="your-bag" class="sheet">
    <h2>{headline(@state)}</h2>
    <FoundBag holding={holding}>
      if @state is :found | :sent {
        <Whereabouts
          trip={report.trip}
          delivery={holding.promise(report.trip, airport_clock.dates)}
        />
      }
    </FoundBag>
    <p class="hint">
      match @state {
        :found => "Until it's sent, this follows your stays. Vans leave at {last_van_hour}:00, and we only deliver where you'll sleep that night."
        :sent => "If you won't sleep there that night, change your stays, and an agent will be in touch."
        :delivered => "This report is closed. You can read it, but not change it."
        else => "We can't promise a delivery just now. Please keep your stays up to date."
      }
    </p>
  </section>
}

pub table headline(state: State) -> Str {
  :call_courier => "An agent will be in touch"
  :sent         => "Your bag is on its way"
  :delivered    => "Your bag has been delivered"
  else          => "We've found your bag"
}
