// A bag that's been found, and the one address and evening that take the place of the possible
// days.
import ../airport_clock
import ../form/report
import ../rules/days { day_name, last_van_hour }
import ../rules/delivery { Delivery }
import ../rules/holding { Holding, State }
import ../rules/trip { Trip }
import ../rules/unclaimed
import ./bag_cell { BagCell }
import ./stop_badge { Destination }

pub view YourBag(holding: Holding) {
  live state = holding.state(report.trip, airport_clock.tonight)

  <section id="your-bag" class="sheet">
    <h2>{headline(@state)}</h2>
    <FoundBag holding={holding}>
      if @state is :found | :sent {
        <Whereabouts
          trip={report.trip}
          delivery={holding.promise(report.trip, airport_clock.dates)}
        />
      }
    </FoundBag>
    <p class="hint">
      match @state {
        :found => "Until it's sent, this follows your stays. Vans leave at {last_van_hour}:00, and we only deliver where you'll sleep that night."
        :sent => "If you won't sleep there that night, change your stays, and an agent will be in touch."
        :delivered => "This report is closed. You can read it, but not change it."
        else => "We can't promise a delivery just now. Please keep your stays up to date."
      }
    </p>
  </section>
}

pub table headline(state: State) -> Str {
  :call_courier => "An agent will be in touch"
  :sent         => "Your bag is on its way"
  :delivered    => "Your bag has been delivered"
  else          => "We've found your bag"
}

// `children` adds to the facts about it.
pub view FoundBag(holding: Holding, children: view()) {
  <div class="found">
    for bag in unclaimed.outsides if bag.id == holding.bag { <BagCell bag={bag} is_given={true}/> }
    <dl class="facts">
      <Fact label="{if holding.stage == :waiting { "Lands" } else { "Landed" }} in Amsterdam">
        {day_name(holding.lands)}
      </Fact>
      children()
    </dl>
  </div>
}

pub view Whereabouts(trip: Trip, delivery: Delivery?, label: Str = "Deliver to") {
  <Fact label={label}><Destination trip={trip} stop={delivery?.stop}/></Fact>
  <Fact label="Evening of">
    if delivery is some(planned) { {day_name(planned.day)} } else { "To arrange" }
  </Fact>
}

view Fact(label: Str, children: view()) {
  <div><dt>{label}</dt><dd>children()</dd></div>
}
