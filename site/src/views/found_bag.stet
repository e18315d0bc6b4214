// A bag that's been found, and the one address and evening that take the place of the possible days.
import ../airport_clock
import ../report
import ../rules/days { day_name, last_van_hour }
import ../rules/delivery { Delivery }
import ../rules/holding { Holding }
import ../rules/trip { Trip }
import ../rules/unclaimed
import ./bag_cell { BagCell }
import ./stop_badge { Destination }

pub view YourBag(holding: Holding) {
  <section id="your-bag" class="sheet">
    <h2>"We've found your bag"</h2>
    <FoundBag holding={holding}>
      <Whereabouts
        trip={report.trip}
        delivery={holding.plan(report.trip, airport_clock.soonest_arrival)}
      />
    </FoundBag>
    <p class="hint">
      "Until it's sent, this follows your stays. Vans leave at {last_van_hour}:00, and we only deliver where you'll sleep that night."
    </p>
  </section>
}

// `children` adds to the facts about it.
pub view FoundBag(holding: Holding, children: view()) {
  <div class="found">
    for bag in unclaimed.outsides if bag.id == holding.bag { <BagCell bag={bag} is_given={true}/> }
    <dl class="facts">
      <Fact label="Lands in Amsterdam">{day_name(holding.lands)}</Fact>
      children()
    </dl>
  </div>
}

pub view Whereabouts(trip: Trip, delivery: Delivery?) {
  <Fact label="Deliver to"><Destination trip={trip} stop={delivery?.stop}/></Fact>
  <Fact label="Evening of">
    if delivery is some(planned) { {day_name(planned.day)} } else { "To arrange" }
  </Fact>
}

pub view Fact(label: Str, children: view()) {
  <div><dt>{label}</dt><dd>children()</dd></div>
}
