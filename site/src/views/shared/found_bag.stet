// Any report's bag once it's been found, and the one address and evening that take the place of the
// possible days.
import ../../rules/days { day_name }
import ../../rules/delivery { Delivery }
import ../../rules/holding { Holding }
import ../../rules/trip { Trip }
import ../../rules/unclaimed
import ./bag_cell { BagCell }
import ./destination { Destination }

// `children` adds to the facts about it.
pub view FoundBag(holding: Holding, children: view()) {
  <div class="found">
    for bag in unclaimed.outsides if bag.id == holding.bag { <BagCell bag={bag} is_given={true}/> }
    <dl class="facts">
      <Fact label="{if holding.stage == :waiting { "Lands" } else { "Landed" }} in Amsterdam">
        {day_name(holding.lands)}
      </Fact>
      children()
    </dl>
  </div>
}

pub view Whereabouts(trip: Trip, delivery: Delivery?, label: Str = "Deliver to") {
  <Fact label={label}><Destination trip={trip} stop={delivery?.stop}/></Fact>
  <Fact label="Evening of">
    if delivery is some(planned) { {day_name(planned.day)} } else { "To arrange" }
  </Fact>
}

view Fact(label: Str, children: view()) {
  <div><dt>{label}</dt><dd>children()</dd></div>
}
