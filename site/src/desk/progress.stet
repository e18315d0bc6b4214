// How far her bag has got, and what an agent can do about it.
import ../rules/holding { Holding, State }
import ../rules/unclaimed
import ../views/bag_cell { BagCell }
import ./casework { Decision }

pub view StateBadge(state: State) {
  <span class="badge state" class.primary={state == :found}>{state.label}</span>
}

pub view Progress(holding: Holding, on.decide: Decision) {
  <section id="progress" class="sheet" tabindex="-1" autofocus>
    <h2>"Her bag"</h2>
    for bag in unclaimed.outsides if bag.id == holding.bag { <BagCell bag={bag}/> }
    <div class="row screen-only"><button on.click={on.decide(:release)}>"Release"</button></div>
  </section>
}
