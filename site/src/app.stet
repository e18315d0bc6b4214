// A form for reporting a bag that never arrived.
import icons { Icon }
import widgets/tooltips
import ./views/bag_step { BagStep }
import ./views/drawing { Fabrics }
import ./views/search_panel { SearchPanel }

view Page() {
  <header class="signboard">
    <span class="pictogram"><Icon name={icons.luggage}/></span>
    <h1>"Missing bag " <span lang="nl">"Vermiste bagage"</span></h1>
  </header>
  <div class="hall">
    <main class="step"><BagStep/></main>
    <SearchPanel/>
  </div>
  <Fabrics/>
  <tooltips.Tooltips/>
}
