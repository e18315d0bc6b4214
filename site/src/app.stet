// A form for reporting a bag that never arrived.
import icons { Icon }
import widgets/tooltips
import ./rules/answers { Answers }
import ./views/belts { Belts }
import ./views/drawing { Fabrics }

view Page() {
  <header class="signboard">
    <span class="pictogram"><Icon name={icons.luggage}/></span>
    <h1>"Missing bag " <span lang="nl">"Vermiste bagage"</span></h1>
  </header>
  <main><Belts answers={Answers {}}/></main>
  <Fabrics/>
  <tooltips.Tooltips/>
}
