// A form for reporting a bag that never arrived.
import icons { Icon }
import widgets/toasts
import widgets/tooltips
import ./views/drawing { Fabrics }
import ./views/passenger { Passenger }

view Page() {
  <header class="signboard">
    <span class="pictogram"><Icon name={icons.luggage}/></span>
    <h1>"Missing bag " <span lang="nl">"Vermiste bagage"</span></h1>
  </header>
  <Passenger/>
  <Fabrics/>
  <toasts.ToastList/>
  <tooltips.Tooltips/>
}
