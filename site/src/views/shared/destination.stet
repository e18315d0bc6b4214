// Where a bag goes, which is nowhere if there's no stop that it can reach.
import ../../rules/trip { Trip }
import ./stop_badge { StopBadge }

pub view Destination(trip: Trip, stop: Size?) {
  <span class="destination">
    if stop is some(known) {
      <StopBadge stop={known}/>
      <span class="address">{trip.place(known).address}</span>
    } else {
      <span class="stop-badge" aria-hidden="true">"–"</span>
      <span class="address">"Kept at the airport"</span>
    }
  </span>
}
