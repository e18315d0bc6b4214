// A stop on her trip has the same letter and color wherever it's shown.
import ../rules/trip { Trip }

pub const hue_count = 6

const letters = "ABCDEFGHIJKLMNOPQRSTUVWXYZ"

pub fn stop_letter(stop: Size) -> Text { "{Char(letters.bytes[stop % letters.size])}" }

pub view StopBadge(stop: Size) {
  <span class="stop-badge stop-{stop % hue_count}" aria-hidden="true">{stop_letter(stop)}</span>
}

// Where a bag goes, which is nowhere if there's no stop that it can reach.
pub view Destination(trip: Trip, stop: Size?) {
  <span class="destination">
    if stop is some(known) {
      <StopBadge stop={known}/>
      <span class="address">{trip.place(known).address}</span>
    } else {
      <span class="stop-badge" aria-hidden="true">"–"</span>
      <span class="address">"Kept at the airport"</span>
    }
  </span>
}
