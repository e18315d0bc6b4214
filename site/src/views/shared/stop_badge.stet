// A stop on her trip has the same letter and color wherever it's shown.

pub const hue_count = 6

const letters = "ABCDEFGHIJKLMNOPQRSTUVWXYZ"

pub fn stop_letter(stop: Size) -> Text { "{Char(letters.bytes[stop % letters.size])}" }

pub view StopBadge(stop: Size) {
  <span class="stop-badge stop-{stop % hue_count}" aria-hidden="true">{stop_letter(stop)}</span>
}
