// A stop on her trip has the same number and color wherever it's shown.

pub const hue_count = 6

pub view StopBadge(stop: Size) {
  <span class="stop-badge stop-{stop % hue_count}" aria-hidden="true">"{stop + 1}"</span>
}
