// The offer to put back the stays that she has just removed.
import widgets/toasts
import ../rules/record { Report }
import ../rules/trip { Stay }
import ./report
import ./stays

// The stays that Undo would put back, oldest first, and the report as the last removal left it.
var removed_stays = List<Stay>()
var after_removal = Report {}

// An offer that's still showing takes this stay in too.
internal fn offer(removed: Stay) {
  if not show_offer.running { @removed_stays.clear() }
  @removed_stays.push(removed)
  @after_removal = report.current
  show_offer()
}

internal fn withdraw() { show_offer.stop() }

// The other tab may have erased the report, so anything but a press ends the offer.
internal fn hear_other_tab(latest: Report) {
  if latest != (Report { ..@after_removal, last_used: latest.last_used }) { withdraw() }
}

action show_offer() {
  restart if running

  removed = copy @removed_stays
  if await toasts.show_with_button("{removed.size.with_noun("stay", "stays")} removed.", "Undo") {
    for stay in reverse removed { stays.put_back(stay) }
  }
}
