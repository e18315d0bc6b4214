// A report's way between the form and the register.
import ../airport_clock
import ../cabinet
import ./entering
import ./report
import ./screen
import ./undo

pub fn finish() {
  // All tabs share the one form, so no other report can take this before hers is in the register.
  cabinet.refresh()
  (unused, tonight) = (cabinet.register.new_reference(Random.below(100_000)), airport_clock.tonight)
  report.change_unless_closed(it => it.finish(unused, tonight))
}

// Empties the form, unless it has a report to keep that can't be saved. Returns whether it did.
pub fn put_away() -> Bool {
  entering.enter()
  hers = report.latest()
  if not hers.reference.is_empty() and not cabinet.change(it => it.keep(hers)) { return false }
  erase()
  true
}

// Puts a report back on the empty form. Returns false if the details don't match one.
pub fn bring_back(reference_typed: Str, entry: Str) -> Bool {
  cabinet.refresh()
  found = cabinet.register.find(reference_typed, entry) else return false
  undo.withdraw()

  // Another tab may have just put a report on the form.
  report.change_unless_closed(it => if it.is_empty() { it = found })
  true
}

// Empties the form, and keeps nothing.
pub fn erase() {
  screen.clear()
  report.erase_from_storage()
}
