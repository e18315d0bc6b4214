// Where the register is saved. It's apart from the form, so that her typing doesn't rewrite every
// report. While a report is on the form, the form has its latest answers.
import storage
import ./rules/register { Register }

// Erasing the form removes every key that begins as the form's does, so this one mustn't.
live saved = storage.slot("missing-bag-register", Register(), shows_notice: false)

pub live register = @saved.value

// Catches up with what another tab has only just saved.
pub fn refresh() { @saved.read_again() }

// Returns false if the change couldn't be saved. It's then taken back, or two tabs could each give
// away the same bag.
pub fn change<E>(make_change: pure fn(edit Register) fails E) -> Bool fails E {
  refresh()
  before = copy @saved.value
  @saved.change(make_change)
  if not @saved.has_failed { return true }
  @saved.set(before)
  false
}
