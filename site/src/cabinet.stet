// Where the register is saved. It's apart from the form, so that her typing doesn't rewrite every
// report. While a report is on the form, the form has its latest answers.
import storage
import ./rules/register { Register }

// Erasing the form removes every key that begins as the form's does, so this one mustn't.
live saved = storage.slot("missing-bag-register", Register())

pub live register = @saved.value

// Catches up with what another tab has only just saved.
pub fn refresh() { @saved.read_again() }

// Returns whether the change was saved.
pub fn change<E>(make_change: pure fn(edit Register) fails E) -> Bool fails E {
  @saved.change(make_change)
  not @saved.has_failed
}
