// What this tab's screen holds that isn't in the report.
import ./undo

// The fields are drawn afresh whenever this changes, which drops all that they hold for themselves.
pub var fields_key = 0

internal fn redraw_fields() { @fields_key += 1 }

// Drops all of it, such as a refused date, an address that Undo would put back, and the browser's
// own record of what was typed.
internal fn clear() {
  undo.withdraw()
  redraw_fields()
}
