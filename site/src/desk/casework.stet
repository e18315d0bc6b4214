// The register as the desk sees it, and what an agent can do to it.
import ../cabinet
import ../report
import ../rules/matching { Outside }
import ../rules/register { Refusal, Register }

// It includes the report on the form, as it now stands.
pub live on_file = {
  var all = copy cabinet.register
  all.keep(report.current)
  all
}

pub type Decision = not_hers(Outside) | take_back(Outside)

// Returns the reason if it's refused.
pub fn carry_out(reference: Str, decision: Decision) -> Text? {
  match decision {
    :not_hers(bag) => change(it => it.set_not_hers(reference, bag, true))
    :take_back(bag) => change(it => it.set_not_hers(reference, bag, false))
  }
}

// Each decision is judged by what's saved now, and not by what this tab last drew.
fn change(decide: pure fn(edit Register) fails Refusal) -> Text? {
  on_form = report.latest()
  _ = cabinet.change(it => {
    it.keep(on_form)
    decide(edit it)
  }) catch refusal {
    return refusal.reason
  }

  none
}
