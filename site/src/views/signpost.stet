// The yellow sign that points at what's most worth doing next.
import icons { Icon }
import ../report
import ../steps

pub view Signpost() {
  if report.best_question is some(question) {
    <Sign lead="Most useful now" on.click={steps.ask(question)}>{question.prompt}</Sign>
  }
}

view Sign(lead: Str, children: view(), ...button) {
  <button class="plain signpost" ...>
    // On a phone the belts are out of sight, so the sign carries their count.
    <span class="count" aria-hidden="true"><b>"{report.candidates.size}"</b>"left"</span>
    <span class="words"><span>"{lead} "</span><strong>children()</strong></span>
    <span class="pictogram"><Icon name={icons.arrow_right}/></span>
  </button>
}
