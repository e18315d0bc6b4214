// The yellow sign that points at what's most worth doing next.
import icons { Icon }
import ../airport_clock
import ../form/report
import ../steps
import ./your_bag { headline }

pub view Signpost() {
  live news = if report.tagged_bag is some(bag) and not report.answers.unsure.has(:tag) {
    "We've found your tag in {bag.held_at.city}"
  } else {
    "That's enough about the bag"
  }

  if report.best_question is some(question) {
    <Sign lead="Most useful now" on.click={steps.ask(question)}>{question.prompt}</Sign>
  } else if report.holding?.state(report.trip, airport_clock.tonight) is some(state) {
    <Sign lead={headline(state)} on.click={steps.go_to(:finish)}>"See your report"</Sign>
  } else if report.is_contact_settled {
    <Sign lead="All done" on.click={steps.go_to(:finish)}>"See your report"</Sign>
  } else if report.outcomes.all(outcome => outcome.delivery is none) {
    <Sign lead={@news} on.click={steps.go_to(:stays)}>"Where can we bring it?"</Sign>
  } else {
    <Sign lead={@news} on.click={steps.go_to(:finish)}>"Finish your report"</Sign>
  }
}

view Sign(lead: Str, children: view(), ...button) {
  <button class="plain signpost" ...>
    // On a phone the belts are out of sight, so the sign carries their count.
    <span class="count" aria-hidden="true"><b>"{report.candidates.size}"</b>"left"</span>
    <span class="words"><span>"{lead} "</span><strong>children()</strong></span>
    <span class="pictogram"><Icon name={icons.arrow_right}/></span>
  </button>
}
