// Everything that the passenger sees: the form, a step at a time, and the search beside it.
import icons { Icon }
import router
import widgets/tabs
import ../form/answering
import ../form/report
import ../form/screen
import ../rules/register { Refusal }
import ../steps { Step }
import ./bag_step { BagStep }
import ./contents_step { ContentsStep }
import ./finish_step { FinishStep }
import ./flights_step { FlightsStep }
import ./search_panel { SearchPanel }
import ./stays_step { StaysStep }

pub view Passenger() {
  <div class="hall">
    <main>
      <tabs.Tabs
        id="steps"
        class="steps"
        aria-label="Steps"
        items={Step.all}
        selected={steps.current}
        on.select={router.step("?step={value.name}")}
      >
        view label(step) {
          <span class="step-number" aria-hidden="true">"{Int(step) + 1}"</span>
          {step.label}
          if report.best_question is some(question) and steps.step_of(question) == step {
            <span class="beacon"></span>
          }
        }
      </tabs.Tabs>
      <tabs.Panel id="steps">
        <div id="step" class="step" tabindex="-1">
          if steps.current == :finish {
            <FinishStep/>
          } else {
            if report.is_closed { <p class="alert">{Refusal.closed.reason}</p> }
            <fieldset key={screen.fields_key} class="questions" disabled={report.is_closed}>
              match steps.current {
                :flights => <FlightsStep/>
                :bag => <BagStep/>
                :contents => <ContentsStep/>
                else => <StaysStep/>
              }
            </fieldset>
          }
          if steps.current.next() is some(next) { <Onward next={next}/> }
        </div>
      </tabs.Panel>
    </main>
    <SearchPanel/>
  </div>
}

view Onward(next: Step) {
  <div class="row">
    if report.is_empty {
      <button class="link" on.click={answering.fill_in_example()}>
        "Just looking? Fill in an example"
      </button>
    }
    <button class="primary onward end" on.click={steps.go_to(next)}>
      "Next: {next.label}"
      <Icon name={icons.arrow_right}/>
    </button>
  </div>
}
