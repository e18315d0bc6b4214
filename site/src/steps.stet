// The steps of the form. The one that's showing is kept in the address, so that Back works.
import router
import ./rules/answers { Question }

pub table Step | label: Str {
  flights      | "Flights"
  bag          | "Bag"
  contents     | "Contents"
  stays        | "Delivery"
  finish       | "Finish"
}

pub live current = Step.from_name(router.query("step") else "") else :flights
pub live is_at_desk = router.query("step") == "desk"

pub fn go_to(step: Step) {
  router.push("?step={step.name}")
  Window.focus("step")
}

pub fn Step.next(self) -> Step? { Step.all.get(Int(self) + 1) }

pub table step_of(question: Question) -> Step {
  :tag or :flights => :flights
  :contents        => :contents
  else             => :bag
}

pub fn ask(question: Question) {
  step = step_of(question)
  if step != @current { router.step("?step={step.name}") }
  Window.focus("ask-{question.name}")
  Window.scroll_into_view("ask-{question.name}")
}
