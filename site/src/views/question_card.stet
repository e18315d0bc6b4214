// The frame round each question, with its "Not sure" switch. The most useful one is highlighted.
import icons { Icon }
import ../form/answering
import ../form/report
import ../rules/answers { Question }

pub view QuestionCard(question: Question, hint: Str, children: view()) {
  live is_unsure = report.answers.unsure.has(question)
  live is_best = report.best_question == question

  <section
    id="ask-{question.name}"
    class="sheet question"
    class.best={@is_best}
    class.unsure={@is_unsure}
    aria-labelledby="prompt-{question.name}"
    tabindex="-1"
  >
    if @is_best {
      <span class="flag"><Icon name={icons.arrow_down}/>"Most useful now"</span>
    }
    <header>
      <h2 id="prompt-{question.name}">{question.prompt}</h2>
      <button
        class="not-sure"
        aria-label="Not sure of the {question.topic}"
        aria-pressed={@is_unsure}
        on.click={answering.set_unsure(question, not @is_unsure)}
      >
        <Icon name={if @is_unsure { icons.check } else { icons.circle_question_mark }}/>
        "Not sure"
      </button>
      <p class="hint">
        if not @is_unsure {
          {hint}
        } else if report.answers.is_blank(question) {
          "That's fine. Skip it, or make a guess."
        } else {
          "Noted as a guess. It won't rule out any bag."
        }
      </p>
    </header>
    children()
  </section>
}
