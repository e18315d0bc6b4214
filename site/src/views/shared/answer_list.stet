// What she has said about her bag, in words.
import ../../rules/answers { Answers, Question }
import ./drawing { BagDrawing }

pub view AnswerList(answers: Answers) {
  <div class="described">
    <figure><BagDrawing look={answers.sketch()} is_painted={answers.color is not none}/></figure>
    <dl class="answers">
      for question in Question.all {
        is_unsure = answers.unsure.has(question)
        <dt>{question.topic}</dt>
        if answers.is_blank(question) {
          <dd class="muted">
            if is_unsure { "Not sure" } else { "Not answered" }
          </dd>
        } else {
          <dd>
            {in_words(answers, question)}
            if is_unsure { <span class="muted">" (a guess)"</span> }
          </dd>
        }
      }
    </dl>
  </div>
}

fn in_words(answers: Answers, question: Question) -> Text {
  match question {
    :flights => answers.flights.join(", ")
    :tag => answers.tag.upper_ascii()
    :shape => answers.shape?.label else ""
    :color => answers.color?.label else ""
    :bulk => answers.bulk?.label else ""
    :wheels => answers.wheels?.label else ""
    :pattern => answers.pattern?.label else ""
    :marker => answers.marker?.label else ""
    :contents => answers.contents.join(", ")
  }
}
