// The questions about how the bag looks. Each choice is a drawing of her own bag with that one
// thing changed, and pressing it a second time takes the answer back.
import ../form/answering
import ../form/report
import ../rules/answers { Answers, Question }
import ../rules/looks { Bulk, Color, Look, Marker, Pattern, Shape, Wheels }
import ./question_card { QuestionCard }
import ./shared/drawing { BagDrawing }

table Feature | question: Question | hint: Str {
  shape       | :shape             | "Pick the nearest. Press it again to take it back."
  color       | :color             | "Near shades, such as navy and black, both stay in."
  bulk        | :bulk              | "Small fits in the cabin. Large comes up to your hip."
  wheels      | :wheels            | "With four it rolls upright. With two you tilt it."
  pattern     | :pattern           | "Ridges and logos count as plain."
  marker      | :marker            | "Pick what stands out most, whatever its color."
}

pub view BagStep() {
  live sketch = report.answers.sketch()

  for feature in Feature.all {
    <QuestionCard question={feature.question} hint={feature.hint}>
      <div class="choices" class.many={feature == :color} class.few={feature is :bulk | :wheels}>
        for (label, look) in feature.choices(@sketch) key label {
          <Choice
            label={label}
            look={look}
            is_picked={look == @sketch and not report.answers.is_blank(feature.question)}
            shows_color={feature == :color}
            on.pick={answering.change_answers(it => feature.pick(look, edit it))}
          />
        }
      </div>
    </QuestionCard>
  }
}

// Each choice's label, and how her bag would look with it.
fn Feature.choices(self, sketch: Look) -> List<(Text, Look)> {
  match self {
    :shape => Shape.all.map(shape => (shape.label, Look { ..sketch, shape }))
    :color => Color.all.map(color => (color.label, Look { ..sketch, color }))
    :bulk => Bulk.all.map(bulk => (bulk.label, Look { ..sketch, bulk }))
    :wheels => Wheels.all.map(wheels => (wheels.label, Look { ..sketch, wheels }))
    :pattern => Pattern.all.map(pattern => (pattern.label, Look { ..sketch, pattern }))
    :marker => Marker.all.map(marker => (marker.label, Look { ..sketch, marker }))
  }
}

fn Feature.pick(self, picked: Look, edit answers: Answers) {
  match self {
    :shape => toggle(edit answers.shape, picked.shape)
    :color => toggle(edit answers.color, picked.color)
    :bulk => toggle(edit answers.bulk, picked.bulk)
    :wheels => toggle(edit answers.wheels, picked.wheels)
    :pattern => toggle(edit answers.pattern, picked.pattern)
    :marker => toggle(edit answers.marker, picked.marker)
  }
}

fn toggle<T: Equal + Copy + Owned>(edit answer: T?, picked: T) {
  from picked

  answer = if answer == picked { none } else { picked }
}

view Choice(label: Str, look: Look, is_picked: Bool, shows_color: Bool, on.pick) {
  <button class="plain tile" aria-pressed={is_picked} on.click={on.pick()}>
    <BagDrawing look={look} is_painted={shows_color or report.answers.color is not none}/>
    <span>{label}</span>
  </button>
}
