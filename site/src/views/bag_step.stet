// The questions about how the bag looks. Each choice is a drawing of her own bag with that one
// thing changed, and pressing it a second time takes the answer back.
import ../form/answering
import ../form/report
import ../rules/looks { Bulk, Color, Look, Marker, Pattern, Shape, Wheels }
import ./question_card { QuestionCard }
import ./shared/drawing { BagDrawing }

pub view BagStep() {
  live sketch = report.answers.sketch()

  <QuestionCard question={:shape} hint="Pick the nearest. Press it again to take it back.">
    <div class="choices">
      for shape in Shape.all {
        <Choice
          label={shape.label}
          look={Look { ..@sketch, shape }}
          is_picked={report.answers.shape == shape}
          on.pick={answering.change_answers(it => toggle(edit it.shape, shape))}
        />
      }
    </div>
  </QuestionCard>
  <QuestionCard question={:color} hint="Near shades, such as navy and black, both stay in.">
    <div class="choices many">
      for color in Color.all {
        <Choice
          label={color.label}
          look={Look { ..@sketch, color }}
          is_picked={report.answers.color == color}
          shows_color={true}
          on.pick={answering.change_answers(it => toggle(edit it.color, color))}
        />
      }
    </div>
  </QuestionCard>
  <QuestionCard question={:bulk} hint="Small fits in the cabin. Large comes up to your hip.">
    <div class="choices few">
      for bulk in Bulk.all {
        <Choice
          label={bulk.label}
          look={Look { ..@sketch, bulk }}
          is_picked={report.answers.bulk == bulk}
          on.pick={answering.change_answers(it => toggle(edit it.bulk, bulk))}
        />
      }
    </div>
  </QuestionCard>
  <QuestionCard question={:wheels} hint="With four it rolls upright. With two you tilt it.">
    <div class="choices few">
      for wheels in Wheels.all {
        <Choice
          label={wheels.label}
          look={Look { ..@sketch, wheels }}
          is_picked={report.answers.wheels == wheels}
          on.pick={answering.change_answers(it => toggle(edit it.wheels, wheels))}
        />
      }
    </div>
  </QuestionCard>
  <QuestionCard question={:pattern} hint="Ridges and logos count as plain.">
    <div class="choices">
      for pattern in Pattern.all {
        <Choice
          label={pattern.label}
          look={Look { ..@sketch, pattern }}
          is_picked={report.answers.pattern == pattern}
          on.pick={answering.change_answers(it => toggle(edit it.pattern, pattern))}
        />
      }
    </div>
  </QuestionCard>
  <QuestionCard question={:marker} hint="Pick what stands out most, whatever its color.">
    <div class="choices">
      for marker in Marker.all {
        <Choice
          label={marker.label}
          look={Look { ..@sketch, marker }}
          is_picked={report.answers.marker == marker}
          on.pick={answering.change_answers(it => toggle(edit it.marker, marker))}
        />
      }
    </div>
  </QuestionCard>
}

fn toggle<T: Equal + Copy + Owned>(edit answer: T?, picked: T) {
  from picked

  answer = if answer == picked { none } else { picked }
}

view Choice(label: Str, look: Look, is_picked: Bool, shows_color: Bool = false, on.pick) {
  <button class="plain tile" aria-pressed={is_picked} on.click={on.pick()}>
    <BagDrawing look={look} is_painted={shows_color or report.answers.color is not none}/>
    <span>{label}</span>
  </button>
}
