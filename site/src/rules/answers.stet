// The questions about a bag, and what the passenger has said to each.
import ./flights { Airport, Route }
import ./looks { Bulk, Color, Look, Marker, Pattern, Shape, Wheels }

pub table Question | topic: Str   | prompt: Str {
  flights          | "route"      | "Which flights did you take?"
  tag              | "tag number" | "What's the number on your bag receipt?"
  shape            | "shape"      | "What kind of bag is it?"
  color            | "color"      | "What color is it, mostly?"
  bulk             | "size"       | "How big is it?"
  wheels           | "wheels"     | "Does it have wheels?"
  pattern          | "pattern"    | "Does it have a pattern?"
  marker           | "markings"   | "Did you add anything to know it by?"
  contents         | "contents"   | "What did you pack?"
}

// A question in `unsure` is a guess if it has an answer, and otherwise means "I don't know".
pub data Answers {
  tag: Text = "",
  flights: List<Text> = [],
  // Whether she checked her bag in where those flights begin. It's none until she says.
  is_origin_right: Bool? = none,
  shape: Shape? = none,
  color: Color? = none,
  bulk: Bulk? = none,
  wheels: Wheels? = none,
  pattern: Pattern? = none,
  marker: Marker? = none,
  contents: List<Text> = [],
  unsure: List<Question> = [],
}

pub fn Answers.is_blank(self, question: Question) -> Bool {
  match question {
    :tag => @tag.is_blank()
    :flights => @flights.is_empty()
    :shape => @shape is none
    :color => @color is none
    :bulk => @bulk is none
    :wheels => @wheels is none
    :pattern => @pattern is none
    :marker => @marker is none
    :contents => @contents.is_empty()
  }
}

// The claims about blank answers rest on `is_blank`, so this says what it has to be.
pub proof fn blank_means_unanswered(answers: Answers) {
  claim answers.is_blank(:flights) == (answers.flights.size == 0)
  claim answers.is_blank(:tag) == answers.tag.is_blank()
  claim answers.is_blank(:shape) == (answers.shape is none)
  claim answers.is_blank(:color) == (answers.color is none)
  claim answers.is_blank(:bulk) == (answers.bulk is none)
  claim answers.is_blank(:wheels) == (answers.wheels is none)
  claim answers.is_blank(:pattern) == (answers.pattern is none)
  claim answers.is_blank(:marker) == (answers.marker is none)
  claim answers.is_blank(:contents) == (answers.contents.size == 0)
}

pub fn Answers.set_unsure(edit self, question: Question, is_unsure: Bool) {
  claim @unsure.has(question) == is_unsure
  claim every other: Question {
    other == question or @unsure.has(other) == old @unsure.has(other)
  }

  claim identical(self, Answers { ..old self, unsure: @unsure })

  @unsure.retain(other => other != question)
  if is_unsure { @unsure.push(question) }
}

// What she said of where her flights began only goes for the flights that she said it of.
pub fn Answers.set_flights(edit self, numbers: List<Text>) {
  claim @flights == numbers
  claim @is_origin_right == if numbers == old @flights { old @is_origin_right } else { none }

  if numbers != @flights { @is_origin_right = none }
  @flights = numbers
}

// Where her flights begin, once they join up. It's what she's asked to confirm.
pub fn Answers.origin(self) -> Airport? {
  route = Route.of(@flights)
  if route.is_whole { route.stops.first() } else { none }
}

// Flights that join up may still lack their first leg, so they're only whole once she says so.
pub fn Answers.route(self) -> Route {
  route = Route.of(@flights)
  Route { ..route, is_whole: route.is_whole and @is_origin_right == true }
}

// Her bag as she has described it so far. An ordinary suitcase fills the gaps, so this is only for
// drawing.
pub fn Answers.sketch(self) -> Look {
  Look {
    shape: @shape else :hard_case,
    color: @color else :silver,
    bulk: @bulk else :large,
    wheels: @wheels else :zero,
    pattern: @pattern else :plain,
    marker: @marker else :nothing,
  }
}
