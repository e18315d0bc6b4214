// The two things that she has on paper: her flights and her bag receipt.
import icons { Icon }
import text_search
import widgets/combobox { Option }
import ../form/answering
import ../form/entering
import ../form/report
import ../rules/flights { Route }
import ../rules/tags { Tag }
import ../rules/unentered { Unentered }
import ./chip_field { ChipField }
import ./question_card { QuestionCard }

// One of the unclaimed bags has this tag, so that a visitor can see what an exact match does.
const sample_tag = "KL 482913"

pub view FlightsStep() {
  <p class="welcome">
    <strong>"We're sorry your bag didn't arrive. Let's find it. "</strong>
    "Answer what you can, in any order. A blank or a “Not sure” never rules out a bag."
  </p>
  <QuestionCard
    question={:flights}
    hint="Search by city or flight number, and add every leg of your trip."
  >
    <FlightPicker/>
    <RouteLine/>
    if report.answers.origin() is some(origin) { <OriginQuestion city={origin.city}/> }
  </QuestionCard>
  <QuestionCard
    question={:tag}
    hint="It's on the sticker you got at check-in, often on your boarding pass."
  >
    <TagField/>
  </QuestionCard>
}

view FlightPicker() {
  var search = ""

  <ChipField
    aria-label="Your flights"
    placeholder="Lisbon, Paris, KL 1406…"
    no_options="Not in our timetable. Press Enter to add it anyway."
    chosen={report.answers.flights.map(number => option_for(number))}
    options={options_matching(@search)}
    on.search={@search = value}
    on.type={entering.set_unentered(value.map(words => Unentered.flight(words)))}
    on.change={answering.set_flights(value)}
  />
}

fn option_for(number: Str) -> Option {
  flight = flights.find_flight(number) else return Option { value: number, label: number }
  Option { value: number, label: "{number} · {flight.from.city} to {flight.to.city}" }
}

fn options_matching(search: Str) -> List<Option> {
  if flights.find_flight(search) is some(flight) { return [option_for(flight.number)] }
  suggested = flights.timetable
    .map(flight => option_for(flight.number))
    .filter(option => text_search.contains(option.label.replace(" ", ""), search.replace(" ", "")))
  if suggested.is_empty() { return [] }

  // Enter takes the first option, so that has to be her own words and not a guess at her flight.
  // The space keeps it in the list, which leaves out any value that's already chosen.
  label = if search.is_blank() { "None of these" } else { "“{search.trim()}”, as typed" }
  [Option { value: "{search} ", label }] + suggested
}

view RouteLine() {
  numbers = report.answers.flights
  route = Route.of(numbers)
  unknown = numbers.filter(number => flights.find_flight(number) is none)

  if not route.stops.is_empty() {
    <ol class="route" aria-label="Your route">
      for position, stop in route.stops key position {
        <li><strong>"{stop.code} "</strong><small>{stop.city}</small></li>
      }
    </ol>
  }
  if not unknown.is_empty() {
    <p class="hint">
      "We don't know {unknown.join(" or ")}, so we'll keep looking at every airport."
    </p>
  } else if not numbers.is_empty() and not route.is_whole {
    <p class="hint">
      "Until your flights join up to Amsterdam, we'll keep looking at every airport."
    </p>
  }
}

view OriginQuestion(city: Str) {
  answer = report.answers.is_origin_right

  <div class="origin" role="group" aria-labelledby="origin-question">
    <strong id="origin-question">"Did you check your bag in at {city}?"</strong>
    for (label, is_right) in [("Yes", true), ("No", false)] key label {
      <button
        class="plain tile"
        aria-pressed={answer == is_right}
        on.click={answering.answer_origin(is_right)}
      >
        {label}
      </button>
    }
    <p class="hint" role="status">
      match answer {
        none => "Until you say, we'll keep looking at every airport."
        some(true) => "Then that's your bag's whole route."
        some(
          false
        ) => "Which flight took you to {city}? Add it above. Until then, we'll keep looking at every airport."
      }
    </p>
  </div>
}

view TagField() {
  <div class="tag-field">
    <div class="stack">
      <input
        aria-label="Tag number"
        aria-describedby="tag-note"
        autocomplete="off"
        autocapitalize="characters"
        spellcheck="false"
        value={report.answers.tag}
        on.input={answering.change_answers(it => it.tag = copy value)}
      />
      <p id="tag-note" class="hint">
        if report.tagged_bag is some(bag) {
          <Icon name={icons.circle_check}/>
          " A bag with this tag is in {bag.held_at.city}."
        } else if Tag.read(report.answers.tag) is not none {
          "No bag has just this tag yet. Tags do get torn off, so carry on."
        } else if report.answers.tag.is_blank() {
          "Two letters and six digits, or ten digits."
        } else {
          "That isn't a whole number yet. It has two letters and six digits, or ten digits."
        }
      </p>
    </div>
    <div class="receipt" role="img" aria-label="A sample receipt, with the number {sample_tag}">
      <small>"SAMPLE · TO AMS"</small>
      <span class="barcode"></span>
      <mark>{sample_tag}</mark>
    </div>
  </div>
}
