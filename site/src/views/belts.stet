// The unclaimed bags, on one belt for each airport. Those that can't be hers fade.
import ../rules/answers { Answers, Question }
import ../rules/flights { Airport }
import ../rules/matching { Outside }
import ../rules/rulings { Rulings }
import ../rules/unclaimed
import ./shared/drawing { BagDrawing }

pub view Belts(answers: Answers, rulings: Rulings) {
  <div class="belts">
    for airport in Airport.all {
      <div class="belt">
        <span class="code" tabindex="0" data-tip={airport.city}>{airport.code}</span>
        <ul aria-label="Held in {airport.city}">
          for bag in unclaimed.outsides if bag.held_at == airport {
            words = caption(answers, rulings, bag)
            <li
              class.candidate={matching.is_candidate(answers, rulings, bag)}
              class.hers={matching.has_exact_tag(answers, bag)}
              tabindex="0"
              aria-label={words}
              data-tip={words}
            >
              <BagDrawing look={bag.look}/>
            </li>
          }
        </ul>
      </div>
    }
  </div>
}

fn caption(answers: Answers, rulings: Rulings, bag: Outside) -> Text {
  title = bag.look.title()
  if rulings.hers == bag.id { return "{title}: this one is yours" }
  if matching.has_exact_tag(answers, bag) { return "{title}: has your tag" }
  if rulings.against(bag.id) is some(reason) { return "{title}: {reason.words}" }
  against = Question.all.filter(question => matching.counts_against(answers, question, bag))
  if against.is_empty() { return "{title}: could be yours" }
  "{title}: different {against.map(question => question.topic).join(", ")}"
}
