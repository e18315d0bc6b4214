// The ranked matches, each with the evidence for it.
import fields
import icons { Icon }
import extra/data_table { Query }
import ../airport_clock
import ../rules/answers { Question }
import ../rules/days { day_name }
import ../rules/delivery { earliest_delivery }
import ../rules/matching { Outside }
import ../rules/ranking { Match }
import ../rules/register { Case }
import ../rules/rulings { Rulings }
import ../rules/trip { Trip }
import ../rules/unclaimed
import ../views/shared/bag_cell { BagCell }
import ../views/shared/destination { Destination }
import ./casework { Decision }

const rows_per_page = 10

data Row { rank: Int, id: Int }
pub Row is fields.Fields

const columns = [
  data_table.column("rank", "Rank", sortable: false, width: 64),
  data_table.column("bag", "Bag", cell_class: "wrap", has_data: false),
  data_table.column("evidence", "Evidence", cell_class: "wrap", has_data: false),
  data_table.column("points", "Points", numeric: true, has_data: false),
]

// These go once she has her bag.
const searching_columns = [
  data_table.column("delivery", "If it's sent on now", cell_class: "wrap", has_data: false),
  data_table.column("decide", "Decide", has_data: false),
]

pub view Matches(case: Case, trip: Trip, on.decide: Decision) {
  var shows_all = false
  var query = Query { page_size: rows_per_page }
  live rulings = casework.on_file.rulings_for(case.report.reference)
  live ranked = unclaimed.rank_for_agent(case.report.answers, @rulings, @shows_all)
  live rows = List.filled_by(@ranked.size, at => Row { rank: at + 1, id: @ranked[at].bag.id })
  live shown_columns = if case.holding is none {
    columns[..] + searching_columns
  } else {
    columns[..]
  }

  live table =
    data_table.table(@rows, row => "{row.id}", @shown_columns, @query, on.query: @query = value)

  <section id="matches" class="sheet" tabindex="-1">
    <header>
      <h2>"Ranked matches"</h2>
      <label class="screen-only">
        <input type="checkbox" role="switch" checked={edit @shows_all}/>
        "Include bags that were ruled out"
      </label>
    </header>
    <data_table.Table table={@table} label="Ranked matches" empty="No unclaimed bag fits yet.">
      view cell(row, field) {
        found = @ranked.get(row.rank - 1) else return
        match field {
          "rank" => <span class="rank" class.first={row.rank == 1}>"{row.rank}"</span>
          "bag" => <BagCell bag={found.bag} is_given={@rulings.taken.has(found.bag.id)}/>
          "evidence" => <Evidence case={case} rulings={@rulings} found={found}/>
          "points" => <span>
            <b class="points">"{found.points}"</b><span class="narrow">" points"</span>
          </span>
          "delivery" => if @rulings.taken.has(found.bag.id) {
            <small>"It can't be sent to her."</small>
          } else {
            <SoonestDelivery trip={trip} bag={found.bag}/>
          }
          else => <Choices case={case} bag={found.bag} on.decide={on.decide(value)}/>
        }
      }
    </data_table.Table>
    if @rows.size > rows_per_page { <data_table.Footer table={@table}/> }
  </section>
}

view Evidence(case: Case, rulings: Rulings, found: Match) {
  answers = case.report.answers

  <div class="evidence">
    if found.has_exact_tag { <span class="badge exact">"Exact tag"</span> }
    if found.contents_fit {
      <span class="badge fit"><Icon name={icons.package_check}/>"Contents fit"</span>
    }
    if not found.is_candidate { <span class="badge">"Ruled out"</span> }
    if set_aside_as(case, rulings, found.bag.id) is some(reason) {
      <span class="badge aside">{reason}</span>
    }
    for question in Question.all if question != :tag or not found.has_exact_tag {
      topic = question.topic + if answers.unsure.has(question) { " (a guess)" } else { "" }
      match matching.compare(answers, question, found.bag) {
        :same => <span class="badge success">"Same {topic}"</span>
        :close => <span class="badge warning">"Close {topic}"</span>
        :different => <span class="badge danger">"Other {topic}"</span>
        :unknown => {}
      }
    }
    for position, item in found.items_found key position {
      <span class="badge inside">"Similar item: {item}"</span>
    }
  </div>
}

fn set_aside_as(case: Case, rulings: Rulings, bag: Int) -> Text? {
  if case.holding?.bag == bag { return "Hers" }
  if casework.on_file.holder_of(bag) is some(holder) { return "Given to {holder}" }
  if rulings.taken.has(bag) { return "Delivered to its owner" }
  if case.not_hers.has(bag) { return "Not hers" }
  if case.holding is none { none } else { "Hers is found" }
}

view SoonestDelivery(trip: Trip, bag: Outside) {
  lands = bag.lands(airport_clock.next_van)
  delivery = earliest_delivery(trip, lands)

  <div class="soonest">
    <span class="narrow">"If it's sent on now"</span>
    <Destination trip={trip} stop={delivery?.stop}/>
    <small>
      "Lands {day_name(lands)}"
      if delivery is some(planned) { ", delivered {day_name(planned.day)}" }
    </small>
  </div>
}

view Choices(case: Case, bag: Outside, on.decide: Decision) {
  <div class="choices screen-only">
    <button aria-label="It's hers: {bag.reference()}" on.click={on.decide(:give(bag))}>
      "It's hers"
    </button>
    if case.not_hers.has(bag.id) {
      <button aria-label="Take back: {bag.reference()}" on.click={on.decide(:take_back(bag))}>
        "Take back"
      </button>
    } else {
      <button aria-label="Not hers: {bag.reference()}" on.click={on.decide(:not_hers(bag))}>
        "Not hers"
      </button>
    }
  </div>
}
