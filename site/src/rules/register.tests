import ./answers { Answers }
import ./contact { Contact }
import ./example
import ./helpers { outside }

fn register_of(references: [Str]) -> Register {
  var register = Register()
  for reference in references { register.keep(Report { reference }) }
  register
}

test "a reference that's in use is passed over, even at the end of five digits" {
  register = register_of(["AMS-00007", "AMS-00008", "AMS-99999"])
  expect [6, 7, 99_999].map(serial => register.new_reference(serial))
    == ["AMS-00006", "AMS-00009", "AMS-100000"]
}

test "a report that's kept again keeps its place, and one with no reference isn't kept" {
  var register = register_of(["AMS-2", "", "AMS-1"])
  register.keep(Report { reference: "AMS-2", contact: Contact { name: "Bo" } })
  read_back = json.decode_saved<Register>(json.encode(register))
  expect read_back.cases.map((reference, case) => "{reference} {case.report.contact.name}")
    == ["AMS-2 Bo", "AMS-1 "]
}

test "a report is found by its own reference and details, whatever their case and spaces" {
  var register = register_of(["AMS-00001"])
  register.keep(Report { reference: "AMS-00002", contact: Contact { phone_or_email: "bo@x.nl" } })
  found = register.find(each("AMS-00002", " ams - 000 02 "), each("BO @x.nl", "2580", " 25 80"))
  expect found?.reference == "AMS-00002"
  for (reference, entry) in [
    ("AMS-00001", "bo@x.nl"), ("AMS-00001", ""), ("AMS-00002", " "), ("AMS-0000", "2580"),
    ("", "2580"), ("", "bo@x.nl"), ("AMS-00002", "25800"),
  ] {
    expect register.find(reference, entry) is none
  }
}

test "an erased report's reference isn't given out again, and the rest keep their order" {
  var register = register_of(["AMS-00007", "AMS-00003", "AMS-00005"])
  register.erase("AMS-00007")
  expect register.new_reference(7) == "AMS-00008"
  expect register.cases.keys() == ["AMS-00003", "AMS-00005"]
}

type Few = Int where 0 <= it <= 2
type Deed = finish | give | release | send | deliver | erase
data Step { deed: Deed, person: Few, bag: Few }

// All that the plain model keeps of a report.
data Row { person: Int, state: State = :searching, bag: Int? = none }

fn take_step(edit register: Register, step: Step) -> Bool {
  (reference, bag) = ("AMS-{step.person}", outside(step.bag, held_at: :amsterdam))
  {
    match step.deed {
      :finish => register.keep(Report { reference, trip: example.trip_from(0) })
      :give => register.give(reference, bag, 0, [])
      :release => register.release(reference)
      :send => register.send(reference, Dates { tonight: 0, today: 0, next_van: 0 })
      :deliver => register.deliver(reference)
      :erase => register.erase(reference)
    }
  } catch _ {
    return false
  }

  true
}

fn take_model_step(edit rows: List<Row>, edit gone: List<Int>, step: Step) -> Bool {
  at = rows.find_where(row => row.person == step.person) else {
    if step.deed == :finish { rows.push(Row { person: step.person }) }
    return step.deed == :finish
  }

  is_free = not gone.has(step.bag) and rows.all(row => row.bag != step.bag)
  match (step.deed, rows[at].state) {
    (:finish, _) => {}
    (:give, :searching) if is_free => rows[at] = Row { ..rows[at], state: :found, bag: step.bag }
    (:release, :found) => rows[at] = Row { person: step.person }
    (:send, :found) => rows[at].state = :sent
    (:deliver, :sent) => rows[at].state = :delivered
    (:erase, :searching | :delivered) => if rows.remove(at).bag is some(bag) { gone.push(bag) }
    else => return false
  }

  true
}

test "the register agrees with a plain list, and reads back as it was saved" (steps: List<Step>) {
  var register = Register(), rows = List<Row>(), gone = List<Int>()

  // Random steps seldom get far by themselves, so one bag starts out on its way.
  head_start = [Deed.finish, Deed.give, Deed.send].map(deed => Step { deed, person: 1, bag: 1 })
  for step in head_start + steps {
    expect take_step(edit register, step) == take_model_step(edit rows, edit gone, step)
    register = json.decode_saved<Register>(json.encode(register))
    var expected = List<(Text, State, Int?)>()
    for state in [State.searching, State.found, State.sent, State.delivered] {
      for row in rows {
        if row.state == state { expected.push(("AMS-{row.person}", state, row.bag)) }
      }
    }

    expect register.in_order(0)
        .map(case => (case.report.reference, case.state(0), case.holding?.bag))
      == expected
    expect register.rulings_for("").taken.sorted()
      == (gone + rows.filter_map(row => row.bag)).sorted()
  }
}

test "a bag isn't given if a report that the agent wasn't told of has its tag" {
  var register = register_of(["AMS-1"])
  for reference in ["AMS-2", "AMS-3"] {
    register.keep(Report { reference, answers: Answers { tag: "KL111111" } })
  }

  bag = outside(1, tag: "KL111111")
  expect register.rivals("AMS-2", bag) == ["AMS-3"]
  expect register.give("AMS-1", bag, 0, ["AMS-2"]) fails Refusal.unasked
  register.give("AMS-1", bag, 0, ["AMS-2", "AMS-3"])
}
