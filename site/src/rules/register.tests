import ./contact { Contact }

fn register_of(references: [Str]) -> Register {
  var register = Register()
  for reference in references { register.keep(Report { reference }) }
  register
}

test "a reference that's in use is passed over, even at the end of five digits" {
  register = register_of(["AMS-00007", "AMS-00008", "AMS-99999"])
  expect [6, 7, 99_999].map(serial => register.new_reference(serial))
    == ["AMS-00006", "AMS-00009", "AMS-100000"]
}

test "a report that's kept again keeps its place, and one with no reference isn't kept" {
  var register = register_of(["AMS-2", "", "AMS-1"])
  register.keep(Report { reference: "AMS-2", contact: Contact { name: "Bo" } })
  read_back = json.decode_saved<Register>(json.encode(register))
  expect read_back.cases.map((reference, case) => "{reference} {case.report.contact.name}")
    == ["AMS-2 Bo", "AMS-1 "]
}

test "a report is found by its own reference and details, whatever their case and spaces" {
  var register = register_of(["AMS-00001"])
  register.keep(Report { reference: "AMS-00002", contact: Contact { phone_or_email: "bo@x.nl" } })
  found = register.find(each("AMS-00002", " ams - 000 02 "), each("BO @x.nl", "2580", " 25 80"))
  expect found?.reference == "AMS-00002"
  for (reference, entry) in [
    ("AMS-00001", "bo@x.nl"), ("AMS-00001", ""), ("AMS-00002", " "), ("AMS-0000", "2580"),
    ("", "2580"), ("", "bo@x.nl"), ("AMS-00002", "25800"),
  ] {
    expect register.find(reference, entry) is none
  }
}

test "an erased report's reference isn't given out again, and the rest keep their order" {
  var register = register_of(["AMS-00007", "AMS-00003", "AMS-00005"])
  register.erase("AMS-00007")
  expect register.new_reference(7) == "AMS-00008"
  expect register.cases.keys() == ["AMS-00003", "AMS-00005"]
}
