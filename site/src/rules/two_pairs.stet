// What "Contents fit" asks of her list, and the steps which prove that ranking.stet's quicker test
// comes to the same. None of this runs.
import ./contents { is_same_thing, is_suggestion }
import ./typing { comparable }

// Two different entries in her own words each match a thing of their own.
pub spec fn has_two_pairs(listed: [Text], logged: [Text]) -> Bool {
  opaque

  any one in listed {
    any other in listed {
      not is_suggestion(one)
        and not is_suggestion(other)
        and comparable(one) != comparable(other)
        and any i in 0..logged.size {
          any j in 0..logged.size {
            i != j and is_same_thing(one, logged[i]) and is_same_thing(other, logged[j])
          }
        }
    }
  }
}

pub spec fn names_two(listed: [Text], logged: [Text]) -> Bool {
  any i in 0..logged.size {
    any j in 0..i {
      listed.any(item => is_same_thing(item, logged[i]))
        and listed.any(item => is_same_thing(item, logged[j]))
    }
  }
}

pub proof fn count_reaches_two(listed: [Text], logged: [Text]) {
  claim (logged.count(thing => listed.any(item => is_same_thing(item, thing))) >= 2)
    == names_two(listed, logged)

  if logged.size > 0 { count_reaches_two(listed, logged[..logged.size - 1]) }
}

pub proof fn two_each_make_two_pairs(found: [Text], logged: [Text]) {
  require found.size > 0
  require every item in found {
    not is_suggestion(item) and logged.any(thing => is_same_thing(item, thing))
  }

  claim if found.any(item => comparable(item) != comparable(found[0]))
      and names_two(found, logged) {
    has_two_pairs(found, logged)
  }

  // Two entries that differ have no pair of things only if both name the same one, and no other.
  other = found.first_where(item => comparable(item) != comparable(found[0])) else return
  i = logged.find_where(thing => is_same_thing(found[0], thing)) else return
  j = logged.find_where(thing => is_same_thing(other, thing)) else return
  if i != j { return }
  prove every third in found {
    every k in 0..logged.size {
      if k != i and is_same_thing(third, logged[k]) { has_two_pairs(found, logged) }
    }
  }
}

pub proof fn two_pairs_take_two_each(found: [Text], logged: [Text]) {
  require has_two_pairs(found, logged)
  require every item in found { comparable(item) returns _ }
  claim names_two(found, logged)
  claim any item in found { comparable(item) != comparable(found[0]) }
}
