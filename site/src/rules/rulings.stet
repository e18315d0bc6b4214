// What the agents have decided about the bags, as it bears on one report. Her screens are given
// this, so it names no other report.

// Bags go by their ids. `taken` has every bag that any report has been given, and `hers` is this
// one's.
pub data Rulings { not_hers: List<Int> = [], taken: List<Int> = [], hers: Int? = none }

// `words` are for her belts.
pub table Reason | words: Str {
  not_hers       | "an agent has checked, and it isn't yours"
  taken          | "set aside for another passenger"
  hers_is_found  | "yours has been found"
}

// Why a bag is set aside, if it is.
pub fn Rulings.against(self, bag: Int) -> Reason? {
  claim (result is none)
    == if @hers is some(hers) {
      bag == hers
    } else {
      not @not_hers.has(bag) and not @taken.has(bag)
    }

  if @hers is some(hers) {
    return if bag == hers { none } else { :hers_is_found }
  }

  if @taken.has(bag) { :taken } else if @not_hers.has(bag) { :not_hers } else { none }
}
