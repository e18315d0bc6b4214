// What the agents have decided about the bags, as it bears on one report. Her screens are given
// this, so it names no other report.

// Bags go by their ids.
pub data Rulings { not_hers: List<Int> = [] }

// `words` are for her belts.
pub table Reason | words: Str {
  not_hers | "an agent has checked, and it isn't yours"
}

// Why a bag is set aside, if it is.
pub fn Rulings.against(self, bag: Int) -> Reason? {
  claim (result is not none) == @not_hers.has(bag)

  if @not_hers.has(bag) { :not_hers } else { none }
}
