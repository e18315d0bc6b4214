// What she has typed in a field that only saves at Enter, or when she leaves it.
import time { DayNumber }
import ./days { Day }

pub type Unentered = flight(Words) | thing(Words) | dates(NewDates)

// `replaces` is the entry that she's correcting. With no text, she has deleted it.
pub data Words { text: Text, replaces: Text? = none }

// `tonight` is when she typed them, since the device may sleep before they're entered.
pub data NewDates { stay: Int, arrival: Day, checkout: Day, tonight: DayNumber }

pub fn Words.entered_in(self, entries: [Text]) -> List<Text> {
  claim @text == "" or result.has(@text)
  claim every entry in entries { entry == @replaces or result.has(entry) }
  claim every entry in result { entry == @text or entries.has(entry) }

  var entered: List<Text> = entries
  at = entries.find_where(entry => entry == @replaces) else entries.size
  if at < entered.size { _ = entered.remove(at) }
  if not @text.is_empty() and not entered.has(@text) { entered.insert(at, @text) }
  entered
}
