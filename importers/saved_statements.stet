// Saves each type of answer that came with periods and units. saved_statements/ has the layout that
// this program recorded then, and it can't be released if one of those types has moved or changed.

import bytes { Bytes }
import whoheld { GroupPart, InUnits, Tracker, Unit }

data Bill { unit: Unit, rounded: InUnits, parts: List<GroupPart> }
Bill is Bytes { is_saved = true }

fn main() {
  var memory = Tracker()
  memory.gain("web", "cache", 2500)
  day = memory.close_period()
  bill = Bill { unit: 1000, rounded: day.in_units(1000), parts: day.parts_at_peak() }
  Console.print("{bytes.try_decode<Bill>(bytes.encode(bill)) == bill}")
}
