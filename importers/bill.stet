// Reads statements in larger units, for in_units.stet. The scripts put this under `must not panic`.
// That line can't be here, since inside this project it would cover the whole package.

import whoheld { InUnits, NotAdjacent, Statement, Unit }

pub fn for_both(first: Statement, second: Statement, unit: Unit) -> InUnits fails NotAdjacent {
  first.join(second).in_units(unit)
}
