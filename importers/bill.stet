// Reads statements in larger units with no way to panic, for in_units.stet.

must not panic

import whoheld { InUnits, NotAdjacent, Statement, Unit }

pub fn for_both(first: Statement, second: Statement, unit: Unit) -> InUnits fails NotAdjacent {
  first.join(second).in_units(unit)
}
