// Reads statements in larger units, for unit_claims.stet.

import whoheld { InUnits, NotAdjacent, Statement, Unit }

pub fn for_both(first: Statement, second: Statement, unit: Unit) -> InUnits fails NotAdjacent {
  first.join(second).in_units(unit)
}
