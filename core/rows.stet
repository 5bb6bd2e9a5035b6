// What a list of shares and a list of parts have in common, so that one piece of code serves both.

import ./peak { Amount }

// A row gives a figure to one of a group's owners, or to the whole group.
pub trait Row {
  spec who(self) -> (Str, Str)  // The group and the owner, which is empty for a whole group.
  figure(self) -> Amount
  set_figure(edit self, figure: Amount)
}

// What a list gives one group in all, which is 0 if it has no row for it.
pub spec fn given_to<R: Row>(rows: [R], group: Str) -> Int {
  rows.sum(row => if row.who().0 == group { row.figure() } else { 0 })
}
