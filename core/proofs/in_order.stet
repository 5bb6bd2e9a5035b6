// What a batch's log means, for undoing the batch and for finishing it.

part of in_order

// The trail has the groups as they were before each change, and then as they are after the last.
spec fn leads_back(trail: [Groups], changes: [Change], log: [Holding?]) -> Bool {
  trail.size == changes.size + 1 and changes.size <= log.size and every at, change in changes {
    (group, owner, net) = change.parts()
    if log[at] is some(before) {
      trail[at + 1].can_undo(group, owner, net, before, trail[at])
    } else {
      identical(trail[at + 1], trail[at])
    }
  }
}

spec fn no_change() -> Change { :gain("", "", 0) }

// `waiting` is the batch without the changes that have been made, and it takes from nobody.
spec fn are_waiting(waiting: [Change], changes: [Change], log: [Holding?]) -> Bool {
  waiting.size == changes.size and changes.size <= log.size and every at, change in waiting {
    change.net() >= 0 and change == if log[at] is none { changes[at] } else { no_change() }
  }
}

spec fn gains_in(changes: [Change], group: Str) -> Bool {
  changes.any(change => change is :gain(name, _, _) and name == group)
}

proof fn waiting_only_adds(waiting: [Change]) {
  require every change in waiting { change.net() >= 0 }
  claim net_of_all(waiting) >= 0
}

proof fn nothing_is_waiting(waiting: [Change]) {
  require every change in waiting { change.net() == 0 }
  claim net_of_all(waiting) == 0
  claim every group: Text, owner: Text { net_of_owner(waiting, group, owner) == 0 }
}
