// Reads one owner's or one group's figures from a tracker, for tracker_reads.stet.

import whoheld { Peak, Tracker }

pub fn of_owner(memory: Tracker, group: Str, owner: Str) -> (Int, Int, Int) {
  (
    memory.held(group, owner),
    memory.held_at_peak(group, owner),
    memory.held_at_group_peak(group, owner),
  )
}

pub fn of_group(memory: Tracker, group: Str) -> (Int, Peak) {
  (memory.group_total(group), memory.group_peak(group))
}
