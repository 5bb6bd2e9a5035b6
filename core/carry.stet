// Carries what's held into a new period. The groups are built again from nothing, so they keep
// neither the names nor the room of owners who have left.

import ./group { Group }
import ./groups { Groups }
import ./peak { Peak, When }
import ./snapshot { Snapshot }

pub fn into_new_period(groups: Groups, start: When) -> Groups {
  proved require start.step > 0
  claim result.total() == groups.total()
  claim every name: Text {
    was = groups.group(name)
    if was.total > 0 {
      starts_from(result.group(name), was, start)
    } else {
      not result.by_name.has(name)
    }
  }

  var carried = Groups()
  for name, members in groups.by_name {
    if members.total > 0 { carried.add_whole(name, restarted(members, start)) }
  }

  carried
}

// A new group, whose owners gain all that they hold in one update.
fn restarted(members: Group, start: When) -> Group {
  proved require start.step > 0 and members.total > 0
  claim starts_from(result, members, start)

  var carried = Group()
  for owner, amount in Snapshot(members, :now).by_owner {
    carried.gain(owner, amount, start.step, shared_peak: 0)
  }

  carried.end_update(start)
  carried
}

// The group holds what it did, and that's its peak.
pub spec fn starts_from(members: Group, before: Group, start: When) -> Bool {
  members.total == before.total
    and members.peak == Peak { amount: before.total, when: start }
    and members.is_older_than(start.step + 1)
    and every owner: Text { members.amount(owner, :now) == before.amount(owner, :now) }
}
