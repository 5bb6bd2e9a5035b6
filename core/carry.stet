// Carries what's held into a new period. The groups are built again from nothing, so they keep
// neither the names nor the room of owners who have left.

import ./group { Group }
import ./groups { Groups }
import ./peak { Peak, When }
import ./snapshot { Snapshot }

pub fn into_new_period(groups: Groups, start: When) -> Groups {
  proved require start.step > 0
  claim is_carried(result, groups, start)

  var carried = Groups()
  for name, members in groups.by_name {
    invariant carried.total() + _rest.entry_list().sum(entry => entry.value.total) == groups.total()
    invariant every group: Text {
      was = groups.group(group)
      if was.total > 0 and not _rest.has(group) {
        starts_from(carried.group(group), was, start)
      } else {
        not carried.by_name.has(group)
      }
    }

    if members.total > 0 { carried.add_whole(name, restarted(members, start)) }
  }

  carried
}

// A new group, whose owners gain all that they hold in one update.
fn restarted(members: Group, start: When) -> Group {
  proved require start.step > 0 and members.total > 0
  claim starts_from(result, members, start)

  held = Snapshot(members, :now)
  var carried = Group()
  for owner, amount in held.by_owner {
    invariant carried.is_ready_for(start.step, 0) and carried.peak == Peak {}
    invariant carried.total + _rest.entry_list().sum(entry => entry.value) == held.total
    invariant every name: Text {
      carried.amount(name, :now) == if _rest.has(name) { 0 } else { held.held(name) }
    }

    // A gain saves the owner's share of an earlier peak. A new group has none in any, and step 0 is
    // always earlier. The new period's peak is at this very step, so it reads what's now held.
    carried.gain(owner, amount, start.step, shared_peak: 0)
  }

  carried.end_update(start)
  carried
}

// Just the groups that hold something are kept.
pub spec fn is_carried(groups: Groups, before: Groups, start: When) -> Bool {
  groups.total() == before.total() and every name: Text {
    was = before.group(name)
    if was.total > 0 {
      starts_from(groups.group(name), was, start)
    } else {
      not groups.by_name.has(name)
    }
  }
}

// The group holds what it did, and that's its peak.
spec fn starts_from(members: Group, before: Group, start: When) -> Bool {
  members.total == before.total
    and members.peak == Peak { amount: before.total, when: start }
    and members.is_older_than(start.step + 1)
    and every owner: Text { members.amount(owner, :now) == before.amount(owner, :now) }
}
