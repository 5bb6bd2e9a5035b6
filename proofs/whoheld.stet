// Lemmas that carry what's proved of the groups up to the whole tracker.

part of whoheld

// All that a Tracker claims of its groups still holds after an update, whether or not it's a
// record.
proof fn claims_hold_after_update(groups: Groups, peak: Peak, before: Tracker, now: When) {
  require now.step == before.step + 1 and groups.follows(before.groups, now, before.peak.when.step)
  require groups.only_adds_holders(before.groups)
  require if groups.total() > before.peak.amount {
    peak.amount == groups.total() and peak.when == now
  } else {
    peak == before.peak
  }

  claim peak.amount == groups.total_at_shared_peak(peak.when.step)
  claim groups.is_settled(now.step + 1, peak.when.step)
  claim every group: Text {
    groups.group(group).total_at_shared_peak(peak.when.step) <= groups.group(group).peak.amount
  }

  claim every group: Text {
    groups.by_name.has(group) == (groups.group(group).peak.amount > 0)
  }

  parts_at_latest_step(groups, now.step)
}

// At the start of a period, everyone's shares are what they hold, which a close doesn't change.
proof fn claims_hold_after_close(groups: Groups, before: Groups, start: When) {
  require carry.is_carried(groups, before, start)
  claim groups.total_at_shared_peak(start.step) == groups.total()
  claim groups.is_settled(start.step + 1, start.step)
  claim every group: Text {
    groups.group(group).total_at_shared_peak(start.step) == groups.group(group).total
  }

  claim every group: Text, owner: Text {
    groups.held(group, owner) == before.held(group, owner)
  } by {
    owners.one_is_within_sum(before.group(group).owners, owner, :now)
  }

  parts_at_latest_step(groups, start.step)
}

// If the shared peak is at the latest step, each group's part of it is what the group holds now.
proof fn parts_at_latest_step(groups: Groups, step: Step) {
  require every group: Text { groups.group(group).is_older_than(step + 1) }
  claim every group: Text {
    groups.group(group).total_at_shared_peak(step) == groups.group(group).total
  } by {
    owners.sums_at_latest_step(groups.group(group).owners, step)
  }

  claim groups.total_at_shared_peak(step) == groups.total()
}

// A group's total depends only on what its owners hold, and not on how they came to hold it.
pub proof fn same_holdings_have_same_totals(a: Tracker, b: Tracker) {
  require every group: Text, owner: Text { a.held(group, owner) == b.held(group, owner) }
  claim every group: Text { a.group_total(group) == b.group_total(group) } by {
    owners.sums_differ(a.groups.group(group).owners, :now, b.groups.group(group).owners, :now, "")
  }
}
