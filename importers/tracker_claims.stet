// Claims for itself what the package claims of a tracker's updates and reports. A program only
// proves those of a package's claims that it rests on, so this one, period_claims.stet and
// unit_claims.stet between them make it prove all that a user could rely on.

must only panic explicitly

import whoheld { Amount, Change, GroupPeak, Peak, Share, Tracker, When }

fn new() -> Tracker {
  claim result.total == 0 and result.step == 0 and result.peak == Peak {}
  claim result.period_start == When {}
  claim every group: Text {
    result.group_total(group) == 0 and result.group_peak(group) == Peak {}
  }

  claim every group: Text, owner: Text {
    result.held(group, owner) == 0
      and result.held_at_peak(group, owner) == 0
      and result.held_at_group_peak(group, owner) == 0
  }

  Tracker.new()
}

fn gain(edit tracker: Tracker, group: Str, owner: Str, amount: Amount, time: Moment?) {
  claim fails == (old tracker.total + amount > Int.max_value())
  claim never fails :not_held(_)
  claim if fails { identical(tracker, old tracker) }
  claim if succeeds {
    tracker.differs_by(old tracker, group, owner, amount) and tracker.follows(old tracker, time)
  }

  tracker.gain(group, owner, amount, time)
}

fn release(edit tracker: Tracker, group: Str, owner: Str, amount: Amount) {
  claim fails == (amount > (old tracker).held(group, owner))
  claim if fails refusal {
    refusal is :not_held(shortfall)
      and shortfall.group == group
      and shortfall.owner == owner
      and shortfall.short_by == amount - (old tracker).held(group, owner)
  }

  claim if fails { identical(tracker, old tracker) }
  claim if succeeds {
    tracker.differs_by(old tracker, group, owner, -amount) and tracker.follows(old tracker, none)
  }

  tracker.release(group, owner, amount)
}

fn apply(edit tracker: Tracker, changes: [Change], time: Moment?) {
  claim succeeds == (old tracker).can_accept(changes)
  claim if fails refusal { (old tracker).is_reason_to_refuse(refusal, changes) }
  claim if fails { identical(tracker, old tracker) }
  claim if succeeds {
    tracker.differs_by_batch(old tracker, changes) and tracker.follows(old tracker, time)
  }

  tracker.apply(changes, time)
}

fn shares_at_peak(tracker: Tracker) -> List<Share> {
  claim result.sum(share => share.amount) == tracker.peak.amount
  claim every share: Share {
    result.count_of(share)
      == Int(share.amount > 0 and share.amount == tracker.held_at_peak(share.group, share.owner))
  }

  tracker.shares_at_peak()
}

fn shares_at_group_peak(tracker: Tracker, group: Str) -> List<Share> {
  claim result.sum(share => share.amount) == tracker.group_peak(group).amount
  claim every share: Share {
    result.count_of(share) == Int(
      share.group == group
        and share.amount > 0
        and share.amount == tracker.held_at_group_peak(group, share.owner)
    )
  }

  tracker.shares_at_group_peak(group)
}

fn group_peaks(tracker: Tracker) -> List<GroupPeak> {
  claim every row: GroupPeak {
    result.count_of(row) == Int(row.peak.amount > 0 and row.peak == tracker.group_peak(row.group))
  }

  tracker.group_peaks()
}

fn saved_by_sharing(tracker: Tracker) -> i128 {
  claim result == tracker.sum_of_group_peaks() - tracker.peak.amount
  claim result >= 0

  tracker.saved_by_sharing()
}

fn main() {
  var memory = new()
  gain(edit memory, "web", "cache", 30, none)
  release(edit memory, "web", "cache", 10)
  apply(edit memory, [:gain("jobs", "backup", 5)], none)
  for share in shares_at_peak(memory) + shares_at_group_peak(memory, "jobs") {
    Console.print("{share.owner} held {share.amount}")
  }

  Console.print("{group_peaks(memory).size} groups saved {saved_by_sharing(memory)}")
}
