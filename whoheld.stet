// Tracks a total that many owners share, and remembers who held it at its highest moment.
//
// An owner is known by its group's name and its own, and needs no registering. A gain or a release
// takes constant time (amortized), even if it sets a new record.
//
// The peaks are those of the open period. Closing it returns its statement, and starts the next.
//
// core/README.md maps the code behind these calls.

pub module

part proofs/whoheld

import ./core/batch { net_of_all, net_of_owner }
import ./core/breakdown
import ./core/by_nets
import ./core/carry
import ./core/groups { Groups }
import ./core/in_order
import ./core/listing
import ./core/owners
import ./core/peak as peaks
import ./core/proofs/lists { each_is_listed_once }
import ./core/statement as statements
import ./core/units

pub type Amount = peaks.Amount
pub type Step = peaks.Step
pub type When = peaks.When
pub type Peak = peaks.Peak
pub type Change = batch.Change  // :gain(group, owner, amount) or :release(group, owner, amount)
pub type Share = listing.Share
pub type GroupPart = statements.GroupPart
pub type Statement = statements.Statement
pub type NotAdjacent = statements.NotAdjacent
pub type Unit = units.Unit
pub type InUnits = statements.InUnits

// This has to stay in this module, which is named in the layout of any program that has saved one.
pub data GroupPeak { group: Text, peak: Peak }

pub type Tracker {
  groups: Groups,
  pub readonly total: Amount,  // What all the owners hold now.
  pub readonly peak: Peak,     // The period's highest total, and when it first got there.
  pub readonly step: Step,     // How many updates and closes have been accepted.
  pub readonly period_start: When,
}
  claim @total == @groups.total()
  claim @peak.amount == @groups.total_at_shared_peak(@peak.when.step)
  claim @total <= @peak.amount and @period_start.step <= @peak.when.step <= @step
  claim @groups.is_settled(@step + 1, @peak.when.step)
  claim every group: Text {
    members = @groups.group(group)
    members.total_at_shared_peak(@peak.when.step) <= members.peak.amount
  }

  // A group is kept for the whole period, so it's only kept if it has a peak to report.
  claim every group: Text {
    @groups.by_name.has(group) == (@groups.group(group).peak.amount > 0)
  }

// Why an update was refused. A refused update changes nothing.
pub type Refusal = not_held(Shortfall) | total_too_large

// An owner was to release `short_by` more than it holds.
pub data Shortfall { group: Text, owner: Text, short_by: i128 }

Refusal is Shown {
  fn text(self) -> Text {
    match self {
      :not_held(Shortfall { group, owner, short_by }) =>
        "{owner} in {group} tried to release {short_by} more than it holds"
      :total_too_large => "the total would be more than {Int.max_value()}"
    }
  }
}

pub fn Tracker.new() -> Tracker {
  claim result.total == 0 and result.step == 0 and result.peak == Peak {}
  claim result.period_start == When {}
  claim every group: Text {
    result.group_total(group) == 0 and result.group_peak(group) == Peak {}
  }

  claim every group: Text, owner: Text {
    result.held(group, owner) == 0
      and result.held_at_peak(group, owner) == 0
      and result.held_at_group_peak(group, owner) == 0
  }

  Tracker { groups: Groups(), total: 0, peak: Peak {}, step: 0, period_start: When {} }
}

// The three updates say `simd` so as to get a version for newer processors, with cheaper shifts.

// Adds to what an owner holds. If that sets a record, the record keeps `time`.
pub simd fn Tracker.gain(edit self, group: Str, owner: Str, amount: Amount, time: Moment? = none)
    fails Refusal {
  claim fails == (old @total + amount > Int.max_value())
  claim never fails :not_held(_)
  claim if fails { identical(self, old self) }
  claim if succeeds {
    @differs_by(old self, group, owner, amount) and @follows(old self, time)
  }

  if amount > Int.max_value() - @total { fail :total_too_large }
  now = When { step: @next_step(), time }
  @groups.gain(group, owner, amount, now, @peak.when.step)
  @step = now.step
  @total += amount
  @peak.observe(@total, now)
  proof claims_hold_after_update(@groups, @peak, old self, now)
}

// Takes from what an owner holds.
pub simd fn Tracker.release(edit self, group: Str, owner: Str, amount: Amount) fails Refusal {
  claim fails == (amount > (old self).held(group, owner))
  claim if fails refusal {
    refusal is :not_held(shortfall)
      and shortfall.group == group
      and shortfall.owner == owner
      and shortfall.short_by == amount - (old self).held(group, owner)
  }

  claim if fails { identical(self, old self) }
  claim if succeeds {
    @differs_by(old self, group, owner, -amount) and @follows(old self, none)
  }

  if amount == 0 { return @gain(group, owner, 0) }  // This is accepted even in a new group.
  if not @groups.release(group, owner, amount, @next_step(), @peak.when.step) {
    fail :not_held(Shortfall { group, owner, short_by: amount - @held(group, owner) })
  }

  @step += 1
  @total -= amount
  proof claims_hold_after_update(@groups, @peak, old self, When { step: @step })
}

// Makes several changes at one moment, or refuses them all. Only their end result is judged, so an
// amount can move between owners without setting a false record, and their order doesn't matter.
pub simd fn Tracker.apply(edit self, changes: [Change], time: Moment? = none) fails Refusal {
  claim succeeds == (old self).can_accept(changes)
  claim if fails refusal { (old self).is_reason_to_refuse(refusal, changes) }
  claim if fails { identical(self, old self) }
  claim if succeeds {
    @differs_by_batch(old self, changes) and @follows(old self, time)
  }

  now = When { step: @next_step(), time }

  // Making the changes in order is much faster, but gives up if one fails on the way, as a release
  // does ahead of the gain that pays for it. Only the batch's nets can tell whether to refuse it.
  total = in_order.apply(edit @groups, changes, @total, now, @peak.when.step)
    else by_nets.apply(edit @groups, changes, @total, now, @peak.when.step)
  @step = now.step
  @total = total
  @peak.observe(@total, now)
  proof claims_hold_after_update(@groups, @peak, old self, now)
}

// Ends the open period, as one step, and returns its statement. The next period starts at that step
// and time, with whatever is held. Owners and groups that hold nothing are forgotten.
pub fn Tracker.close_period(edit self, time: Moment? = none) -> Statement {
  claim result.start == old @period_start and result.end == @period_start
  claim (old self).is_reported_by(result)
  claim @step == old @step + 1 and @period_start == When { step: @step, time }
  claim @holds_the_same_as(old self) and @has_just_started()

  now = When { step: @next_step(), time }
  closed = statements.of(@groups, @peak, @period_start, now)
  @groups = carry.into_new_period(@groups, now)
  @step = now.step
  @period_start = now
  @peak = Peak { amount: @total, when: now }
  proof claims_hold_after_close(@groups, old @groups, now)
  closed
}

// What an owner holds now. Here and below, a name that has held nothing in the period reads as 0.
pub fn Tracker.held(self, group: Str, owner: Str) -> Amount {
  claim result == @groups.held(group, owner)

  @groups.get(group)?.held(owner) else 0
}

// What an owner held when the shared total peaked.
pub fn Tracker.held_at_peak(self, group: Str, owner: Str) -> Amount {
  claim result == @groups.group(group).amount(owner, :shared_peak(@peak.when.step))

  @groups.get(group)?.held_at_shared_peak(owner, @peak.when.step) else 0
}

// What an owner held when its own group peaked.
pub fn Tracker.held_at_group_peak(self, group: Str, owner: Str) -> Amount {
  claim result == @groups.group(group).amount(owner, @groups.group(group).own_peak())

  @groups.get(group)?.held_at_own_peak(owner) else 0
}

// What a group's owners hold now.
pub fn Tracker.group_total(self, group: Str) -> Amount {
  claim result == @groups.group(group).total

  @groups.get(group)?.total else 0
}

// The most that a group has held in the period, which needn't have been when the shared total
// peaked.
pub fn Tracker.group_peak(self, group: Str) -> Peak {
  claim result == @groups.group(group).peak

  @groups.get(group)?.peak else Peak {}
}

// Who held the shared peak, with the largest share first. Owners who held nothing are left out.
pub fn Tracker.shares_at_peak(self) -> List<Share> {
  claim result.sum(share => share.amount) == @peak.amount
  claim every share: Share {
    result.count_of(share)
      == Int(share.amount > 0 and share.amount == @held_at_peak(share.group, share.owner))
  }

  breakdown.of_all(@groups, @peak.when.step)
}

// Who held a group's own peak, listed in the same way.
pub fn Tracker.shares_at_group_peak(self, group: Str) -> List<Share> {
  claim result.sum(share => share.amount) == @group_peak(group).amount
  claim every share: Share {
    result.count_of(share) == Int(
      share.group == group
        and share.amount > 0
        and share.amount == @held_at_group_peak(group, share.owner)
    )
  }

  members = @groups.get(group) else return []
  breakdown.of_group(group, members, members.own_peak())
}

// The own peak of each group that has held anything in the period, with the highest first.
pub fn Tracker.group_peaks(self) -> List<GroupPeak> {
  claim every row: GroupPeak {
    result.count_of(row) == Int(row.peak.amount > 0 and row.peak == @group_peak(row.group))
  }

  var rows = @groups.by_name.map((group, members) => GroupPeak { group, peak: members.peak })
  rows.sort_by(row => (-row.peak.amount, row.group[..]))
  proof each_is_listed_once(rows)
  rows
}

// How much more capacity it would have taken to give each group enough for its own peak. That can
// be more than an Int holds, even though each peak fits in one.
pub fn Tracker.saved_by_sharing(self) -> i128 {
  claim result == @sum_of_group_peaks() - @peak.amount
  claim result >= 0

  var separate = i128(0)
  for _, members in @groups.by_name { separate += members.peak.amount }
  separate - @peak.amount
}

// A statement of the open period, which ends at the current step.
pub fn Tracker.statement_so_far(self) -> Statement {
  claim result.start == @period_start and result.end == When { step: @step }
  claim @is_reported_by(result)

  statements.of(@groups, @peak, @period_start, When { step: @step })
}

inline fn Tracker.next_step(self) -> Step {
  Step.of(@step + 1) else panic("a tracker can count at most 2^56 updates")
}

// The rest of this file defines the terms that the claims above use. An importer's claims can use
// them too, and none of them is ever run.

// The statement has the tracker's peaks, and the same shares of each.
pub spec fn Tracker.is_reported_by(self, statement: Statement) -> Bool {
  statement.peak == @peak
    and statement.sum_of_group_peaks() == @sum_of_group_peaks()
    and (every group: Text { statement.group_peak(group) == @group_peak(group) })
    and every group: Text, owner: Text {
      statement.held_at_peak(group, owner) == @held_at_peak(group, owner)
        and statement.held_at_group_peak(group, owner) == @held_at_group_peak(group, owner)
    }
}

pub spec fn Tracker.sum_of_group_peaks(self) -> Int {
  @groups.by_name.values().sum(members => members.peak.amount)
}

pub spec fn Tracker.holds_the_same_as(self, other: Tracker) -> Bool {
  @total == other.total
    and (every group: Text { @group_total(group) == other.group_total(group) })
    and every group: Text, owner: Text { @held(group, owner) == other.held(group, owner) }
}

// Each peak is what's held now, at the period's start. A group that holds nothing has no peak.
pub spec fn Tracker.has_just_started(self) -> Bool {
  @peak == Peak { amount: @total, when: @period_start }
    and (every group: Text {
      amount = @group_total(group)
      @group_peak(group) == if amount > 0 { Peak { amount, when: @period_start } } else { Peak {} }
    })
    and every group: Text, owner: Text {
      @held_at_peak(group, owner) == @held(group, owner)
        and @held_at_group_peak(group, owner) == @held(group, owner)
    }
}

// One owner's amount has changed by `net`, and nobody else's has.
pub spec fn Tracker.differs_by(self, before: Tracker, group: Str, owner: Str, net: Int) -> Bool {
  @total == before.total + net and every any_group: Text, any_owner: Text {
    @held(any_group, any_owner) - before.held(any_group, any_owner)
      == if any_group == group and any_owner == owner { net } else { 0 }
  }
}

// At the end of the batch, nobody would hold less than nothing, and the total would fit in an Int.
pub spec fn Tracker.can_accept(self, changes: [Change]) -> Bool {
  @total + net_of_all(changes) <= Int.max_value() and every group: Text, owner: Text {
    @held(group, owner) + net_of_owner(changes, group, owner) >= 0
  }
}

// A shortfall is a real one, and a total that's too large is only reported if nobody is short.
pub spec fn Tracker.is_reason_to_refuse(self, refusal: Refusal, changes: [Change]) -> Bool {
  match refusal {
    :not_held(Shortfall { group, owner, short_by }) =>
      short_by > 0 and @held(group, owner) + net_of_owner(changes, group, owner) == -short_by
    :total_too_large => @total + net_of_all(changes) > Int.max_value()
      and every group: Text, owner: Text {
        @held(group, owner) + net_of_owner(changes, group, owner) >= 0
      }
  }
}

// Each owner's amount has changed by its gains less its releases.
pub spec fn Tracker.differs_by_batch(self, before: Tracker, changes: [Change]) -> Bool {
  @total == before.total + net_of_all(changes) and every group: Text, owner: Text {
    @held(group, owner) == before.held(group, owner) + net_of_owner(changes, group, owner)
  }
}

// An update is one step, and the peaks are judged only by what's held at its end.
pub spec fn Tracker.follows(self, before: Tracker, time: Moment?) -> Bool {
  now = When { step: @step, time }
  @step == before.step + 1
    and @period_start == before.period_start
    and @peak_follows(before, now)
    and every group: Text { @group_peak_follows(before, group, now) }
}

// A higher total is the new peak, with what each owner holds now as its shares. Any other total,
// even a tie, leaves the peak and its shares as they were.
pub spec fn Tracker.peak_follows(self, before: Tracker, now: When) -> Bool {
  if @total > before.peak.amount {
    @peak == Peak { amount: @total, when: now }
      and every group: Text, owner: Text { @held_at_peak(group, owner) == @held(group, owner) }
  } else {
    @peak == before.peak and every group: Text, owner: Text {
      @held_at_peak(group, owner) == before.held_at_peak(group, owner)
    }
  }
}

// The same rule, for one group's own peak.
pub spec fn Tracker.group_peak_follows(self, before: Tracker, group: Str, now: When) -> Bool {
  if @group_total(group) > before.group_peak(group).amount {
    @group_peak(group) == Peak { amount: @group_total(group), when: now }
      and every owner: Text { @held_at_group_peak(group, owner) == @held(group, owner) }
  } else {
    @group_peak(group) == before.group_peak(group) and every owner: Text {
      @held_at_group_peak(group, owner) == before.held_at_group_peak(group, owner)
    }
  }
}
