// A period's peaks and who held them. The reports are a Tracker's, in the same orders.
// rounding.stet has the one that isn't exact.

part rounding, proofs/rounding, proofs/statement

import ../whoheld { GroupPeak }
import ./group { Group }
import ./groups { Groups }
import ./holding { Reading }
import ./listing { Share }
import ./peak { Amount, Peak, Step, When }
import ./proofs/lists { each_is_listed_once }
import ./proofs/maps { figure_in, sum_of_named }
import ./rows { Row, given_to }
import ./snapshot { Snapshot }
import ./units { Unit, is_near, rounded }

// What a group held when the shared total peaked.
pub data GroupPart { group: Text, amount: Amount }

pub GroupPart is Row {
  spec fn who(self) -> (Str, Str) { (@group, "") }
  fn figure(self) -> Amount { @amount }
  fn set_figure(edit self, figure: Amount) { @amount = figure }
}

data OwnPeak { when: When, shares: Snapshot }

fn OwnPeak.peak(self) -> Peak { Peak { amount: @shares.total, when: @when } }

pub type Statement {
  pub readonly start: When,
  pub readonly end: When,
  pub readonly peak: Peak,
  shares_by_group: Map<Text, Snapshot>,  // Each group that held part of the shared peak.
  own_peaks: Map<Text, OwnPeak>,         // Each group that held anything in the period.
}
  claim @peak.amount == @shares_by_group.values().sum(shares => shares.total)
  claim every group, shares in @shares_by_group { 0 < shares.total <= @group_peak(group).amount }
  claim every _, own in @own_peaks { own.shares.total > 0 }

pub Statement is Equal

// A join was refused, because the second statement doesn't start where the first ends.
pub data NotAdjacent { first_ends: Step, second_starts: Step }

NotAdjacent is Shown {
  fn text(self) -> Text {
    "the first statement ends at step {@first_ends}, but the second starts at step {@second_starts}"
  }
}

pub fn of(groups: Groups, peak: Peak, start: When, end: When) -> Statement {
  spec at_peak = Reading.shared_peak(peak.when.step)
  proved require peak.amount == groups.total_at_shared_peak(peak.when.step)
  proved require every _, members in groups.by_name {
    members.total_at_shared_peak(peak.when.step) <= members.peak.amount and members.peak.amount > 0
  }

  claim result.start == start and result.end == end and result.peak == peak
  claim result.sum_of_group_peaks() == groups.by_name.values().sum(members => members.peak.amount)
  claim every group: Text { result.group_peak(group) == groups.group(group).peak }
  claim every group: Text, owner: Text {
    members = groups.group(group)
    result.held_at_peak(group, owner) == members.amount(owner, at_peak)
      and result.held_at_group_peak(group, owner) == members.amount(owner, members.own_peak())
  }

  var shares_by_group = Map<Text, Snapshot>(), own_peaks = Map<Text, OwnPeak>()
  for group, members in groups.by_name {
    invariant shares_by_group.values().sum(shares => shares.total)
        + _rest.entry_list().sum(entry => entry.value.total_at_shared_peak(peak.when.step))
      == peak.amount
    invariant own_peaks.values().sum(own => own.shares.total)
        + _rest.entry_list().sum(entry => entry.value.peak.amount)
      == groups.by_name.values().sum(all => all.peak.amount)
    invariant every name: Text {
      is_done = groups.by_name.has(name) and not _rest.has(name)
      if is_done {
        is_copy_of(
          groups.group(name),
          shares_by_group.get(name),
          own_peaks.get(name),
          peak.when.step,
        )
      } else {
        not shares_by_group.has(name) and not own_peaks.has(name)
      }
    }

    shares = Snapshot(members, :shared_peak(peak.when.step))
    if shares.total > 0 { shares_by_group[group] = shares }
    own_peaks[group] = OwnPeak {
      when: members.peak.when,
      shares: Snapshot(members, members.own_peak()),
    }
  }

  Statement { start, end, peak, shares_by_group, own_peaks }
}

// The statement of this period and the next, as if they had been one.
pub fn Statement.join(self, next: Statement) -> Statement fails NotAdjacent {
  claim fails == (next.start.step != @end.step)
  claim if fails refusal {
    refusal.first_ends == @end.step and refusal.second_starts == next.start.step
  }

  claim if succeeds { result.is_join_of(self, next) }

  check_adjacent(@end, next.start)
  var own_peaks = @own_peaks
  keep_higher(edit own_peaks, next.own_peaks)
  higher = if next.peak.amount > @peak.amount { next } else { self }
  Statement {
    start: @start,
    end: next.end,
    peak: higher.peak,
    shares_by_group: higher.shares_by_group,
    own_peaks,
  }
}

// Joins the next period onto this statement in place, in time that only depends on that period
// (amortized). A refusal changes nothing.
pub fn Statement.extend(edit self, next: Statement) fails NotAdjacent {
  claim fails == (next.start.step != old @end.step)
  claim if fails refusal {
    refusal.first_ends == @end.step and refusal.second_starts == next.start.step
  }

  claim if succeeds { @is_join_of(old self, next) } else { identical(self, old self) }

  check_adjacent(@end, next.start)
  keep_higher(edit @own_peaks, next.own_peaks)
  if next.peak.amount > @peak.amount {
    (@peak, @shares_by_group) = (next.peak, next.shares_by_group)
  }

  @end = next.end
}

fn check_adjacent(end: When, start: When) fails NotAdjacent {
  if start.step != end.step {
    fail NotAdjacent { first_ends: end.step, second_starts: start.step }
  }
}

// A tie keeps the earlier period's moment. What was carried into the later one can only tie.
fn keep_higher(edit peaks: Map<Text, OwnPeak>, later: Map<Text, OwnPeak>) {
  claim every name: Text {
    is_higher = peak_in(later, name) > peak_in(old peaks, name)
    identical(peaks.get(name), if is_higher { later.get(name) } else { (old peaks).get(name) })
  }

  for group, own in later {
    invariant every name: Text {
      is_higher = not _rest.has(name) and peak_in(later, name) > peak_in(old peaks, name)
      identical(peaks.get(name), if is_higher { later.get(name) } else { (old peaks).get(name) })
    }

    if own.shares.total > (peaks.get(group)?.shares.total else 0) { peaks[group] = own }
  }
}

// What an owner held when the shared total peaked. Here and below, a name that held nothing in the
// period reads as 0.
pub fn Statement.held_at_peak(self, group: Str, owner: Str) -> Amount {
  @shares_by_group.get(group)?.held(owner) else 0
}

// What an owner held when its own group peaked.
pub fn Statement.held_at_group_peak(self, group: Str, owner: Str) -> Amount {
  @own_peaks.get(group)?.shares.held(owner) else 0
}

// The most that a group held, which needn't have been when the shared total peaked.
pub fn Statement.group_peak(self, group: Str) -> Peak { @own_peaks.get(group)?.peak() else Peak {} }

// Who held the shared peak, with the largest share first. Owners who held nothing are left out.
pub fn Statement.shares_at_peak(self) -> List<Share> {
  claim result.sum(share => share.amount) == @peak.amount
  claim every share: Share {
    result.count_of(share)
      == Int(share.amount > 0 and share.amount == @held_at_peak(share.group, share.owner))
  }

  claim every group: Text { given_to(result, group) == @part_of(group) }

  var all = List<Share>()
  for group, shares in @shares_by_group {
    invariant all.sum(share => share.amount) + _rest.entry_list().sum(entry => entry.value.total)
      == @peak.amount
    invariant every share: Share {
      is_held = share.amount > 0 and share.amount == @held_at_peak(share.group, share.owner)
      all.count_of(share) == Int(is_held and not _rest.has(share.group))
    }

    invariant every name: Text {
      given_to(all, name) == if _rest.has(name) { 0 } else { @part_of(name) }
    }

    listed = shares.listed(group)
    proof all_count_for_their_group(listed, group)
    all.append(listed)
  }

  all.sort_by(share => (-share.amount, share.group[..], share.owner[..]))
  all
}

// Who held a group's own peak, listed in the same way.
pub fn Statement.shares_at_group_peak(self, group: Str) -> List<Share> {
  claim result.sum(share => share.amount) == @group_peak(group).amount
  claim every share: Share {
    result.count_of(share) == Int(
      share.group == group
        and share.amount > 0
        and share.amount == @held_at_group_peak(group, share.owner)
    )
  }

  own = @own_peaks.get(group) else return []
  own.shares.listed(group)
}

// Each group's part of the shared peak, with the largest first. Groups that had none are left out.
pub fn Statement.parts_at_peak(self) -> List<GroupPart> {
  claim result.sum(row => row.amount) == @peak.amount
  claim every row: GroupPart {
    result.count_of(row) == Int(row.amount > 0 and row.amount == @part_of(row.group))
  }

  var rows = @shares_by_group.map((group, shares) => GroupPart { group, amount: shares.total })
  rows.sort_by(row => (-row.amount, row.group[..]))
  proof each_is_listed_once(rows)
  rows
}

// The own peak of each group that held anything, with the highest first.
pub fn Statement.group_peaks(self) -> List<GroupPeak> {
  claim every row: GroupPeak {
    result.count_of(row) == Int(row.peak.amount > 0 and row.peak == @group_peak(row.group))
  }

  var rows = @own_peaks.map((group, own) => GroupPeak { group, peak: own.peak() })
  rows.sort_by(row => (-row.peak.amount, row.group[..]))
  proof each_is_listed_once(rows)
  rows
}

// How much more capacity it would have taken to give each group enough for its own peak.
pub fn Statement.saved_by_sharing(self) -> i128 {
  claim result == @sum_of_group_peaks() - @peak.amount
  claim result >= 0

  proof parts_are_within_own_peaks(self)
  var separate = i128(0)
  for _, own in @own_peaks { separate += own.shares.total }
  separate - @peak.amount
}

// What a group's owners held in all when the shared total peaked.
pub spec fn Statement.part_of(self, group: Str) -> Int { @shares_by_group.get(group)?.total else 0 }

pub spec fn Statement.sum_of_group_peaks(self) -> Int {
  @own_peaks.values().sum(own => own.shares.total)
}

// Each peak, with its shares, is the first period's unless the second's is higher.
pub spec fn Statement.is_join_of(self, first: Statement, second: Statement) -> Bool {
  @start == first.start
    and @end == second.end
    and @has_peak_of(if second.peak.amount > first.peak.amount { second } else { first })
    and every group: Text {
      is_higher = second.group_peak(group).amount > first.group_peak(group).amount
      @has_group_peak_of(if is_higher { second } else { first }, group)
    }
}

pub spec fn Statement.has_peak_of(self, other: Statement) -> Bool {
  @peak == other.peak and every group: Text, owner: Text {
    @held_at_peak(group, owner) == other.held_at_peak(group, owner)
  }
}

pub spec fn Statement.has_group_peak_of(self, other: Statement, group: Str) -> Bool {
  @group_peak(group) == other.group_peak(group) and every owner: Text {
    @held_at_group_peak(group, owner) == other.held_at_group_peak(group, owner)
  }
}
