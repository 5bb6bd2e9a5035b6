// The rules about a whole history, in terms of a list that has a copy of every moment. This file is
// only here for its proofs, and the package's users can't import it.

// This covers the whole package. It can't be in whoheld.stet: publishing a package that's built on
// this one would check the line there without using the claims, which many of the guards need.
must only panic explicitly

import ./whoheld { Change, NotAdjacent, Peak, Statement, Tracker, same_holdings_have_same_totals }

pub type Update = single(Change) | batch(List<Change>) | close

// Returns the tracker as it was at each step.
pub fn replay(updates: [(Update, Moment?)], group: Str) -> List<Tracker> {
  claim result.last() is some(latest) and result.size == latest.step + 1
  claim result.last() is some(latest) and remembers_the_peak(latest, result)
  claim result.last() is some(latest) and remembers_the_peak_of(group, latest, result)

  var tracker = Tracker(), history: List<Tracker> = [tracker]
  for (update, time) in updates {
    invariant history.size == tracker.step + 1 and identical(history[tracker.step], tracker)

    // This holds after every update, and not only after the last.
    invariant remembers_the_peak(tracker, history)

    // So does the group's own rule.
    invariant remembers_the_peak_of(group, tracker, history)

    if is_accepted(edit tracker, update, time) { history.push(tracker) }
  }

  history
}

// Returns the last period's statement, closed or so far, and the tracker as it was at each step.
pub fn last_statement(
  updates: [(Update, Moment?)],
  group: Str,
  is_closing: Bool,
) -> (Statement, List<Tracker>) {
  claim shows_the_peak(result.0, result.1) and shows_the_peak_of(group, result.0, result.1)

  var history = replay(updates, group)
  var tracker = history[history.size - 1]
  if not is_closing { return (tracker.statement_so_far(), history) }
  statement = tracker.close_period()
  history.push(tracker)
  (statement, history)
}

// Gives two copies of a tracker the same updates, but one gets an empty batch in place of each
// close. Returns the other's statements, joined, and the statement of that one long period.
pub fn joined_and_long(
  tracker: Tracker,
  updates: [(Update, Moment?)],
  is_closing: Bool,
  end_time: Moment?,
) -> (Statement, Statement) fails NotAdjacent {
  claim succeeds and says_the_same(result.0, result.1)

  var daily = copy tracker, long = copy tracker, past: Statement? = none
  for (update, time) in updates {
    invariant daily.step == long.step and daily.holds_the_same_as(long)
    invariant is_split_into(long, past, daily)

    if update is :close {
      past = extended(past, daily.close_period(time))
      _ = is_accepted(edit long, :batch([]), time)
    } else {
      _ = is_accepted(edit daily, update, time)
      _ = is_accepted(edit long, update, time)
    }

    proof same_holdings_have_same_totals(daily, long)
  }

  if is_closing {
    return (extended(past, daily.close_period(end_time)), long.close_period(end_time))
  }

  (extended(past, daily.statement_so_far()), long.statement_so_far())
}

fn extended(past: Statement?, next: Statement) -> Statement fails NotAdjacent {
  if past is some(first) { first.join(next) } else { next }
}

pub fn joined_both_ways(a: Statement, b: Statement, c: Statement) -> (Statement, Statement)
    fails NotAdjacent {
  claim succeeds == (a.end.step == b.start.step and b.end.step == c.start.step)
  claim if succeeds { says_the_same(result.0, result.1) }

  (a.join(b).join(c), a.join(b.join(c)))
}

fn is_accepted(edit tracker: Tracker, update: Update, time: Moment?) -> Bool {
  claim result == can_make(old tracker, update)
  claim if result { has_made(tracker, old tracker, update) }
  claim if not result {
    identical(tracker, old tracker)
  } else if update is :close {
    tracker.step == old tracker.step + 1
      and tracker.period_start.step == tracker.step
      and tracker.has_just_started()
  } else {
    tracker.follows(old tracker, if update is :single(:release(..)) { none } else { time })
  }

  {
    match update {
      :single(:gain(group, owner, amount)) => tracker.gain(group, owner, amount, time)
      :single(:release(group, owner, amount)) => tracker.release(group, owner, amount)
      :batch(changes) => tracker.apply(changes, time)
      :close => _ = tracker.close_period(time)
    }
  } catch _ {
    return false
  }

  true
}

spec fn can_make(tracker: Tracker, update: Update) -> Bool {
  match update {
    :single(:gain(_, _, amount)) => tracker.total + amount <= Int.max_value()
    :single(:release(group, owner, amount)) => amount <= tracker.held(group, owner)
    :batch(changes) => tracker.can_accept(changes)
    :close => true
  }
}

spec fn has_made(tracker: Tracker, before: Tracker, update: Update) -> Bool {
  match update {
    :single(:gain(group, owner, amount)) => tracker.differs_by(before, group, owner, amount)
    :single(:release(group, owner, amount)) => tracker.differs_by(before, group, owner, -amount)
    :batch(changes) => tracker.differs_by_batch(before, changes)
    :close => tracker.holds_the_same_as(before)
  }
}

// The same start and end, the same peaks at the same steps and times, and the same shares of each.
spec fn says_the_same(a: Statement, b: Statement) -> Bool {
  a.start == b.start
    and a.end == b.end
    and a.has_peak_of(b)
    and every group: Text { a.has_group_peak_of(b, group) }
}

// Each of the long period's peaks is the closed periods' one, unless the open period's is higher.
spec fn is_split_into(long: Tracker, past: Statement?, daily: Tracker) -> Bool {
  long.period_start == (past?.start else daily.period_start)
    and (past?.end else daily.period_start) == daily.period_start
    and peak_is_split(long, past, daily)
    and every group: Text { group_peak_is_split(group, long, past, daily) }
}

spec fn peak_is_split(long: Tracker, past: Statement?, daily: Tracker) -> Bool {
  if past is some(closed) and closed.peak.amount >= daily.peak.amount {
    long.peak == closed.peak and every group: Text, owner: Text {
      long.held_at_peak(group, owner) == closed.held_at_peak(group, owner)
    }
  } else {
    long.peak == daily.peak and every group: Text, owner: Text {
      long.held_at_peak(group, owner) == daily.held_at_peak(group, owner)
    }
  }
}

spec fn group_peak_is_split(group: Str, long: Tracker, past: Statement?, daily: Tracker) -> Bool {
  if past is some(closed) and closed.group_peak(group).amount >= daily.group_peak(group).amount {
    long.group_peak(group) == closed.group_peak(group) and every owner: Text {
      long.held_at_group_peak(group, owner) == closed.held_at_group_peak(group, owner)
    }
  } else {
    long.group_peak(group) == daily.group_peak(group) and every owner: Text {
      long.held_at_group_peak(group, owner) == daily.held_at_group_peak(group, owner)
    }
  }
}

// The peak is the period's, and the shares are that moment's.
spec fn remembers_the_peak(tracker: Tracker, history: [Tracker]) -> Bool {
  is_the_peak(tracker.peak, history, tracker.period_start.step) and every group: Text, owner: Text {
    tracker.held_at_peak(group, owner) == history[tracker.peak.when.step].held(group, owner)
  }
}

// The same, for one group's own peak.
spec fn remembers_the_peak_of(group: Str, tracker: Tracker, history: [Tracker]) -> Bool {
  (peak, start) = (tracker.group_peak(group), tracker.period_start.step)
  is_the_peak_of(group, peak, history, start) and every owner: Text {
    tracker.held_at_group_peak(group, owner) == history[step_of(peak, start)].held(group, owner)
  }
}

// The same two rules, for a statement that ends at the history's last step.
spec fn shows_the_peak(statement: Statement, history: [Tracker]) -> Bool {
  history.size == statement.end.step + 1
    and is_the_peak(statement.peak, history, statement.start.step)
    and every group: Text, owner: Text {
      statement.held_at_peak(group, owner) == history[statement.peak.when.step].held(group, owner)
    }
}

spec fn shows_the_peak_of(group: Str, statement: Statement, history: [Tracker]) -> Bool {
  (peak, start) = (statement.group_peak(group), statement.start.step)
  is_the_peak_of(group, peak, history, start) and every owner: Text {
    statement.held_at_group_peak(group, owner) == history[step_of(peak, start)].held(group, owner)
  }
}

// From the step `start` on, no moment was higher than the peak, and no earlier one was as high.
spec fn is_the_peak(peak: Peak, history: [Tracker], start: Int) -> Bool {
  step = peak.when.step
  0 <= start <= step < history.size
    and history[step].total == peak.amount
    and (every i in start..history.size { history[i].total <= peak.amount })
    and every i in start..step { history[i].total < peak.amount }
}

spec fn is_the_peak_of(group: Str, peak: Peak, history: [Tracker], start: Int) -> Bool {
  step = step_of(peak, start)
  0 <= start <= step < history.size
    and history[step].group_total(group) == peak.amount
    and (every i in start..history.size { history[i].group_total(group) <= peak.amount })
    and every i in start..step { history[i].group_total(group) < peak.amount }
}

// A group that has held nothing in the period reads as never used, at step 0.
spec fn step_of(group_peak: Peak, start: Int) -> Int {
  if group_peak == Peak {} { start } else { group_peak.when.step }
}
