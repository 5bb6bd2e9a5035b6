// The rules about a whole history, in terms of a list that has a copy of every moment. This file is
// only here for its proofs, and the package's users can't import it.

import ./whoheld { Change, Tracker }

pub type Update = single(Change) | batch(List<Change>)

// Returns the tracker as it was at each step.
pub fn replay(updates: [(Update, Moment?)], group: Str) -> List<Tracker> {
  claim result.last() is some(latest) and remembers_the_peak(latest, result)
  claim result.last() is some(latest) and remembers_the_peak_of(group, latest, result)

  var tracker = Tracker(), history: List<Tracker> = [tracker]
  for (update, time) in updates {
    invariant history.size == tracker.step + 1 and identical(history[tracker.step], tracker)

    // This holds after every update, and not only after the last.
    invariant remembers_the_peak(tracker, history)

    // So does the group's own rule.
    invariant remembers_the_peak_of(group, tracker, history)

    if is_accepted(edit tracker, update, time) { history.push(tracker) }
  }

  history
}

fn is_accepted(edit tracker: Tracker, update: Update, time: Moment?) -> Bool {
  claim if result {
    tracker.follows(old tracker, if update is :single(:release(..)) { none } else { time })
  } else {
    identical(tracker, old tracker)
  }

  {
    match update {
      :single(:gain(group, owner, amount)) => tracker.gain(group, owner, amount, time)
      :single(:release(group, owner, amount)) => tracker.release(group, owner, amount)
      :batch(changes) => tracker.apply(changes, time)
    }
  } catch _ {
    return false
  }

  true
}

// No moment was higher than the peak, no earlier one was as high, and the shares are that moment's.
spec fn remembers_the_peak(tracker: Tracker, history: [Tracker]) -> Bool {
  step = tracker.peak.when.step
  step < history.size
    and history[step].total == tracker.peak.amount
    and (every i in 0..history.size { history[i].total <= tracker.peak.amount })
    and (every i in 0..step { history[i].total < tracker.peak.amount })
    and every group: Text, owner: Text {
      tracker.held_at_peak(group, owner) == history[step].held(group, owner)
    }
}

// The same, for one group's own peak.
spec fn remembers_the_peak_of(group: Str, tracker: Tracker, history: [Tracker]) -> Bool {
  peak = tracker.group_peak(group)
  step = peak.when.step
  step < history.size
    and history[step].group_total(group) == peak.amount
    and (every i in 0..history.size { history[i].group_total(group) <= peak.amount })
    and (every i in 0..step { history[i].group_total(group) < peak.amount })
    and every owner: Text {
      tracker.held_at_group_peak(group, owner) == history[step].held(group, owner)
    }
}
