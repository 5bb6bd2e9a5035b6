// The fast way to make a batch. Nearly every batch can be made one change after another, with no
// owner short and no total too large on the way. That needs no map of its owners, and only one
// visit to each. If it turns out not to work, the changes so far are undone, and the batch is left
// to by_nets.stet.

part proofs/in_order

import ./batch { Change, net_of_all, net_of_owner }
import ./groups { Groups }
import ./holding { Holding }
import ./peak { Amount, Step, When }

// A batch of up to this many changes allocates nothing.
const short_batch = 8

// Returns the new shared total. If it returns none, it has changed nothing, and the batch may still
// be acceptable by its end result.
pub inline fn apply(
  edit groups: Groups,
  changes: [Change],
  total: Amount,
  now: When,
  shared_peak: Step,
) -> Amount? {
  proved require groups.is_settled(now.step, shared_peak) and total == groups.total()
  claim if result is some(new_total) {
    new_total == groups.total()
      and groups.differs_by_batch(old groups, changes)
      and groups.follows(old groups, now, shared_peak)
      and groups.only_adds_holders(old groups)
  } else {
    identical(groups, old groups)
  }

  var on_stack: [Holding?; short_batch] = [none; short_batch], on_heap = List<Holding?>()
  if changes.size > short_batch { on_heap.grow_to(changes.size, none) }

  // What each change's owner held before it. It stays none for a gain that has to wait, because
  // adding or moving an owner can't be undone.
  edit log = if changes.size > short_batch { on_heap[..] } else { on_stack[..] }
  var running = total, has_more_to_do = false

  // For the proof: the groups before each change so far, and the gains that are waiting.
  spec var trail: [Groups] = [groups]
  spec var waiting: [Change] = []
  for at, change in changes {
    invariant changes.size <= log.size and every i in at..log.size { log[i] is none }
    invariant leads_back(trail, changes[..at], log)
    invariant identical(trail[0], old groups) and identical(trail[at], groups)
    invariant are_waiting(waiting, changes[..at], log)
    invariant groups.is_partway(old groups, now.step, shared_peak)
    invariant groups.has_groups_of(old groups)
    invariant running == total + net_of_all(changes[..at])
    invariant running == groups.total() + net_of_all(waiting)
    invariant every group: Text, owner: Text {
      groups.held(group, owner) + net_of_owner(waiting, group, owner)
        == (old groups).held(group, owner) + net_of_owner(changes[..at], group, owner)
    }

    invariant has_more_to_do or every change_left in waiting { change_left.net() == 0 }
    invariant every group: Text {
      groups.group(group).is_within_peak() or (has_more_to_do and gains_in(changes[..at], group))
    }

    proof waiting_only_adds(waiting)
    (group, owner, net) = change.parts()

    // An overflow reads as -1, so that one test catches a total that's too large or below 0.
    // Testing for each apart takes more instructions.
    running = Amount.of(running.checked_add(net) else -1) else {
      undo(edit groups, changes[..at], log, proof_only(trail))
      return none
    }

    if groups.change_in_place(group, owner, net, now.step, shared_peak) is some(change_made) {
      (before, is_above_peak) = change_made
      log[at] = before
      has_more_to_do |= is_above_peak
      spec trail = trail + [groups]
      spec waiting = waiting + [no_change()]
      continue
    }

    if net < 0 {
      undo(edit groups, changes[..at], log, proof_only(trail))
      return none
    }

    has_more_to_do = true
    spec trail = trail + [groups]
    spec waiting = waiting + [change]
  }

  if has_more_to_do {
    gain_the_rest(edit groups, changes, log, now.step, shared_peak, proof_only(waiting))
    look_for_peaks(edit groups, changes, now, shared_peak)
  } else {
    proof nothing_is_waiting(waiting)
  }

  running
}

fn undo(edit groups: Groups, changes: [Change], log: [Holding?], trail: ProofOnly<List<Groups>>) {
  proved require leads_back(trail, changes, log) and identical(trail[changes.size], groups)
  claim identical(groups, trail[0])

  for at, change in reverse changes {
    invariant identical(groups, trail[at])

    (group, owner, net) = change.parts()
    if log[at] is some(before) {
      groups.undo(group, owner, net, before, proof_only(trail[at]))
    }
  }
}

// Makes the gains that had to wait.
fn gain_the_rest(
  edit groups: Groups,
  changes: [Change],
  log: [Holding?],
  now: Step,
  shared_peak: Step,
  waiting: ProofOnly<List<Change>>,
) {
  proved require are_waiting(waiting, changes, log) and groups.is_ready_for(now, shared_peak)
  proved require groups.total() + net_of_all(waiting) <= Int.max_value()
  claim groups.is_partway(old groups, now, shared_peak)
  claim groups.differs_by_batch(old groups, waiting) and groups.only_adds_holders(old groups)
  claim every group: Text {
    groups.group(group).total == (old groups).group(group).total or gains_in(changes, group)
  }

  for at, change in changes {
    invariant groups.is_partway(old groups, now, shared_peak)
    invariant groups.differs_by_batch(old groups, waiting[..at])

    if log[at] is none and change is :gain(group, owner, amount) {
      groups.gain_partway(group, owner, amount, now, shared_peak)
    }
  }
}

fn look_for_peaks(edit groups: Groups, changes: [Change], now: When, shared_peak: Step) {
  proved require groups.is_ready_for(now.step, shared_peak)
  proved require every group: Text {
    groups.group(group).is_within_peak() or gains_in(changes, group)
  }

  claim groups.has_sums_of(old groups) and groups.has_groups_of(old groups)
  claim every group: Text { groups.group(group).ends((old groups).group(group), now) }

  for at, change in changes {
    invariant every group: Text {
      (members, was) = (groups.group(group), (old groups).group(group))
      if gains_in(changes[..at], group) { members.ends(was, now) } else { identical(members, was) }
    }

    if change is :gain(group, _, _) { groups.end_update(group, now) }
  }
}
