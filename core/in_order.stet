// The fast way to make a batch. Nearly every batch can be made one change after another, with no
// owner short and no total too large on the way. That needs no map of its owners, and only one
// visit to each. If it turns out not to work, the changes so far are undone.

import ./batch { Change }
import ./groups { Groups }
import ./holding { Holding }
import ./peak { Amount, Step, When }

// A batch of up to this many changes allocates nothing.
const short_batch = 8

// Returns the new shared total. If it returns none, it has changed nothing, and the batch may still
// be acceptable by its end result.
pub inline fn apply(
  edit groups: Groups,
  changes: [Change],
  total: Amount,
  now: When,
  shared_peak: Step,
) -> Amount? {
  var on_stack: [Holding?; short_batch] = [none; short_batch], on_heap = List<Holding?>()
  if changes.size > short_batch { on_heap.grow_to(changes.size, none) }

  // What each change's owner held before it. It stays none for a gain that has to wait, because
  // adding or moving an owner can't be undone.
  edit log = if changes.size > short_batch { on_heap[..] } else { on_stack[..] }
  var running = total, has_more_to_do = false
  for at, change in changes {
    (group, owner, net) = change.parts()
    running = Amount.of(running.checked_add(net) else -1) else {
      undo(edit groups, changes[..at], log)
      return none
    }

    if groups.change_in_place(group, owner, net, now.step, shared_peak) is some(change_made) {
      (before, is_above_peak) = change_made
      log[at] = before
      has_more_to_do |= is_above_peak
      continue
    }

    if net < 0 {
      undo(edit groups, changes[..at], log)
      return none
    }

    has_more_to_do = true
  }

  if has_more_to_do { finish(edit groups, changes, log, now, shared_peak) }
  running
}

fn undo(edit groups: Groups, changes: [Change], log: [Holding?]) {
  for at, change in reverse changes {
    (group, owner, net) = change.parts()
    if log[at] is some(before) { groups.undo(group, owner, net, before, proof_only(groups)) }
  }
}

// Makes the gains that had to wait, and only then looks for new peaks.
fn finish(edit groups: Groups, changes: [Change], log: [Holding?], now: When, shared_peak: Step) {
  for at, change in changes {
    if log[at] is none and change is :gain(group, owner, amount) {
      groups.gain_partway(group, owner, amount, now.step, shared_peak)
    }
  }

  for change in changes {
    if change is :gain(group, _, _) { groups.end_update(group, now) }
  }
}
