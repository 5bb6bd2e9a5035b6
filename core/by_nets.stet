// The way to make any batch: judge it by what each owner gains in all, and only then change
// anything. That takes a map of the batch's owners, so it's kept for those that in_order.stet gives
// up on.

import ../whoheld { Refusal, Shortfall }
import ./batch { Change, Nets, net_in, net_of_all, net_of_owner }
import ./groups as grouping { Groups }
import ./peak { Amount, Step, When }

// Returns the new shared total. A refusal changes nothing.
pub fn apply(
  edit groups: Groups,
  changes: [Change],
  total: Amount,
  now: When,
  shared_peak: Step,
) -> Amount fails Refusal {
  proved require groups.is_settled(now.step, shared_peak) and total == groups.total()
  claim if succeeds {
    result == groups.total()
      and groups.differs_by_batch(old groups, changes)
      and groups.follows(old groups, now, shared_peak)
      and groups.only_adds_holders(old groups)
  }

  claim if fails refusal {
    identical(groups, old groups) and explains(refusal, groups, changes)
  }

  plan = batch.nets_by_group(changes)
  if first_shortfall(groups, plan) is some(shortfall) { fail :not_held(shortfall) }
  proof grouping.groups_end_within_total(groups, plan)
  new_total = Amount.of(total + batch.total_net(changes)) else fail :total_too_large
  groups.change_all(plan, now, shared_peak)
  new_total
}

fn first_shortfall(groups: Groups, plan: Map<Text, Nets>) -> Shortfall? {
  proved require every group: Text, owner: Text {
    i128.min_value() < net_in(plan, group, owner) <= i128.max_value() - Int.max_value()
  }

  claim if result is some(Shortfall { group, owner, short_by }) {
    short_by > 0 and groups.held(group, owner) + net_in(plan, group, owner) == -short_by
  } else {
    groups.covers(plan)
  }

  for group, nets in plan {
    for owner, net in nets {
      left = (groups.get(group)?.held(owner) else 0) + net
      if left < 0 { return Shortfall { group, owner, short_by: -left } }
    }
  }

  none
}

// The refusal's reason is true of the batch's end result.
spec fn explains(refusal: Refusal, groups: Groups, changes: [Change]) -> Bool {
  match refusal {
    :not_held(Shortfall { group, owner, short_by }) =>
      short_by > 0 and groups.held(group, owner) + net_of_owner(changes, group, owner) == -short_by
    :total_too_large => groups.total() + net_of_all(changes) > Int.max_value()
      and every group: Text, owner: Text {
        groups.held(group, owner) + net_of_owner(changes, group, owner) >= 0
      }
  }
}
