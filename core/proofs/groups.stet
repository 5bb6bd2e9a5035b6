// Lemmas that carry what's proved of each group up to all of them.

part of groups

pub proof fn empty_has_no_shares(members: Group) {
  require members.is_empty()
  claim every step: Step { members.total_at_shared_peak(step) == 0 }
}

// A group that an update doesn't name follows it just by staying as it was.
proof fn settled_groups_follow(groups: Groups, now: When, shared_peak: Step) {
  require groups.is_settled(now.step, shared_peak)
  claim groups.follows(groups, now, shared_peak)
}

proof fn follows_if_one_does(
  after: Groups,
  before: Groups,
  group: Str,
  now: When,
  shared_peak: Step,
) {
  require before.is_settled(now.step, shared_peak)
  require after.only_changes(before, group, shared_peak)
  require after.group(group).follows(before.group(group), now, shared_peak)
  claim after.follows(before, now, shared_peak)

  settled_groups_follow(before, now, shared_peak)
}

// If no owner ends below 0, then no group ends above the total.
pub proof fn groups_end_within_total(groups: Groups, plan: Map<Text, Nets>) {
  require groups.covers(plan)

  spec total = groups.total() + sum_of_nets(plan)
  claim total >= 0
  claim every group, nets in plan { groups.group(group).total + nets.values().sum() <= total }

  prove every group, nets in plan { groups.group(group).total + nets.values().sum() >= 0 } by {
    grouping.owners_end_within_total(groups.group(group), nets)
  }

  entries = plan.entry_list()
  sum_of_named(groups.by_name, plan.keys(), members => members.total)
  prove entries.sum(entry => total_in(groups.by_name, entry.key)) <= groups.total()
  ends = entries.sum(entry => total_in(groups.by_name, entry.key) + entry.value.values().sum())
  prove 0 <= ends <= total
}

spec fn total_in(groups: Map<Text, Group>, name: Str) -> Int {
  figure_in(groups, name, members => members.total)
}
