// Lemmas that carry what's proved of each group up to the whole tracker.

part of whoheld

// A group that has never been used is the same as an empty one.
spec fn group_in(groups: Map<Text, Group>, group: Str) -> Group { groups.get(group) else Group() }

proof fn shares_of_a_record_add_up(groups: Map<Text, Group>, step: Step) {
  require every _, members in groups { members.is_older_than(step + 1) }
  claim groups.values().sum(members => members.total_at_shared_peak(step))
    == groups.values().sum(members => members.total)

  prove every members in groups.values() { members.total_at_shared_peak(step) == members.total }
}

proof fn follows_if_its_groups_do(before: Tracker, after: Tracker, now: When) {
  require after.step == before.step + 1 and now.step == after.step
  require after.peak == before.peak.after(after.total, now)
  require every group: Text {
    group_in(after.groups, group)
      .follows(group_in(before.groups, group), now, before.peak.when.step)
  }

  claim after.follows(before, now.time)

  prove every group: Text { after.group_peak_follows(before, group, now) } by {
    prove group_in(after.groups, group)
      .follows(group_in(before.groups, group), now, before.peak.when.step)
  }

  prove every group: Text, owner: Text {
    after.held_at_peak(group, owner)
      == if after.total > before.peak.amount {
        after.held(group, owner)
      } else {
        before.held_at_peak(group, owner)
      }
  } by {
    prove group_in(after.groups, group)
      .follows(group_in(before.groups, group), now, before.peak.when.step)
    shares_at_latest_step(group_in(after.groups, group), after.step)
  }
}

spec fn is_updated(
  after: Group,
  before: Group,
  plan: Map<Text, Nets>,
  group: Str,
  now: When,
  shared_peak: Step,
) -> Bool {
  after.follows(before, now, shared_peak) and every owner: Text {
    after.held(owner) == before.held(owner) + net_in(plan, group, owner)
  }
}

proof fn groups_end_within_total(groups: Map<Text, Group>, plan: Map<Text, Nets>) {
  require every group, nets in plan { group_in(groups, group).covers(nets) }

  spec total = sum_of_totals(groups) + sum_of_nets(plan)
  claim total >= 0
  claim every group, nets in plan { group_in(groups, group).total + nets.values().sum() <= total }

  prove every group, nets in plan { group_in(groups, group).total + nets.values().sum() >= 0 } by {
    ends_at_least_empty(group_in(groups, group), nets)
  }

  parts_end_within_whole(groups, members => members.total, plan, nets => nets.values().sum())
}

proof fn shares_stay_within_group_peaks(
  before: Map<Text, Group>,
  after: Map<Text, Group>,
  now: When,
  shared_peak: Step,
) {
  require every _, members in before {
    members.total_at_shared_peak(shared_peak) <= members.peak.amount
  }

  require every group: Text {
    group_in(after, group).follows(group_in(before, group), now, shared_peak)
  }

  claim every _, members in after {
    members.total_at_shared_peak(shared_peak) <= members.peak.amount
  }

  claim every _, members in after {
    members.total_at_shared_peak(now.step) <= members.peak.amount
  }
}
