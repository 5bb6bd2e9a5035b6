// A group of owners, with its own total and its own peak.

import ./holding { Holding }
import ./peak { Amount, Peak, Step, When }

pub type Group { owners: Map<Text, Holding>, pub readonly total: Amount, pub readonly peak: Peak }
  claim @total == @owners.values().sum(holding => holding.held)
  claim @peak.amount == @owners.values().sum(holding => holding.at_group_peak(@peak.when.step))
  claim @total <= @peak.amount

pub fn Group.new() -> Group { Group { owners: Map(), total: 0, peak: Peak {} } }

pub fn Group.held(self, owner: Str) -> Amount {
  claim result <= @total

  @owners.get(owner)?.held else 0
}

pub fn Group.held_at_own_peak(self, owner: Str) -> Amount {
  @owners.get(owner)?.at_group_peak(@peak.when.step) else 0
}

pub fn Group.held_at_shared_peak(self, owner: Str, shared_peak: Step) -> Amount {
  @owners.get(owner)?.at_shared_peak(shared_peak) else 0
}

// Changes what one owner holds. The caller has checked that the change can be accepted.
pub fn Group.change(edit self, owner: Str, net: Int, now: When, shared_peak: Step) {
  proved require @is_older_than(now.step) and shared_peak < now.step
  proved require @held(owner) + net >= 0 and @total + net <= Int.max_value()
  claim every name: Text {
    @held(name) == (old self).held(name) + if name == owner { net } else { 0 }
  }

  claim @total == old @total + net
  claim @follows(old self, now, shared_peak)

  edit holding = @owners.get_or_insert(owner, Holding())
  holding.set(holding.held + net, now.step, shared_peak, @peak.when.step)
  @total += net
  @peak = @peak.after(@total, now)
}

pub spec fn Group.is_older_than(self, step: Int) -> Bool {
  @peak.when.step < step and every _, holding in @owners { holding.changed < step }
}

pub spec fn Group.total_at_shared_peak(self, shared_peak: Step) -> Int {
  @owners.values().sum(holding => holding.at_shared_peak(shared_peak))
}

// What every update does to a group, whether or not it names that group.
pub spec fn Group.follows(self, before: Group, now: When, shared_peak: Step) -> Bool {
  @peak_follows(before, now)
    and @keeps_shared_peak(before, shared_peak)
    and @is_older_than(now.step + 1)
}

// A higher total is the group's new peak, with what each owner holds now as its
// shares. Any other total, even a tie, leaves the peak and its shares as they were.
pub spec fn Group.peak_follows(self, before: Group, now: When) -> Bool {
  if @total > before.peak.amount {
    @peak.amount == @total
      and @peak.when == now
      and every owner: Text { @held_at_own_peak(owner) == @held(owner) }
  } else {
    @peak == before.peak
      and every owner: Text { @held_at_own_peak(owner) == before.held_at_own_peak(owner) }
  }
}

pub spec fn Group.keeps_shared_peak(self, before: Group, shared_peak: Step) -> Bool {
  @total_at_shared_peak(shared_peak) == before.total_at_shared_peak(shared_peak)
    and every owner: Text {
      @held_at_shared_peak(owner, shared_peak) == before.held_at_shared_peak(owner, shared_peak)
    }
}

// Why a new record needn't visit anyone: the shares at the latest step are what's held now.
pub proof fn shares_at_latest_step(members: Group, step: Step) {
  require members.is_older_than(step + 1)
  claim members.total_at_shared_peak(step) == members.total
  claim every owner: Text {
    members.held_at_shared_peak(owner, step) == members.held(owner)
  }
}
