// What a group's owners hold in all. The sum goes by name, and not by where each owner is kept, so
// code that moves an owner only has to say what each name reads as.

part of owners

// Each owner's name once, and perhaps some names that read as nothing.
spec fn Owners.names(self) -> [Text] {
  opaque

  claim result.all_distinct(name => name)
  claim every owner: Text {
    result.has(owner) or @holding_of(owner) == Holding {} or not @is_valid()
  } by {
    names_spell_their_texts()
  }

  match self {
    :one(name, _) => [name.spelling()]
    :several(crowd) => without_repeats(crowd.names())
  }
}

spec fn without_repeats(names: [Text]) -> [Text] {
  claim result.all_distinct(name => name)
  claim every name: Text { result.has(name) == names.has(name) }

  last = names.last() else return []
  others = without_repeats(names[..names.size - 1])
  if others.has(last) { others } else { others + [last] }
}

pub spec fn Owners.sum_of(self, names: [Text], reading: Reading) -> Int {
  names.sum(name => @amount_of(name, reading))
}

pub spec fn Owners.amount_of(self, owner: Str, reading: Reading) -> Int {
  if is_real(owner) { @holding_of(owner).amount(reading) } else { 0 }
}

pub spec fn Owners.sum(self, reading: Reading) -> Int {
  opaque

  claim result >= 0

  @sum_of(@names(), reading)
}

pub spec fn Owners.are_among(self, names: [Text], reading: Reading) -> Bool {
  every owner: Text { names.has(owner) or @holding_of(owner).amount(reading) == 0 }
}

pub proof fn some_are_within_sum(owners: Owners, names: [Text], reading: Reading) {
  require owners.is_valid() and names.all_distinct(name => name)
  claim owners.sum_of(names, reading) <= owners.sum(reading)
  claim if owners.are_among(names, reading) { owners.sum_of(names, reading) == owners.sum(reading) }

  sum_is_within(owners, names, owners.names(), reading)
  if owners.are_among(names, reading) { sum_is_within(owners, owners.names(), names, reading) }
}

proof fn sum_is_within(owners: Owners, part: [Text], whole: [Text], reading: Reading) {
  require part.all_distinct(name => name)
  require every name in part { whole.has(name) or owners.amount_of(name, reading) == 0 }
  decreases part.size
  claim owners.sum_of(part, reading) <= owners.sum_of(whole, reading)

  if part.last() is some(last) {
    others = part[..part.size - 1]
    if whole.find(last) is some(at) {
      sum_is_within(owners, others, whole.without(at), reading)
    } else {
      sum_is_within(owners, others, whole, reading)
    }
  }
}

pub proof fn one_is_within_sum(owners: Owners, owner: Str, reading: Reading) {
  require is_real(owner) and owners.is_valid()
  claim owners.holding_of(owner).amount(reading) <= owners.sum(reading)
}

// If only one name reads differently, the sums differ by as much as it does.
pub proof fn sums_differ(a: Owners, in_a: Reading, b: Owners, in_b: Reading, owner: Str) {
  require is_real(owner) and a.is_valid() and b.is_valid()
  require every name: Text {
    name == owner or a.holding_of(name).amount(in_a) == b.holding_of(name).amount(in_b)
  }

  claim a.sum(in_a) - a.holding_of(owner).amount(in_a)
    == b.sum(in_b) - b.holding_of(owner).amount(in_b)

  names = without_repeats(a.names() + b.names() + [owner])
  some_are_within_sum(a, names, in_a)
  some_are_within_sum(b, names, in_b)
  if names.find(owner) is some(at) {
    sum_differs_at(names, at, name => a.amount_of(name, in_a), name => b.amount_of(name, in_b))
  }
}

pub proof fn sums_follow(after: Owners, before: Owners, owner: Str, net: Int, steps: Steps) {
  require is_real(owner) and before.is_valid() and after.follows(before, owner, net, steps)
  claim after.sum(:now) == before.sum(:now) + net
  claim after.sum(:shared_peak(steps.shared_peak)) == before.sum(:shared_peak(steps.shared_peak))
  claim after.sum(:group_peak(steps.group_peak)) == before.sum(:group_peak(steps.group_peak))

  sums_differ(after, :now, before, :now, owner)
  sums_differ(
    after,
    :shared_peak(steps.shared_peak),
    before,
    :shared_peak(steps.shared_peak),
    owner,
  )
  sums_differ(after, :group_peak(steps.group_peak), before, :group_peak(steps.group_peak), owner)
}

// Why a new record needn't visit anyone: the shares at the latest step are what's held now.
pub proof fn sums_at_latest_step(owners: Owners, step: Step) {
  require owners.is_valid() and owners.is_older_than(step + 1)
  claim owners.sum(:shared_peak(step)) == owners.sum(:now)
  claim owners.sum(:group_peak(step)) == owners.sum(:now)

  sums_differ(owners, :shared_peak(step), owners, :now, "")
  sums_differ(owners, :group_peak(step), owners, :now, "")
}
