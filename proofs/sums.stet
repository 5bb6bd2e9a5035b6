// Lemmas about sums over two maps. They serve for a group's owners and for a tracker's groups.

pub spec fn amount_in<V: Copy>(map: Map<Text, V>, name: Str, amount: fn(V) -> Int) -> Int {
  if map.get(name) is some(value) { amount(value) } else { 0 }
}

// If no part ends below 0, then none ends above the whole. So only the whole needs a range check.
pub proof fn parts_end_within_whole<V: Copy, W: Copy>(
  parts: Map<Text, V>,
  amount: fn(V) -> Int,
  changes: Map<Text, W>,
  net: fn(W) -> Int,
) {
  require every _, value in parts { amount(value) >= 0 }
  require every name, change in changes { amount_in(parts, name, amount) + net(change) >= 0 }

  spec whole = parts.values().sum(amount) + changes.values().sum(net)
  claim whole >= 0
  claim every name, change in changes { amount_in(parts, name, amount) + net(change) <= whole }

  entries = changes.entry_list()
  sum_of_named_parts(parts, amount, changes.keys())
  prove entries.sum(entry => amount_in(parts, entry.key, amount)) <= parts.values().sum(amount)
  ends = entries.sum(entry => amount_in(parts, entry.key, amount) + net(entry.value))
  prove 0 <= ends <= whole
}

proof fn sum_of_named_parts<V: Copy>(parts: Map<Text, V>, amount: fn(V) -> Int, names: [Text]) {
  require every i in 0..names.size {
    every j in 0..i { names[i] != names[j] }
  }

  claim names.sum(name => amount_in(parts, name, amount))
    == parts.entry_list().sum(entry => if names.has(entry.key) { amount(entry.value) } else { 0 })

  if names.last() is some(last) {
    others = names[..names.size - 1]
    sum_of_named_parts(parts, amount, others)
  }
}
