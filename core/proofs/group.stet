// Why no owner's amount overflows if its group's total doesn't.

part of group

proof fn prepare_to_change(members: Group, owner: Str) {
  require is_real(owner)
  claim members.amount(owner, :now) <= members.total
  claim not Name(owner).is_valid() or Name(owner).spelling() == owner

  names_spell_their_texts()
  owning.one_is_within_sum(members.owners, owner, :now)
}

// If no owner ends below 0, then none ends above the total.
pub proof fn owners_end_within_total(members: Group, nets: Nets) {
  require members.covers(nets)

  spec total = members.total + nets.values().sum()
  claim total >= 0
  claim every owner, net in nets { members.amount(owner, :now) + net <= total }

  entries = nets.entry_list()
  owning.some_are_within_sum(members.owners, nets.keys(), :now)
  ends = entries.sum(entry => members.owners.amount_of(entry.key, :now) + entry.value)
  prove 0 <= ends <= total
}
