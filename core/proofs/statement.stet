// What a statement keeps of a group, and why its sums agree.

part of statement

spec fn is_copy_of(members: Group, shares: Snapshot?, own: OwnPeak?, shared_peak: Step) -> Bool {
  (shares is none or 0 < (shares?.total else 0) <= members.peak.amount)
    and own is some(kept)
    and kept.peak() == members.peak
    and every owner: Text {
      (shares?.held(owner) else 0) == members.amount(owner, :shared_peak(shared_peak))
        and kept.shares.held(owner) == members.amount(owner, members.own_peak())
    }
}

proof fn all_count_for_their_group(shares: [Share], group: Str) {
  require every share in shares { share.group == group }
  claim every name: Text {
    given_to(shares, name) == if name == group { shares.sum(share => share.amount) } else { 0 }
  }
}

proof fn parts_are_within_own_peaks(statement: Statement) {
  claim statement.peak.amount <= statement.sum_of_group_peaks()

  sum_of_named(statement.own_peaks, statement.shares_by_group.keys(), own => own.shares.total)
  prove statement.peak.amount
    <= statement.shares_by_group.entry_list().sum(entry => peak_in(statement.own_peaks, entry.key))
}

spec fn peak_in(peaks: Map<Text, OwnPeak>, name: Str) -> Int {
  figure_in(peaks, name, own => own.shares.total)
}
