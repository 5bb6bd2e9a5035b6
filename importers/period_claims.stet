// Claims for itself what the package claims of closing a period, and of a statement's exact
// reports, `join` and `extend`.

must only panic explicitly

import whoheld { GroupPart, GroupPeak, NotAdjacent, Share, Statement, Tracker, When }

fn close_period(edit tracker: Tracker, time: Moment?) -> Statement {
  claim result.start == old tracker.period_start and result.end == tracker.period_start
  claim (old tracker).is_reported_by(result)
  claim tracker.step == old tracker.step + 1
  claim tracker.period_start == When { step: tracker.step, time }
  claim tracker.holds_the_same_as(old tracker) and tracker.has_just_started()

  tracker.close_period(time)
}

fn statement_so_far(tracker: Tracker) -> Statement {
  claim result.start == tracker.period_start and result.end == When { step: tracker.step }
  claim tracker.is_reported_by(result)

  tracker.statement_so_far()
}

fn join(first: Statement, second: Statement) -> Statement fails NotAdjacent {
  claim fails == (second.start.step != first.end.step)
  claim if fails refusal {
    refusal.first_ends == first.end.step and refusal.second_starts == second.start.step
  }

  claim if succeeds { result.is_join_of(first, second) }

  first.join(second)
}

fn extend(edit first: Statement, second: Statement) fails NotAdjacent {
  claim fails == (second.start.step != old first.end.step)
  claim if fails refusal {
    refusal.first_ends == first.end.step and refusal.second_starts == second.start.step
  }

  claim if succeeds { first.is_join_of(old first, second) } else { identical(first, old first) }

  first.extend(second)
}

fn shares_at_peak(statement: Statement) -> List<Share> {
  claim result.sum(share => share.amount) == statement.peak.amount
  claim every share: Share {
    result.count_of(share)
      == Int(share.amount > 0 and share.amount == statement.held_at_peak(share.group, share.owner))
  }

  claim every group: Text {
    result.sum(share => if share.group == group { share.amount } else { 0 })
      == statement.part_of(group)
  }

  statement.shares_at_peak()
}

fn shares_at_group_peak(statement: Statement, group: Str) -> List<Share> {
  claim result.sum(share => share.amount) == statement.group_peak(group).amount
  claim every share: Share {
    result.count_of(share) == Int(
      share.group == group
        and share.amount > 0
        and share.amount == statement.held_at_group_peak(group, share.owner)
    )
  }

  statement.shares_at_group_peak(group)
}

fn parts_at_peak(statement: Statement) -> List<GroupPart> {
  claim result.sum(row => row.amount) == statement.peak.amount
  claim every row: GroupPart {
    result.count_of(row) == Int(row.amount > 0 and row.amount == statement.part_of(row.group))
  }

  statement.parts_at_peak()
}

fn group_peaks(statement: Statement) -> List<GroupPeak> {
  claim every row: GroupPeak {
    result.count_of(row) == Int(row.peak.amount > 0 and row.peak == statement.group_peak(row.group))
  }

  statement.group_peaks()
}

fn saved_by_sharing(statement: Statement) -> i128 {
  claim result == statement.sum_of_group_peaks() - statement.peak.amount
  claim result >= 0

  statement.saved_by_sharing()
}

fn main() {
  var memory = Tracker()
  memory.gain("web", "cache", 30)
  day = close_period(edit memory, none)
  memory.apply([:release("web", "cache", 10), :gain("jobs", "backup", 15)])
  var all = copy day
  extend(edit all, statement_so_far(memory))
  for share in shares_at_peak(all) + shares_at_group_peak(all, "web") {
    Console.print("{share.owner} held {share.amount}")
  }

  for row in parts_at_peak(all) { Console.print("{row.group}'s part was {row.amount}") }
  Console.print("{group_peaks(all).size} groups saved {saved_by_sharing(all)}")
  _ = join(all, day) catch refusal { Console.print("refused: {refusal}") }
}
