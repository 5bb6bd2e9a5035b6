// The claims in proved.stet are proved. These show that `replay` makes the history that they mean.

type Name = a | b
type Small = Int where -3 <= it <= 3

fn change_for(move: (Name, Name, Small)) -> Change {
  (group, owner, net) = move
  if net < 0 { :release(group.name, owner.name, -net) } else { :gain(group.name, owner.name, net) }
}

test "any history is remembered" (updates: List<(List<(Name, Name, Small)>, Moment?)>) {
  history = replay(
    updates.map(((moves, time)) => match moves {
      [move] => (Update.single(change_for(move)), time)
      else => (Update.batch(moves.map(change_for)), time)
    }),
    "a",
  )
  expect history.size <= updates.size + 1
}

test "a release ignores its time, and a refusal adds no moment" {
  time = Moment.from_seconds(9)
  gain = Update.single(:gain("a", "b", 2))
  release = Update.single(:release("a", "b", 2))
  history = replay([(gain, time), (release, time), (release, time), (gain, time)], "a")
  expect history.map(tracker => tracker.total) == [0, 2, 0, 2]
}

test "a close adds a moment, and the last statement starts there" {
  gain = Update.single(:gain("a", "b", 2))
  is_closing = each(false, true)
  (statement, history) =
    last_statement([(gain, none), (:close, none), (gain, none)], "a", is_closing)
  expect history[..4].map(tracker => tracker.total) == [0, 2, 2, 4]
  expect statement.start.step == 2 and statement.end.step == 3 + Int(is_closing)
}

test "the joined statement and the long one both cover every update" {
  gain = Update.single(:gain("a", "b", 2))
  updates: List<(Update, Moment?)> = [(gain, none), (:close, none), (gain, none), (:close, none)]
  is_closing = each(false, true)
  (joined, long) = joined_and_long(Tracker(), updates, is_closing, none)
  expect joined == long and long.start.step == 0 and long.end.step == 4 + Int(is_closing)
  expect long.peak.amount == 4
}
