import ./steps { steps }

test "an owner who outgrows 32 bits leaves the table, and keeps its shares" {
  var owners = Crowd()
  expect owners.change("ann", 1, steps(1, peak: 0)) and owners.change("bo", 7, steps(2, peak: 1))
  expect owners.change("bo", Int(u32.max_value()) - 7, steps(3, peak: 2))
  expect owners.others.is_empty()

  expect owners.change("bo", 1, steps(4, peak: 2)) and owners.others.keys() == ["bo"]
  expect owners.get("bo").held == 1 << 32 and owners.get("bo").at_shared_peak(2) == 7
  expect not owners.change("bo", -(1 << 32) - 1, steps(5, peak: 2))
}

test "the shares outlast more steps than fit in 32 bits" {
  var owners = Crowd()
  for n, owner in ["ann", "bo", "cy"] { expect owners.change(owner, 5, steps(n + 1, peak: n)) }
  expect owners.change("ann", -2, steps(4, peak: 3))

  late = each((1 << 32) - 1, 1 << 32, (1 << 32) + 3, 1 << 50)
  expect owners.change(each("bo", "dee"), 1, steps(late, peak: 3))
  expect owners.change("cy", -5, steps(late + 1, peak: 3))
  expect ["ann", "bo", "cy", "dee"].map(owner => owners.get(owner).at_shared_peak(3))
    == [5, 5, 5, 0]
  expect ["ann", "cy"].map(owner => owners.get(owner).at_shared_peak(late + 1)) == [3, 0]
  expect owners.others.is_empty()
}

// These all start their search in the first 32nd of the table.
fn colliding_names(about: Int) -> List<Text> {
  List.filled_by(32 * about, n => "{n}").filter(text => Name(text).hash() >> 59 == 0)
}

test "names that were chosen to collide are left to the map" {
  names = colliding_names(700)
  var owners = Crowd()
  for n, owner in names { expect owners.change(owner, 1 + n, steps(n + 1, peak: n)) }
  expect owners.others.size > 100 and owners.holdings().size == names.size
  for n, owner in names { expect owners.get(owner).held == 1 + n }
}

test "an owner who finds no slot in a rebuilt table is left to the map" {
  names = colliding_names(700)
  var owners = Crowd { table: Table(16_000, first_step: 0) }
  for owner in names { expect owners.change(owner, 1, steps(1, peak: 0)) }
  expect owners.others.is_empty()

  // So late a step calls for a rebuild, and a smaller table squeezes the names together.
  expect owners.change("late", 1, steps(1 << 40, peak: 0))
  expect owners.others.size > 100 and owners.holdings().size == names.size + 1
  expect names.all(owner => owners.get(owner).held == 1)
}

test "ordinary names all stay in the table, as it grows from the smallest size" {
  var owners = Crowd()
  for n in 0..3000 {
    expect owners.change("session-{n}", 1 + n, steps(n + 1, peak: 0))
    if n % 3 == 2 {
      expect owners.change("session-{n / 2}", -1, steps(n + 1, peak: 0))
    }
  }

  expect owners.others.is_empty() and owners.get("session-2999").held == 3000
}

// The proofs would allow the short path to give up every time, which would only be slow.
test "nearly every ordinary owner can be changed by the short path" {
  names = List.filled_by(3000, n => "session-{n}")
  var owners = Crowd(), changed = 0
  for owner in names { expect owners.change(owner, 1, steps(1, peak: 0)) }
  for owner in names {
    before = owners.change_quickly(Name(owner), 1, steps(2, peak: 1), may_forget: false)
    changed += Int(before is not none)
  }

  expect changed > 2700
}
