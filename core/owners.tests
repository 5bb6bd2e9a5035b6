import ./steps { steps }

test "an only owner is replaced if it's idle, and otherwise joined" {
  var owners = Owners()
  expect owners.change("ann", 5, steps(1, peak: 0)) and owners.change("ann", -5, steps(2, peak: 0))
  expect not owners.change("bo", -1, steps(3, peak: 0))

  amount = each(4, 1 << 40)
  expect owners.change("bo", amount, steps(3, peak: 0)) and owners is :one(..)
  expect owners.change("bo", -amount, steps(4, peak: 3))

  late = each(5, 1 << 40)
  newcomer = each("cy", "an owner with a long name")
  expect owners.change(newcomer, 1, steps(late, peak: 3)) and owners is :several(_)
  expect owners.get("bo").at_shared_peak(3) == amount and owners.get("bo").held == 0
  expect owners.get(newcomer).held == 1 and owners.get("ann").is_idle(steps(late + 1, peak: 3))
}
