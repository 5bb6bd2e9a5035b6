import ./statement { GroupPart }

const most = Int.max_value()

test "the nearest figure takes a half up, whatever the sizes" {
  expect [0, 499, 500, 1499, 1500].map(amount => nearest(amount, 1000)) == [0, 0, 1, 1, 2]
  expect [1, 2, 4, 5].map(amount => nearest(amount, 3)) == [0, 1, 1, 2]
  expect nearest(most, 1) == most and nearest(most, 2) == 1 << 62 and nearest(most, most) == 1
  expect nearest(most / 2, most) == 0 and nearest(most / 2 + 1, most) == 1
}

// The total is the nearest figure, unless it's given.
fn in_thousands(amounts: [Amount], total: Amount? = none) -> List<Amount> {
  var rows = List.filled_by(amounts.size, at => GroupPart { group: "{at}", amount: amounts[at] })
  apportion(edit rows, total else nearest(amounts.sum(), 1000), 1000)
  rows.map(row => row.amount)
}

test "nearest figures that add up are kept" {
  expect in_thousands([2500, 1000]) == [3, 1] and in_thousands([]) == []
  expect in_thousands([1400, 1600, 300]) == [1, 2, 0]
}

test "if the nearest figures come to too little, the largest remainders go up" {
  expect in_thousands([9300, 5000, 1450, 400]) == [9, 5, 2, 0]
  expect in_thousands([400, 400, 400, 400]) == [1, 1, 0, 0]
}

test "if they come to too much, the smallest remainders go down" {
  expect in_thousands([9550, 5000, 1700, 600]) == [9, 5, 2, 1]
  expect in_thousands([500, 500, 500]) == [1, 1, 0]
}

test "the total may be rounded away from its nearest figure" {
  (total, figures) = each((3, [1, 1, 1]), (4, [1, 2, 1]))
  expect in_thousands([1000, 1200, 1100], total) == figures
}
