test "only the same short texts have the same name" (a: Text, b: Text) {
  (short_a, short_b) = (a.first_bytes(max_size), b.first_bytes(max_size))
  expect (Name(short_a) == Name(short_b)) == (short_a == short_b)
  expect (Name(a) == too_long) == not fits(a)
}

test "a name's length counts, whatever it's filled with" {
  filler = each("\0", "a", "\u{7f}")
  size = each(0..=max_size)
  expect Name(filler.repeat(size)) != Name(filler.repeat(size + 1))
}

test "a name gives back its text" (text: Text) {
  short = text.first_bytes(max_size)
  expect Name(short).text() == short
}

test "names sort as their texts do" (a: Text, b: Text, shared: Text) {
  (first, second) = (shared.first_bytes(9) + a, shared.first_bytes(9) + b)
  (short_a, short_b) = (first.first_bytes(max_size), second.first_bytes(max_size))
  expect (Name(short_a).sort_key() < Name(short_b).sort_key()) == (short_a < short_b)
}
