test "nearly every short name is found, and never at another's position" {
  var shortcuts = Shortcuts()
  expect shortcuts.find(Name("")) is none
  for n in 0..2000 { shortcuts.push("service-{n}") }

  found = List.filled_by(2000, n => shortcuts.find(Name("service-{n}")))
  for n, position in found { expect position is none or position == n }
  expect found.count(position => position is none) < 10
  expect shortcuts.find(Name("service-2000")) is none
}

test "a long name takes a position, but isn't found" {
  var shortcuts = Shortcuts()
  shortcuts.push("a name of over 16 bytes")
  shortcuts.push("web")
  expect shortcuts.find(Name("a name of over 16 bytes")) is none
    and shortcuts.find(Name("web")) == 1
}
