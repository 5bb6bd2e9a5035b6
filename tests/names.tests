// Names that are as hard on the package's tables as they can be, for the tests of cost.

import ../core/name { Name }

pub type Naming = usual | long | colliding

// Returns this many different names.
pub fn names_for(naming: Naming, count: Int) -> List<Text> {
  match naming {
    :usual => List.filled_by(count, n => "{n}")
    :long => List.filled_by(count, n => "all of these begin with the same words, and then {n}")
    :colliding => colliding_names(count)
  }
}

// These all have the same hash, so no table is large enough to part them. The hash mixes the first
// eight bytes, and then the last eight are free to cancel that out, if they happen to be ASCII.
fn colliding_names(count: Int) -> List<Text> {
  top_bits: u64 = 0x8080_8080_8080_8080
  var names = List<Text>(), low = top_bits
  while names.size < count {
    low = (low + 1) | top_bits
    high = low *% 0x9e37_79b9_7f4a_7c15
    if high & top_bits == top_bits {
      names.push(concat([(~low).le_bytes(), (~high).le_bytes()]).into_text() else never)
    }
  }

  names
}

// If the hash changes, so must the way that these are made, or the tests of cost would show
// nothing.
test "the colliding names are all different, and have one hash" {
  names = names_for(:colliding, 1000)
  expect Set.of(names).size == 1000 and names.all(name => name.size == 16)
  expect names.all(name => Name(name).hash() == Name(names[0]).hash())
}
