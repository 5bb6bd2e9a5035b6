// Finds a group's position by its name, several times faster than a Map does. It doesn't find a
// long name, or one that collides with too many others, so the caller has to fall back on its Map.

import ./name as naming { Name }

const unused = u32.max_value()
const max_probes = 4

// With so many cells to spare, nearly every name is found at the first probe.
const cells_per_name = 8

pub type Shortcuts {
  pub readonly names: List<Name> = [],  // By position.
  cells: List<u32> = [],                // A hash table of positions.
}
  // No cell leads to a long name, since all of those look alike.
  claim every position in @cells {
    position == unused or (@names.get(position) is some(name) and name != naming.too_long)
  }

pub fn Shortcuts.new() -> Shortcuts { Shortcuts {} }

pub inline fn Shortcuts.find_at_once(self, name: Name) -> Int? {
  claim if result is some(position) { @leads_to(name, position) }

  @find_in_cell(name, @home_of(name))
}

pub fn Shortcuts.find(self, name: Name) -> Int? {
  claim if result is some(position) { 0 <= position < @names.size }
  claim if result is some(position) { @leads_to(name, position) }

  home = @home_of(name)
  for at in home..home + max_probes {
    if @find_in_cell(name, at) is some(position) { return position }
  }

  none
}

inline fn Shortcuts.find_in_cell(self, name: Name, at: Int) -> Int? {
  position = try @cells.get(at)
  if (try @names.get(position)) == name { position } else { none }
}

// Gives a name the next position.
pub fn Shortcuts.push(edit self, text: Str) {
  claim @names == old @names + [Name(text)]

  @names.push(Name(text))
  if @cells.size >= cells_per_name * @names.size { return @link(@names.size - 1) }

  @cells = List.filled(2 * cells_per_name * @names.size, unused)
  for position in 0..@names.size { @link(position) }
}

fn Shortcuts.link(edit self, position: Int) {
  proved require 0 <= position < @names.size
  claim @names == old @names

  name = @names[position]
  if name == naming.too_long or position >= unused { return }
  home = @home_of(name)
  for at in home..min(home + max_probes, @cells.size) {
    if @cells[at] == unused {
      @cells[at] = u32(position)
      return
    }
  }
}

inline fn Shortcuts.home_of(self, name: Name) -> Int {
  claim 0 <= result <= @cells.size

  Int.wrap(name.hash().mul_high(u64(@cells.size)))
}

// An unused cell would lead to a name too, if there were more of them than a Map can have.
pub spec fn Shortcuts.leads_to(self, name: Name, position: Int) -> Bool {
  @names.get(position) == name and (name != naming.too_long or position == unused)
}
