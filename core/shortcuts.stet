// Finds a group's position by its name, several times faster than a Map does. It doesn't find a
// long name, or one that collides with too many others, so the caller has to fall back on its Map.

import ./name as naming { Name }

const unused = u32.max_value()
const max_probes = 4

// With so many cells to spare, nearly every name is found at the first probe.
const cells_per_name = 8

pub type Shortcuts {
  names: List<Name> = [],  // By position.
  cells: List<u32> = [],   // A hash table of positions.
}

pub fn Shortcuts.new() -> Shortcuts { Shortcuts {} }

pub inline fn Shortcuts.find_at_once(self, name: Name) -> Int? {
  @find_in_cell(name, @home_of(name))
}

pub fn Shortcuts.find(self, name: Name) -> Int? {
  home = @home_of(name)
  for at in home..home + max_probes {
    if @find_in_cell(name, at) is some(position) { return position }
  }

  none
}

inline fn Shortcuts.find_in_cell(self, name: Name, at: Int) -> Int? {
  position = try @cells.get(at)
  if (try @names.get(position)) == name { position } else { none }
}

// Gives a name the next position.
pub fn Shortcuts.push(edit self, text: Str) {
  @names.push(Name(text))
  if @cells.size >= cells_per_name * @names.size { return @link(@names.size - 1) }

  @cells = List.filled(2 * cells_per_name * @names.size, unused)
  for position in 0..@names.size { @link(position) }
}

fn Shortcuts.link(edit self, position: Int) {
  name = @names[position]
  if name == naming.too_long or position >= unused { return }
  home = @home_of(name)
  for at in home..min(home + max_probes, @cells.size) {
    if @cells[at] == unused {
      @cells[at] = u32(position)
      return
    }
  }
}

inline fn Shortcuts.home_of(self, name: Name) -> Int {
  Int.wrap(name.hash().mul_high(u64(@cells.size)))
}

// No cell leads to a long name, since all of those look alike.
pub spec fn Shortcuts.are_for(self, texts: [Text]) -> Bool {
  @names == texts.map(text => Name(text))
    and every position in @cells { @names.get(position) != naming.too_long }
}
