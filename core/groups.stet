// A tracker's groups. None is ever removed, so each keeps its position.

import ./group { Group }
import ./name as naming { Name }
import ./shortcuts { Shortcuts }

pub type Groups { pub readonly by_name: Map<Text, Group>, shortcuts: Shortcuts }

pub fn Groups.new() -> Groups { Groups { by_name: Map(), shortcuts: Shortcuts() } }

pub inline fn Groups.find(self, name: Str) -> Int? {
  @shortcuts.find_at_once(Name(name)) else @search(name)
}

fn Groups.search(self, name: Str) -> Int? {
  (if naming.fits(name) { @shortcuts.find(Name(name)) } else { none }) else @by_name.position(name)
}

pub inline fn Groups.find_or_add(edit self, name: Str) -> Int { @find(name) else @add(name) }

fn Groups.add(edit self, name: Str) -> Int {
  @shortcuts.push(name)
  @by_name.position_or_insert(name, Group())
}

pub inline fn Groups.at(self, position: Int) -> edit Group { @by_name.value_at(position) }

pub fn Groups.get(self, name: Str) -> read Group? { @at(try @find(name)) }

pub spec fn Groups.is_valid(self) -> Bool { @shortcuts.are_for(@by_name.keys()) }
