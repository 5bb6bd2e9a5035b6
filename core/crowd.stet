// The holdings of a group that has had several owners, by name. Owners, in owners.stet, says what
// each of the methods does.

import ./holding { Holding, Reading, Steps }
import ./listing { Listing, Share }
import ./name as naming { Name, names_spell_their_texts, packs_its_spelling }
import ./proofs/maps { is_edit_at }
import ./table { Place, Table }

// A few idle owners aren't worth a sweep.
const sweep_slack = 16

// An owner is in the table if it can be. The others have a long name, have held more than fits in
// 32 bits, or have a name that collides with too many.
pub type Crowd {
  table: Table = Table.empty(),
  others: Map<Text, Holding> = Map(),
  kept_by_last_sweep: Size = 0,
}
  claim every owner, _ in @others { @table.holding_of(Name(owner)) is none }

pub fn Crowd.new() -> Crowd {
  claim result.table_is_older_than(1) and every owner: Text { not result.has(owner) }

  Crowd {}
}

pub fn Crowd.get(self, owner: Str) -> Holding {
  claim result == @holding_of(owner)

  if @find(owner) is some(place) { @table.get(place) } else { @others.get(owner) else Holding {} }
}

inline fn Crowd.find(self, owner: Str) -> Place? {
  claim result == @table.place_of(Name(owner))

  proof names_spell_their_texts()
  if naming.fits(owner) { @table.find(Name(owner)) } else { none }
}

pub inline fn Crowd.list(self, edit listing: Listing, group: Int, reading: Reading) {
  proved require listing.has_group(group)
  claim listing.has_groups_of(old listing)
  claim every share: Share {
    listing.times(share)
      == (old listing).times(share)
        + Int(listing.is_for(share, group, @holding_of(share.owner).amount(reading)))
  }

  proof names_spell_their_texts()
  var walk = @table.walk()
  while @table.next(edit walk) is some((name, holding)) {
    decreases @table.rest_of(walk)
    invariant every share: Share {
      is_done = not @others.has(share.owner) and not @table.is_ahead(walk, Name(share.owner))
      listing.times(share)
        == (old listing).times(share)
          + Int(is_done and listing.is_for(share, group, @holding_of(share.owner).amount(reading)))
    }

    proof packs_its_spelling(name)
    listing.add_packed(group, name, holding.amount(reading))
  }

  for owner, holding in @others {
    invariant every share: Share {
      is_done = not _rest.has(share.owner)
      listing.times(share)
        == (old listing).times(share)
          + Int(is_done and listing.is_for(share, group, @holding_of(share.owner).amount(reading)))
    }

    listing.add(group, owner, holding.amount(reading))
  }
}

pub inline fn Crowd.change_quickly(
  edit self,
  owner: Name,
  net: Int,
  steps: Steps,
  may_forget: Bool,
) -> Holding? {
  proved require @table_is_older_than(steps.now + 1) and steps.are_in_order()
  proved require not owner.is_valid() or @holding_of(owner.spelling()).held + net <= Int.max_value()
  claim if result is some(before) {
    owner.is_valid()
      and before == (old self).holding_of(owner.spelling())
      and @follows(old self, owner.spelling(), net, steps)
      and (may_forget or @is_edit_of(old self, owner.spelling()))
  } else {
    identical(self, old self)
  }

  proof names_spell_their_texts()
  proof if owner.is_valid() { packs_its_spelling(owner) }
  @table.change(try @table.find_at_once(owner), net, steps, may_forget)
}

pub fn Crowd.change_in_place(edit self, owner: Str, net: Int, steps: Steps) -> Holding? {
  proved require @can_change(owner, net, steps)
  claim if result is some(before) {
    before == (old self).holding_of(owner)
      and @follows(old self, owner, net, steps)
      and @is_edit_of(old self, owner)
  } else {
    identical(self, old self)
  }

  proof names_spell_their_texts()
  if @find(owner) is some(place) { return @table.change(place, net, steps, may_forget: false) }
  edit holding = try @others.get(owner)
  holding.change(net, steps)
}

pub fn Crowd.undo(edit self, owner: Str, before: Holding, earlier: ProofOnly<Crowd>) {
  proved require @is_edit_of(earlier, owner) and before == earlier.holding_of(owner)
  claim identical(self, earlier)

  if @find(owner) is some(place) {
    @table.put(place, before)
  } else {
    edit holding = @others.get(owner) else never
    holding = before
  }
}

pub fn Crowd.change(edit self, owner: Str, net: Int, steps: Steps) -> Bool {
  proved require @can_change(owner, net, steps)
  claim result == ((old self).holding_of(owner).held + net >= 0)
  claim if result { @follows(old self, owner, net, steps) } else { identical(self, old self) }

  proof names_spell_their_texts()
  var holding = Holding {}
  if @find(owner) is some(place) {
    if @table.change(place, net, steps, may_forget: true) is not none { return true }

    // Unless the owner is short, it has outgrown its slot.
    holding = @table.get(place)
    @table.remove_if(place, holding.held + net >= 0)
  } else if not @others.is_empty() and edit @others.get(owner) is some(other) {
    return other.change(net, steps) is not none
  }

  if holding.change(net, steps) is none { return false }
  if not holding.is_idle(steps) { @add(owner, holding, steps) }
  true
}

// Adds an owner who isn't here, and whose holding has changed in this step.
pub inline fn Crowd.add(edit self, owner: Str, holding: Holding, steps: Steps) {
  proved require not @has(owner) and holding.changed == steps.now
  proved require @table_is_older_than(steps.now + 1) and steps.are_in_order()
  claim @holding_of(owner) == holding and @table_is_older_than(steps.now + 1)
  claim every other: Text { other == owner or @keeps(old self, other, steps) }

  proof names_spell_their_texts()
  if naming.fits(owner) and table.fits(holding) {
    if @table.needs_room(steps.now) { @make_room(steps) }
    if @table.insert(Name(owner), holding) { return }
  }

  @sweep_if_due(steps)
  @others[owner] = holding
}

// Forgets the owners who are idle, and resizes the table if that leaves it too full.
fn Crowd.make_room(edit self, steps: Steps) {
  proved require @table_is_older_than(steps.now + 1) and steps.are_in_order()
  claim @table.can_add_at(steps.now) and every owner: Text { @keeps(old self, owner, steps) }

  @table.sweep(steps)
  if @table.needs_rebuild(steps.now) { @rebuild(steps) }
  @sweep_if_due(steps)
}

// An owner who finds no slot in the new table moves to the map.
fn Crowd.rebuild(edit self, steps: Steps) {
  proved require steps.are_in_order()
  claim @table.can_add_at(steps.now) and every owner: Text { @keeps(old self, owner, steps) }

  proof names_spell_their_texts()
  var rebuilt = Table(@table.size, steps.now), walk = @table.walk()
  while @table.next(edit walk) is some((name, holding)) {
    decreases @table.rest_of(walk)
    invariant @table.has_walk(walk) and rebuilt.can_add_at(steps.now)
    invariant every owner, _ in @others { rebuilt.holding_of(Name(owner)) is none }
    invariant every owner: Text {
      found = find_in(rebuilt, @others, owner)
      if @table.is_ahead(walk, Name(owner)) {
        found is none
      } else {
        is_kept(found, find_in(@table, old @others, owner), steps)
      }
    }

    proof packs_its_spelling(name)

    // A change of nothing moves the holding into the new table's range of steps.
    moved = holding.changed_to(holding.held, steps)
    if not rebuilt.insert(name, moved) { @others[name.text()] = moved }
  }

  @table = rebuilt
}

// Forgets the owners who hold nothing and have no share in either peak, so that short-lived ones
// don't pile up. Waiting until the map has doubled keeps the cost per update constant.
fn Crowd.sweep_if_due(edit self, steps: Steps) {
  claim identical(@table, old @table) and every owner: Text { @keeps(old self, owner, steps) }

  if @others.size < 2 * @kept_by_last_sweep + sweep_slack { return }
  @others.retain((_, holding) => not holding.is_idle(steps))
  @others.shrink_to_fit()  // Otherwise each later sweep would pay for the map's largest size.
  @kept_by_last_sweep = @others.size
}

// This is for tests.
pub fn Crowd.holdings(self) -> List<Holding> {
  var holdings = @others.values()
  var walk = @table.walk()
  while @table.next(edit walk) is some((_, holding)) {
    decreases @table.rest_of(walk)

    holdings.push(holding)
  }

  holdings
}

pub spec fn Crowd.holding_of(self, owner: Str) -> Holding {
  find_in(@table, @others, owner) else Holding {}
}

pub spec fn Crowd.has(self, owner: Str) -> Bool { find_in(@table, @others, owner) is not none }

pub spec fn Crowd.names(self) -> [Text] {
  opaque

  claim every owner: Text { result.has(owner) or not @has(owner) } by { names_spell_their_texts() }

  @table.names() + @others.keys()
}

spec fn find_in(slots: Table, others: Map<Text, Holding>, owner: Str) -> Holding? {
  slots.holding_of(Name(owner)) else others.get(owner)
}

pub spec fn Crowd.table_is_older_than(self, step: Int) -> Bool { @table.is_older_than(step) }

pub spec fn Crowd.can_change(self, owner: Str, net: Int, steps: Steps) -> Bool {
  @table_is_older_than(steps.now + 1)
    and steps.are_in_order()
    and @holding_of(owner).held + net <= Int.max_value()
}

// One owner's amount has changed by `net`. No other amount has, and nor has any share in a peak.
pub spec fn Crowd.follows(self, before: Crowd, owner: Str, net: Int, steps: Steps) -> Bool {
  @table_is_older_than(steps.now + 1) and every name: Text {
    @holding_of(name).follows(before.holding_of(name), if name == owner { net } else { 0 }, steps)
  }
}

// An owner may have been moved or forgotten, but no answer about it has changed.
pub spec fn Crowd.keeps(self, before: Crowd, owner: Str, steps: Steps) -> Bool {
  is_kept(find_in(@table, @others, owner), find_in(before.table, before.others, owner), steps)
}

spec fn is_kept(after: Holding?, before: Holding?, steps: Steps) -> Bool {
  if before is some(was) { (after else Holding {}).follows(was, 0, steps) } else { after is none }
}

// The two differ in nothing but one owner's holding, which hasn't moved.
pub spec fn Crowd.is_edit_of(self, before: Crowd, owner: Str) -> Bool {
  @kept_by_last_sweep == before.kept_by_last_sweep
    and if before.table.place_of(Name(owner)) is some(place) {
      @table.is_edit_of(before.table, place) and identical(@others, before.others)
    } else {
      identical(@table, before.table)
        and before.others.position(owner) is some(at)
        and @others.position(owner) == at
        and is_edit_at(@others, before.others, at)
    }
}
