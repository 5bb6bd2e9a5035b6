// The holdings of a group's owners. A group with one owner, as when owners' own peaks are being
// compared, needs no table. README.md, in this folder, says when to use each way of changing one.

part proofs/owners

import ./crowd { Crowd }
import ./holding { Holding, Reading, Steps }
import ./listing { Listing, Share }
import ./name as naming { Name, is_real, names_spell_their_texts, packs_its_spelling }
import ./peak { Step }

pub type Owners = one(Name, Holding) | several(Crowd)

// An owner who has never held anything is the same as no owner.
pub fn Owners.new() -> Owners {
  claim result.is_valid() and result.is_older_than(1)
  claim every owner: Text { result.holding_of(owner) == Holding {} }

  :one(Name(""), Holding {})
}

pub fn Owners.get(self, owner: Str) -> Holding {
  claim result == @holding_of(owner)

  match self {
    :one(name, holding) => if name == Name(owner) { holding } else { Holding {} }
    :several(crowd) => crowd.get(owner)
  }
}

// Adds a share for each owner whose amount isn't 0.
pub inline fn Owners.list(self, edit listing: Listing, group: Int, reading: Reading) {
  proved require @is_valid() and listing.has_group(group)
  claim listing.has_groups_of(old listing)
  claim every share: Share {
    listing.times(share)
      == (old listing).times(share)
        + Int(listing.is_for(share, group, @holding_of(share.owner).amount(reading)))
  }

  proof names_spell_their_texts()
  match self {
    :one(name, holding) => {
      proof packs_its_spelling(name)
      listing.add_packed(group, name, holding.amount(reading))
    }
    :several(crowd) => crowd.list(edit listing, group, reading)
  }
}

// Makes the usual sort of change without a call, and returns the holding as it was. It may instead
// change nothing and return none. With `may_forget`, an owner who is left idle may be removed, and
// otherwise `undo` can take the change back.
pub inline fn Owners.change_quickly(
  edit self,
  owner: Name,
  net: Int,
  steps: Steps,
  may_forget: Bool,
) -> Holding? {
  proved require @is_ready_for(steps)
  proved require not owner.is_valid() or @holding_of(owner.spelling()).held + net <= Int.max_value()
  claim if result is some(before) {
    owner.is_valid()
      and before == (old self).holding_of(owner.spelling())
      and @follows(old self, owner.spelling(), net, steps)
      and (may_forget or @is_edit_of(old self, owner.spelling()))
  } else {
    identical(self, old self)
  }

  proof names_spell_their_texts()
  proof if owner.is_valid() { packs_its_spelling(owner) }
  match edit self {
    :one(name, holding) => if name == owner { holding.change(net, steps) } else { none }
    :several(crowd) => crowd.change_quickly(owner, net, steps, may_forget)
  }
}

// Adds `net` to what an owner holds. If that would leave less than nothing, it changes nothing and
// returns false.
pub fn Owners.change(edit self, owner: Str, net: Int, steps: Steps) -> Bool {
  proved require @is_ready_for(steps) and @holding_of(owner).held + net <= Int.max_value()
  claim result == ((old self).holding_of(owner).held + net >= 0)
  claim if result { @follows(old self, owner, net, steps) } else { identical(self, old self) }

  proof names_spell_their_texts()
  match edit self {
    :several(crowd) => return crowd.change(owner, net, steps)
    :one(name, holding) => {
      if name == Name(owner) { return holding.change(net, steps) is not none }
    }
  }

  if net > 0 { @add_to_one(owner, net, steps) }
  net >= 0
}

fn Owners.add_to_one(edit self, owner: Str, amount: Int, steps: Steps) {
  proved require @is_ready_for(steps) and amount > 0
  proved require self is :one(only, _) and only != Name(owner)
  claim @follows(old self, owner, amount, steps)

  :one(name, holding) = self else never
  proof names_spell_their_texts()
  proof packs_its_spelling(name)
  arrival = Holding {}.changed_to(amount, steps)
  if holding.is_idle(steps) and naming.fits(owner) {
    self = :one(Name(owner), arrival)
    return
  }

  var crowd = Crowd()
  if not holding.is_idle(steps) {
    crowd.add(name.text(), holding.changed_to(holding.held, steps), steps)
  }

  crowd.add(owner, arrival, steps)
  self = :several(crowd)
}

// Makes a change that `undo` can take back exactly, and returns the holding as it was. It changes
// nothing and returns none if the owner would be short, or would have to be added or moved.
pub fn Owners.change_in_place(edit self, owner: Str, net: Int, steps: Steps) -> Holding? {
  proved require @is_ready_for(steps) and @holding_of(owner).held + net <= Int.max_value()
  claim if result is some(before) {
    before == (old self).holding_of(owner)
      and @follows(old self, owner, net, steps)
      and @is_edit_of(old self, owner)
  } else {
    identical(self, old self)
  }

  proof names_spell_their_texts()
  match edit self {
    :one(name, holding) => if name == Name(owner) { holding.change(net, steps) } else { none }
    :several(crowd) => crowd.change_in_place(owner, net, steps)
  }
}

pub fn Owners.undo(edit self, owner: Str, before: Holding, earlier: ProofOnly<Owners>) {
  proved require @is_edit_of(earlier, owner) and before == earlier.holding_of(owner)
  claim identical(self, earlier)

  match edit self {
    :one(_, holding) => holding = before
    // The `else` never applies. It shows an importer's proof that some Crowd exists.
    :several(crowd) =>
      crowd.undo(owner, before, proof_only(if earlier is :several(was) { was } else { crowd }))
  }
}

// This is for tests.
pub fn Owners.holdings(self) -> List<Holding> {
  match self {
    :one(_, holding) => [holding]
    :several(crowd) => crowd.holdings()
  }
}

pub spec fn Owners.is_valid(self) -> Bool {
  match self {
    :one(name, _) => name.is_valid()
    :several(_) => true
  }
}

pub spec fn Owners.holding_of(self, owner: Str) -> Holding {
  match self {
    :one(name, holding) => if name == Name(owner) { holding } else { Holding {} }
    :several(crowd) => crowd.holding_of(owner)
  }
}

// Everything here was written before this step.
pub spec fn Owners.is_older_than(self, step: Int) -> Bool {
  (self is not :several(_) or @crowd().table_is_older_than(step))
    and every owner: Text { @holding_of(owner).changed < step }
}

pub spec fn Owners.is_ready_for(self, steps: Steps) -> Bool {
  @is_valid() and @is_older_than(steps.now + 1) and steps.are_in_order()
}

// One owner's amount has changed by `net`. No other amount has, and nor has any share in a peak.
pub spec fn Owners.follows(self, before: Owners, owner: Str, net: Int, steps: Steps) -> Bool {
  @is_ready_for(steps) and every name: Text {
    @holding_of(name).follows(before.holding_of(name), if name == owner { net } else { 0 }, steps)
  }
}

// The two differ in nothing but one owner's holding, which hasn't moved.
pub spec fn Owners.is_edit_of(self, before: Owners, owner: Str) -> Bool {
  opaque
  match before {
    :one(name, _) => name == Name(owner) and self is :one(same, _) and same == name
    :several(earlier) => self is :several(crowd) and crowd.is_edit_of(earlier, owner)
  }
}

spec fn Owners.crowd(self) -> Crowd {
  if self is :several(crowd) { crowd } else { Crowd() }
}
