// The holdings of a group's owners. A group with one owner, as when owners' own peaks are being
// compared, needs no table.

import ./crowd { Crowd }
import ./holding { Holding, Steps }
import ./name as naming { Name, Spellings }
import ./peak { Amount }

pub type Owners = one(Name, Holding) | several(Crowd)

// An owner who has never held anything is the same as no owner.
pub fn Owners.new() -> Owners { :one(Name(""), Holding {}) }

pub fn Owners.get(self, owner: Str) -> Holding {
  match self {
    :one(name, holding) => if name == Name(owner) { holding } else { Holding {} }
    :several(crowd) => crowd.get(owner)
  }
}

// Visits each owner whose amount isn't 0.
pub inline fn Owners.each_share(
  self,
  edit spellings: Spellings,
  amount_of: pure fn(Holding) -> Amount,
  visit: fn(Name, Amount),
) {
  match self {
    :one(name, holding) => {
      if amount_of(holding) > 0 { visit(name, amount_of(holding)) }
    }
    :several(crowd) => crowd.each_share(edit spellings, amount_of, visit)
  }
}

// Makes the usual sort of change without a call, and returns the holding as it was. It may instead
// change nothing and return none. With `may_forget`, an owner who is left idle may be removed, and
// otherwise `undo` can take the change back.
pub inline fn Owners.change_quickly(
  edit self,
  owner: Name,
  net: Int,
  steps: Steps,
  may_forget: Bool,
) -> Holding? {
  match edit self {
    :one(name, holding) => if name == owner { holding.change(net, steps) } else { none }
    :several(crowd) => crowd.change_quickly(owner, net, steps, may_forget)
  }
}

// Adds `net` to what an owner holds. If that would leave less than nothing, it changes nothing and
// returns false.
pub fn Owners.change(edit self, owner: Str, net: Int, steps: Steps) -> Bool {
  match edit self {
    :several(crowd) => return crowd.change(owner, net, steps)
    :one(name, holding) => {
      if name == Name(owner) { return holding.change(net, steps) is not none }
    }
  }

  if net > 0 { @add_to_one(owner, net, steps) }
  net >= 0
}

fn Owners.add_to_one(edit self, owner: Str, amount: Int, steps: Steps) {
  :one(name, holding) = self else panic("the group has one owner")
  arrival = Holding {}.after(amount, steps)
  if holding.is_idle(steps) and naming.fits(owner) {
    self = :one(Name(owner), arrival)
    return
  }

  var crowd = Crowd()
  if not holding.is_idle(steps) {
    crowd.add(name.text(), holding.after(holding.held, steps), steps)
  }

  crowd.add(owner, arrival, steps)
  self = :several(crowd)
}

// Makes a change that `undo` can take back exactly, and returns the holding as it was. It changes
// nothing and returns none if the owner would be short, or would have to be added or moved.
pub fn Owners.change_in_place(edit self, owner: Str, net: Int, steps: Steps) -> Holding? {
  match edit self {
    :one(name, holding) => if name == Name(owner) { holding.change(net, steps) } else { none }
    :several(crowd) => crowd.change_in_place(owner, net, steps)
  }
}

pub fn Owners.undo(edit self, owner: Str, before: Holding) {
  match edit self {
    :one(_, holding) => holding = before
    :several(crowd) => crowd.undo(owner, before, proof_only(crowd))
  }
}

// This is for claims and tests.
pub fn Owners.holdings(self) -> List<Holding> {
  match self {
    :one(_, holding) => [holding]
    :several(crowd) => crowd.holdings()
  }
}

pub spec fn Owners.is_valid(self) -> Bool {
  match self {
    :one(name, _) => name.is_valid()
    :several(_) => true
  }
}
