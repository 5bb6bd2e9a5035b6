// The holdings of a group that has had several owners, by name. Owners, in owners.stet, says what
// each of the methods does.

import ./holding { Holding, Steps }
import ./name as naming { Name, Spellings }
import ./peak { Amount }
import ./table { Place, Table }

// A few idle owners aren't worth a sweep.
const sweep_slack = 16

// An owner is in the table if it can be. The others have a long name, have held more than fits in
// 32 bits, or have a name that collides with too many.
pub type Crowd {
  table: Table = Table.empty(),
  others: Map<Text, Holding> = Map(),
  kept_by_last_sweep: Size = 0,
}

pub fn Crowd.new() -> Crowd { Crowd {} }

pub fn Crowd.get(self, owner: Str) -> Holding {
  if @find(owner) is some(place) { @table.get(place) } else { @others.get(owner) else Holding {} }
}

inline fn Crowd.find(self, owner: Str) -> Place? {
  if naming.fits(owner) { @table.find(Name(owner)) } else { none }
}

pub inline fn Crowd.each_share(
  self,
  edit spellings: Spellings,
  amount_of: pure fn(Holding) -> Amount,
  visit: fn(Name, Amount),
) {
  @table.each((name, holding) => {
    if amount_of(holding) > 0 { visit(name, amount_of(holding)) }
  })

  for owner, holding in @others {
    if amount_of(holding) > 0 { visit(spellings.add(owner), amount_of(holding)) }
  }
}

pub inline fn Crowd.change_quickly(
  edit self,
  owner: Name,
  net: Int,
  steps: Steps,
  may_forget: Bool,
) -> Holding? {
  @table.change(try @table.find_at_once(owner), net, steps, may_forget)
}

pub fn Crowd.change_in_place(edit self, owner: Str, net: Int, steps: Steps) -> Holding? {
  if @find(owner) is some(place) { return @table.change(place, net, steps, may_forget: false) }
  edit holding = try @others.get(owner)
  holding.change(net, steps)
}

pub fn Crowd.undo(edit self, owner: Str, before: Holding) {
  if @find(owner) is some(place) { @table.put(place, before) } else { @others[owner] = before }
}

pub fn Crowd.change(edit self, owner: Str, net: Int, steps: Steps) -> Bool {
  var holding = Holding {}
  if @find(owner) is some(place) {
    if @table.change(place, net, steps, may_forget: true) is not none { return true }

    // Unless the owner is short, it has outgrown its slot.
    holding = @table.get(place)
    @table.remove_if(place, holding.held + net >= 0)
  } else if not @others.is_empty() and edit @others.get(owner) is some(other) {
    return other.change(net, steps) is not none
  }

  if holding.change(net, steps) is none { return false }
  if not holding.is_idle(steps) { @add(owner, holding, steps) }
  true
}

// Adds an owner who isn't here, and whose holding has changed in this step.
pub inline fn Crowd.add(edit self, owner: Str, holding: Holding, steps: Steps) {
  if naming.fits(owner) and table.fits(holding) {
    if @table.needs_room(steps.now) {
      @table.make_room(steps, (name, evicted) => { @others[name.text()] = evicted })
      @sweep_if_due(steps)
    }

    if @table.insert(Name(owner), holding) { return }
  }

  @sweep_if_due(steps)
  @others[owner] = holding
}

// Forgets the owners who hold nothing and have no share in either peak, so that short-lived ones
// don't pile up. Waiting until the map has doubled keeps the cost per update constant.
fn Crowd.sweep_if_due(edit self, steps: Steps) {
  if @others.size < 2 * @kept_by_last_sweep + sweep_slack { return }
  @others.retain((_, holding) => not holding.is_idle(steps))
  @others.shrink_to_fit()  // Otherwise each later sweep would pay for the map's largest size.
  @kept_by_last_sweep = @others.size
}

// This is for claims and tests.
pub fn Crowd.holdings(self) -> List<Holding> {
  var holdings = @others.values()
  @table.each((_, holding) => holdings.push(holding))
  holdings
}

pub spec fn Crowd.is_valid(self) -> Bool {
  every owner, _ in @others { @find(owner) is none }
}
