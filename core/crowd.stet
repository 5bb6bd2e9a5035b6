// The holdings of a group that has had several owners, by name.

import hint
import ./holding { Holding, Steps }
import ./name as naming { Name, Spellings }
import ./peak { Amount }
import ./table { Place, Table }

// A few idle owners aren't worth a sweep.
const sweep_slack = 16

// An owner is in the table if it can be. The others have a long name, have held more than fits in
// 32 bits, or have a name that collides with too many.
pub type Crowd {
  table: Table = Table(),
  others: Map<Text, Holding> = Map(),
  kept_by_last_sweep: Size = 0,
}

pub fn Crowd.new() -> Crowd { Crowd {} }

pub fn Crowd.get(self, owner: Str) -> Holding {
  if @find(owner) is some(place) { @table.get(place) } else { @others.get(owner) else Holding {} }
}

inline fn Crowd.find(self, owner: Str) -> Place? {
  if naming.fits(owner) { @table.find(Name(owner)) } else { none }
}

pub inline fn Crowd.each_share(
  self,
  edit spellings: Spellings,
  amount_of: pure fn(Holding) -> Amount,
  visit: fn(Name, Amount),
) {
  @table.each((name, holding) => {
    if amount_of(holding) > 0 { visit(name, amount_of(holding)) }
  })

  for owner, holding in @others {
    if amount_of(holding) > 0 { visit(spellings.add(owner), amount_of(holding)) }
  }
}

// Adds `net` to what an owner holds. If that would leave less than nothing, it changes nothing and
// returns false.
pub inline fn Crowd.change(edit self, owner: Str, net: Int, steps: Steps) -> Bool {
  place = @find(owner) else return @change_outside_table(owner, net, steps)
  before = @table.get(place)
  held = before.held + net
  if not @table.can_hold(held, steps.now) { return @outgrow(owner, place, held, steps) }

  after = before.after(held, steps)
  @table.put(place, after)
  if net < 0 { @table.remove_if(place, after.is_idle(steps)) }
  true
}

// Makes a change that `undo` can take back exactly, and returns the holding as it was. It changes
// nothing and returns none if the owner would be short, or would have to be added or moved.
pub inline fn Crowd.change_in_place(edit self, owner: Str, net: Int, steps: Steps) -> Holding? {
  place = @find(owner) else return @change_in_map(owner, net, steps)
  before = @table.get(place)
  if not @table.can_hold(before.held + net, steps.now) { return none }
  @table.put(place, before.after(before.held + net, steps))
  before
}

fn Crowd.change_in_map(edit self, owner: Str, net: Int, steps: Steps) -> Holding? {
  hint.no_inline()
  edit holding = try @others.get(owner)
  holding.change(net, steps)
}

pub fn Crowd.undo(edit self, owner: Str, before: Holding) {
  if @find(owner) is some(place) { @table.put(place, before) } else { @others[owner] = before }
}

fn Crowd.outgrow(edit self, owner: Str, place: Place, held: Int, steps: Steps) -> Bool {
  hint.no_inline()
  if held < 0 { return false }
  after = @table.get(place).after(held, steps)
  @table.remove_if(place, true)
  @add(owner, after, steps)
  true
}

fn Crowd.change_outside_table(edit self, owner: Str, net: Int, steps: Steps) -> Bool {
  hint.no_inline()
  if not @others.is_empty() and edit @others.get(owner) is some(holding) {
    return holding.change(net, steps) is not none
  }

  if net > 0 { @add(owner, Holding {}.after(net, steps), steps) }
  net >= 0
}

// Adds an owner who isn't here, and whose holding has changed in this step.
pub inline fn Crowd.add(edit self, owner: Str, holding: Holding, steps: Steps) {
  if naming.fits(owner) and table.fits(holding) {
    if @table.needs_room(steps.now) {
      @table.make_room(steps, (name, evicted) => { @others[name.text()] = evicted })
    }

    if @table.insert(Name(owner), holding) { return }
  }

  @sweep_if_due(steps)
  @others[owner] = holding
}

// Forgets the owners who hold nothing and have no share in either peak, so that short-lived ones
// don't pile up. Waiting until the map has doubled keeps the cost per update constant.
fn Crowd.sweep_if_due(edit self, steps: Steps) {
  if @others.size < 2 * @kept_by_last_sweep + sweep_slack { return }
  @others.retain((_, holding) => not holding.is_idle(steps))
  @others.shrink_to_fit()  // Otherwise each later sweep would pay for the map's largest size.
  @kept_by_last_sweep = @others.size
}

// This is for claims and tests.
pub fn Crowd.holdings(self) -> List<Holding> {
  var holdings = @others.values()
  @table.each((_, holding) => holdings.push(holding))
  holdings
}

pub spec fn Crowd.is_valid(self) -> Bool {
  @table.is_valid() and every owner, _ in @others { @find(owner) is none }
}
