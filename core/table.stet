// A hash table of holdings, for owners with short names and amounts that fit in 32 bits.
//
// Most of an update's time goes to waiting for memory, so an owner takes one slot of 32 bytes, name
// and all. Each slot also has a one-byte tag. Those are kept apart, where they're few enough to
// stay in the cache, and a lookup seldom reads any slot but the right one.

part proofs/table

import masks
import ./holding { Holding, Steps }
import ./name as naming { Name }
import ./peak { Step }

const lanes = 15

// A bucket's tags are followed by a byte of marks. A name that finds the bucket full sets one of
// its bits, which tells later lookups to try the next bucket too.
const marks = lanes
const free = u8(0)
const max_probes = 32

// How many of each bucket's slots are used on average: after a rebuild, at most after a sweep, and
// when the next sweep is due.
const used_after_rebuild = 8
const used_after_sweep = 10
const used_when_full = 12

// The smallest table is part of one bucket, so that a group of two or three owners stays small.
const fewest_slots = 3

// Marks are only cleared by a rebuild, so one is due when each bucket has had this many arrivals.
const arrivals_between_rebuilds = 100

// A Holding in half the space. `changed` counts from the table's first step.
type Slot {
  name: Name,
  held: u32,
  changed: u32,
  saved_for_shared_peak: u32,
  saved_for_group_peak: u32,
}

pub type Table {
  tags: List<[u8; 16]>,
  slots: List<Slot>,
  first_step: Step,
  pub readonly size: Int = 0,
  arrivals: Int = 0,
}
  claim @slots.size == lanes * @tags.size or (@slots.size == fewest_slots and @tags.size == 1)
  claim @size == count_used(@tags) and 0 <= @size <= lanes * @tags.size and @arrivals >= 0
  claim is_searchable(@tags, @slots)

// Makes a table for this many owners, with room to spare.
pub fn Table.new(owners: Size, first_step: Step) -> Table {
  claim every name: Name { result.holding_of(name) is none }
  claim result.is_older_than(first_step + 1) and result.can_add_at(first_step)

  buckets = owners / used_after_rebuild + 1
  blank = Slot {
    name: Name(""),
    held: 0,
    changed: 0,
    saved_for_shared_peak: 0,
    saved_for_group_peak: 0,
  }

  Table {
    tags: List.filled(buckets, [free; 16]),
    slots: List.filled(if owners < fewest_slots { fewest_slots } else { buckets * lanes }, blank),
    first_step,
  }
}

// A table with no slots, which allocates nothing.
pub fn Table.empty() -> Table {
  claim every name: Name { result.holding_of(name) is none }
  claim result.is_older_than(1)

  Table { tags: [], slots: [], first_step: 0 }
}

// Where a name is in the table.
pub data Place { bucket: Size, lane: Size }

inline fn tag_of(hash: u64) -> u8 { max(u8.wrap(hash >> 8), 1) }
inline fn mark_of(hash: u64) -> u8 { u8(1) << Int(hash & 7) }

// A name takes the first free lane from this one on, if there is any.
inline fn lane_of(hash: u64) -> Int { (Int(u8.wrap(hash >> 16)) * (lanes - 2)) >> 8 }

inline fn home_of(hash: u64, buckets: Size) -> Int {
  claim 0 <= result < max(buckets, 1)

  Int.wrap(hash.mul_high(u64(buckets)))
}

// A search that reaches the last bucket goes on from the first.
inline fn Table.next_bucket(self, bucket: Int) -> Int {
  if bucket + 1 < @tags.size { bucket + 1 } else { 0 }
}

inline fn lanes_with(tags: [u8; 16], tag: u8) -> u64 {
  claim every lane in 0..64 {
    has_bit(result, lane) == (lane < lanes and tags[lane] == tag)
  }

  claim result < 1 << lanes

  u64(masks.bitmask_x16(lane => tags[lane] == tag)) & ((1 << lanes) - 1)
}

// Only tries the first slot that a name could be in, which is nearly always the right one.
pub inline fn Table.find_at_once(self, name: Name) -> Place? {
  claim result is none or result == @place_of(name)

  hash = name.hash()
  bucket = home_of(hash, @tags.size)

  // The name is probably in one of these two cache lines, so they needn't wait for the tags.
  likely = bucket * lanes + lane_of(hash)
  @slots.prefetch(likely)
  @slots.prefetch(likely + 2)

  matches = lanes_with(try @tags.get(bucket), tag_of(hash))
  if matches == 0 { return none }
  lane = masks.first_set_bit(matches)
  if @slots[bucket * lanes + lane].name == name { Place { bucket, lane } } else { none }
}

// A tracker's reads come through here, and an importer's `must not panic` can't use a type's
// claims. So the slot is fetched with `get`, and the second claim follows from that alone.
pub fn Table.find(self, name: Name) -> Place? {
  claim result == @place_of(name)
  claim if result is some(place) { place.bucket * lanes + place.lane < @slots.size }

  hash = name.hash()
  var bucket = home_of(hash, @tags.size)
  spec home = bucket
  for _probe in 0..max_probes {
    invariant if @place_of(name) is some(place) {
      _probe == distance(home, bucket, @tags.size)
        and _probe <= distance(home, place.bucket, @tags.size)
    }

    tags = try @tags.get(bucket)
    var matches = lanes_with(tags, tag_of(hash))
    while matches != 0 {
      invariant every lane in 0..64 {
        if has_bit(matches, lane) { is_used(@tags, Place { bucket, lane }) }
      }

      invariant if @place_of(name) is some(place) and place.bucket == bucket {
        has_bit(matches, place.lane)
      }

      lane = masks.first_set_bit(matches)
      slot = try @slots.get(bucket * lanes + lane)
      if slot.name == name { return Place { bucket, lane } }
      matches = masks.clear_first_set_bit(matches)
    }

    if tags[marks] & mark_of(hash) == 0 { break }
    bucket = @next_bucket(bucket)
  }

  none
}

pub inline fn Table.get(self, place: Place) -> Holding {
  proved require @has_place(place)

  slot = @slots[place.bucket * lanes + place.lane]
  Holding {
    held: slot.held,
    changed: @first_step + slot.changed,
    saved_for_shared_peak: slot.saved_for_shared_peak,
    saved_for_group_peak: slot.saved_for_group_peak,
  }
}

pub inline fn fits(holding: Holding) -> Bool {
  (holding.held | holding.saved_for_shared_peak | holding.saved_for_group_peak) <= u32.max_value()
}

// Adds `net` to an amount, and returns the holding as it was. It changes nothing and returns none
// if the slot can't hold the result.
pub inline fn Table.change(
  edit self,
  place: Place,
  net: Int,
  steps: Steps,
  may_forget: Bool,
) -> Holding? {
  spec name = (old self).name_at(place)
  proved require @is_taken(place) and @get(place).held + net <= Int.max_value()
  proved require @is_older_than(steps.now + 1) and steps.are_in_order()
  claim if result is some(before) {
    before == (old self).get(place)
      and @is_same_except(old self, name)
      and (@holding_of(name) else Holding {}).follows(before, net, steps)
      and (may_forget or @is_edit_of(old self, place))
  } else {
    identical(self, old self)
  }

  before = @get(place)
  held = try u32.of(before.held + net)
  changed = try u32.of(steps.now - @first_step)
  after = before.changed_to(held, steps)
  edit slot = @slots[place.bucket * lanes + place.lane]
  slot.held = held
  slot.changed = changed
  slot.saved_for_shared_peak = u32(after.saved_for_shared_peak)
  slot.saved_for_group_peak = u32(after.saved_for_group_peak)
  proof after_edit(@tags, old @slots, @slots)
  if may_forget { @remove_if(place, after.is_idle(steps)) }
  before
}

pub inline fn Table.put(edit self, place: Place, holding: Holding) {
  proved require @is_taken(place) and @can_keep(holding)
  claim @is_edit_of(old self, place) and @get(place) == holding

  edit slot = @slots[place.bucket * lanes + place.lane]
  slot = slot_for(slot.name, holding, @first_step)
  proof after_edit(@tags, old @slots, @slots)
}

inline fn slot_for(name: Name, holding: Holding, first_step: Step) -> Slot {
  proved require fits(holding) and 0 <= holding.changed - first_step <= u32.max_value()

  Slot {
    name,
    held: u32(holding.held),
    changed: u32(holding.changed - first_step),
    saved_for_shared_peak: u32(holding.saved_for_shared_peak),
    saved_for_group_peak: u32(holding.saved_for_group_peak),
  }
}

// The condition comes from a slot that may still be on its way from memory, so it isn't branched
// on.
pub inline fn Table.remove_if(edit self, place: Place, condition: Bool) {
  proved require @has_place(place) and (@is_taken(place) or not condition)
  claim if condition {
    @holding_of((old self).name_at(place)) is none
      and @is_same_except(old self, (old self).name_at(place))
  } else {
    identical(self, old self)
  }

  @tags[place.bucket][place.lane] *= u8(not condition)
  @size -= Int(condition)
  proof if condition { after_removal(old @tags, @tags, @slots, place) }
}

// Adds an owner who isn't in the table. Returns false if too many names have collided with its own.
pub inline fn Table.insert(edit self, name: Name, holding: Holding) -> Bool {
  proved require name.is_valid() and @holding_of(name) is none
  proved require fits(holding) and @can_add_at(holding.changed)
  claim @holding_of(name) == if result { some(holding) } else { none }
  claim @is_same_except(old self, name)

  hash = name.hash()
  var bucket = home_of(hash, @tags.size)
  spec home = bucket
  for _probe in 0..max_probes {
    invariant identical(self, Table { ..old self, tags: @tags })
      and only_adds_marks(old @tags, @tags)
    invariant @size == count_used(@tags) and is_searchable(@tags, @slots)
    invariant 0 <= bucket < @tags.size and distance(home, bucket, @tags.size) <= _probe
    invariant is_marked_up_to(@tags, hash, bucket)

    vacant = lanes_with(@tags[bucket], free) & ((1 << @lanes_in_use()) - 1)
    if vacant != 0 {
      later = (vacant >> lane_of(hash)) << lane_of(hash)
      place = Place { bucket, lane: masks.first_set_bit(if later != 0 { later } else { vacant }) }
      spec tags_before = @tags
      @tags[bucket][place.lane] = tag_of(hash)
      @slots[bucket * lanes + place.lane] = slot_for(name, holding, @first_step)
      @size += 1
      @arrivals += 1
      proof after_marking(old @tags, tags_before, old @slots)
      proof after_insertion(tags_before, old @slots, @tags, @slots, place)
      return true
    }

    @tags[bucket][marks] |= mark_of(hash)
    proof after_marking(old @tags, @tags, @slots)
    bucket = @next_bucket(bucket)
  }

  proof after_marking(old @tags, @tags, @slots)
  false
}

inline fn Table.lanes_in_use(self) -> Int { min(lanes, @slots.size) }

// How far a visit to each owner has got. `lanes_left` has a bit for each one left in the bucket.
pub type Walk { bucket: Int = -1, lanes_left: u64 = 0 }

pub inline fn Table.walk(self) -> Walk {
  claim @has_walk(result)
  claim every name: Name { @is_ahead(result, name) == (@holding_of(name) is not none) }

  Walk {}
}

pub inline fn Table.next(self, edit walk: Walk) -> (Name, Holding)? {
  proved require @has_walk(walk)
  claim @has_walk(walk) and (result is none or 0 <= @rest_of(walk) < @rest_of(old walk))
  claim if result is some((name, holding)) {
    @holding_of(name) == holding and @is_ahead(old walk, name) and every other: Name {
      @is_ahead(walk, other) == (other != name and @is_ahead(old walk, other))
    }
  } else {
    every name: Name { not @is_ahead(old walk, name) and not @is_ahead(walk, name) }
  }

  while walk.lanes_left == 0 {
    invariant @has_walk(walk) and @rest_of(walk) <= @rest_of(old walk)
    invariant every name: Name { @is_ahead(walk, name) == @is_ahead(old walk, name) }

    bucket = walk.bucket + 1
    walk = Walk { bucket, lanes_left: lanes_with(try @tags.get(bucket), free) ^ ((1 << lanes) - 1) }
  }

  place = Place { bucket: walk.bucket, lane: masks.first_set_bit(walk.lanes_left) }
  prove is_used(@tags, place) and @is_taken(place)
  walk.lanes_left = masks.clear_first_set_bit(walk.lanes_left)
  (@slots[place.bucket * lanes + place.lane].name, @get(place))
}

pub inline fn Table.needs_room(self, now: Step) -> Bool {
  claim if @is_older_than(now + 1) { result or @can_add_at(now) }

  @size * lanes >= used_when_full * @slots.size or @is_worn(now)
}

inline fn Table.is_worn(self, now: Step) -> Bool {
  @arrivals >= arrivals_between_rebuilds * @tags.size or now - @first_step > u32.max_value()
}

// Whether a sweep has left too little room.
pub fn Table.needs_rebuild(self, now: Step) -> Bool {
  claim if @is_older_than(now + 1) { result or @can_add_at(now) }

  @size * lanes >= used_after_sweep * @slots.size or @is_worn(now)
}

// Forgets the owners who are idle.
pub fn Table.sweep(edit self, steps: Steps) {
  claim @only_forgets(old self, steps)

  for bucket in 0..@tags.size {
    invariant @only_forgets(old self, steps)

    for lane in 0..@lanes_in_use() {
      place = Place { bucket, lane }
      @remove_if(place, (@tags[bucket][lane] != free) & @get(place).is_idle(steps))
    }
  }
}

// What the table has for a name, wherever that is.
pub spec fn Table.holding_of(self, name: Name) -> Holding? {
  claim if result is some(holding) { name.is_valid() and @can_keep(holding) }

  if @place_of(name) is some(place) { @get(place) } else { none }
}

pub spec fn Table.place_of(self, name: Name) -> Place? { place_in(@tags, @slots, name) }

// The name in each slot, whether or not it's used.
pub spec fn Table.names(self) -> [Text] {
  opaque

  claim every name: Name { @holding_of(name) is none or result.has(name.spelling()) }

  @slots.map(slot => slot.name.spelling())
}

pub spec fn Table.name_at(self, place: Place) -> Name { name_in(@slots, place) }

pub spec fn Table.has_place(self, place: Place) -> Bool {
  0 <= place.bucket < @tags.size and 0 <= place.lane < lanes and index_of(place) < @slots.size
}

pub spec fn Table.is_taken(self, place: Place) -> Bool {
  @has_place(place) and @place_of(@name_at(place)) == place
}

pub spec fn Table.has_walk(self, walk: Walk) -> Bool {
  -1 <= walk.bucket < @tags.size and every lane in 0..64 {
    if has_bit(walk.lanes_left, lane) {
      walk.bucket >= 0 and is_used(@tags, Place { bucket: walk.bucket, lane })
    }
  }
}

// A number that gets smaller with each owner who is visited.
pub spec fn Table.rest_of(self, walk: Walk) -> Int {
  (@tags.size - walk.bucket) * (1 << 64) + walk.lanes_left
}

pub spec fn Table.is_ahead(self, walk: Walk, name: Name) -> Bool {
  @place_of(name) is some(Place { bucket, lane })
    and (bucket > walk.bucket or (bucket == walk.bucket and has_bit(walk.lanes_left, lane)))
}

// Slots count their steps from the table's first one, which mustn't be in the future.
pub spec fn Table.is_older_than(self, step: Int) -> Bool { @first_step < step }

pub spec fn Table.can_add_at(self, step: Int) -> Bool {
  @tags.size > 0 and 0 <= step - @first_step <= u32.max_value()
}

pub spec fn Table.can_keep(self, holding: Holding) -> Bool {
  fits(holding) and @can_add_at(holding.changed)
}

pub spec fn Table.has_shape_of(self, before: Table) -> Bool {
  @first_step == before.first_step
    and @tags.size == before.tags.size
    and @slots.size == before.slots.size
}

pub spec fn Table.is_same_except(self, before: Table, name: Name) -> Bool {
  @has_shape_of(before) and every other: Name {
    other == name or @holding_of(other) == before.holding_of(other)
  }
}

pub spec fn Table.only_forgets(self, before: Table, steps: Steps) -> Bool {
  @has_shape_of(before) and every name: Name {
    @holding_of(name) == before.holding_of(name)
      or (@holding_of(name) is none and before.holding_of(name) is some(was) and was.is_idle(steps))
  }
}

// The two differ in nothing but the holding at one place.
pub spec fn Table.is_edit_of(self, before: Table, place: Place) -> Bool {
  identical(@tags, before.tags)
    and @has_shape_of(before)
    and @size == before.size
    and @arrivals == before.arrivals
    and @name_at(place) == before.name_at(place)
    and every at in 0..@slots.size { at == index_of(place) or @slots[at] == before.slots[at] }
}
