// A hash table of holdings, for owners with short names and amounts that fit in 32 bits.
//
// Most of an update's time goes to waiting for memory, so an owner takes one slot of 32 bytes, name
// and all. Each slot also has a one-byte tag. Those are kept apart, where they're few enough to
// stay in the cache, and a lookup seldom reads any slot but the right one.

import masks
import ./holding { Holding, Steps }
import ./name { Name }
import ./peak { Step }

const lanes = 15

// A bucket's tags are followed by a byte of marks. A name that finds the bucket full sets one of
// its bits, which tells later lookups to try the next bucket too.
const marks = lanes
const free = u8(0)
const max_probes = 32

// How many of each bucket's slots are used on average: after a rebuild, at most after a sweep, and
// when the next sweep is due.
const used_after_rebuild = 8
const used_after_sweep = 10
const used_when_full = 12

// The smallest table is part of one bucket, so that a group of two or three owners stays small.
const fewest_slots = 3

// Marks are only cleared by a rebuild, so one is due when each bucket has had this many arrivals.
const arrivals_between_rebuilds = 100

// A Holding in half the space. `changed` counts from the table's first step.
type Slot {
  name: Name,
  held: u32,
  changed: u32,
  saved_for_shared_peak: u32,
  saved_for_group_peak: u32,
}

pub type Table {
  tags: List<[u8; 16]>,
  slots: List<Slot>,
  first_step: Step,
  pub readonly size: Int = 0,
  arrivals: Int = 0,
}

// Makes a table for this many owners, with room to spare.
pub fn Table.new(owners: Size, first_step: Step) -> Table {
  buckets = owners / used_after_rebuild + 1
  blank = Slot {
    name: Name(""),
    held: 0,
    changed: 0,
    saved_for_shared_peak: 0,
    saved_for_group_peak: 0,
  }

  Table {
    tags: List.filled(buckets, [free; 16]),
    slots: List.filled(if owners < fewest_slots { fewest_slots } else { buckets * lanes }, blank),
    first_step,
  }
}

// A table with no slots, which allocates nothing.
pub fn Table.empty() -> Table { Table { tags: [], slots: [], first_step: 0 } }

// Where a name is in the table.
pub data Place { bucket: Int, lane: Int }

inline fn tag_of(hash: u64) -> u8 { max(u8.wrap(hash >> 8), 1) }
inline fn mark_of(hash: u64) -> u8 { u8(1) << Int(hash & 7) }

// A name takes the first free lane from this one on, if there is any.
inline fn lane_of(hash: u64) -> Int { (Int(u8.wrap(hash >> 16)) * (lanes - 2)) >> 8 }

inline fn Table.home_of(self, hash: u64) -> Int { Int.wrap(hash.mul_high(u64(@tags.size))) }

inline fn Table.after(self, bucket: Int) -> Int {
  if bucket + 1 < @tags.size { bucket + 1 } else { 0 }
}

inline fn lanes_with(tags: [u8; 16], tag: u8) -> u64 {
  u64(masks.bitmask_x16(lane => tags[lane] == tag)) & ((1 << lanes) - 1)
}

// Only tries the first slot that a name could be in, which is nearly always the right one.
pub inline fn Table.find_at_once(self, name: Name) -> Place? {
  hash = name.hash()
  bucket = @home_of(hash)

  // The name is probably in one of these two cache lines, so they needn't wait for the tags.
  likely = bucket * lanes + lane_of(hash)
  @slots.prefetch(likely)
  @slots.prefetch(likely + 2)

  matches = lanes_with(try @tags.get(bucket), tag_of(hash))
  if matches == 0 { return none }
  lane = masks.first_set_bit(matches)
  if @slots[bucket * lanes + lane].name == name { Place { bucket, lane } } else { none }
}

pub fn Table.find(self, name: Name) -> Place? {
  hash = name.hash()
  var bucket = @home_of(hash)
  for _ in 0..max_probes {
    tags = try @tags.get(bucket)
    var matches = lanes_with(tags, tag_of(hash))
    while matches != 0 {
      lane = masks.first_set_bit(matches)
      if @slots[bucket * lanes + lane].name == name { return Place { bucket, lane } }
      matches = masks.clear_first_set_bit(matches)
    }

    if tags[marks] & mark_of(hash) == 0 { break }
    bucket = @after(bucket)
  }

  none
}

pub inline fn Table.get(self, place: Place) -> Holding {
  slot = @slots[place.bucket * lanes + place.lane]
  Holding {
    held: slot.held,
    changed: @first_step + slot.changed,
    saved_for_shared_peak: slot.saved_for_shared_peak,
    saved_for_group_peak: slot.saved_for_group_peak,
  }
}

pub inline fn fits(holding: Holding) -> Bool {
  (holding.held | holding.saved_for_shared_peak | holding.saved_for_group_peak) <= u32.max_value()
}

// Adds `net` to an amount, and returns the holding as it was. It changes nothing and returns none
// if the slot can't hold the result.
pub inline fn Table.change(
  edit self,
  place: Place,
  net: Int,
  steps: Steps,
  may_forget: Bool,
) -> Holding? {
  before = @get(place)
  held = try u32.of(before.held + net)
  changed = try u32.of(steps.now - @first_step)
  after = before.after(held, steps)
  edit slot = @slots[place.bucket * lanes + place.lane]
  slot.held = held
  slot.changed = changed
  slot.saved_for_shared_peak = u32(after.saved_for_shared_peak)
  slot.saved_for_group_peak = u32(after.saved_for_group_peak)
  if may_forget { @remove_if(place, after.is_idle(steps)) }
  before
}

pub inline fn Table.put(edit self, place: Place, holding: Holding) {
  edit slot = @slots[place.bucket * lanes + place.lane]
  slot.held = u32(holding.held)
  slot.changed = u32(holding.changed - @first_step)
  slot.saved_for_shared_peak = u32(holding.saved_for_shared_peak)
  slot.saved_for_group_peak = u32(holding.saved_for_group_peak)
}

// The condition comes from a slot that may still be on its way from memory, so it isn't branched
// on.
pub inline fn Table.remove_if(edit self, place: Place, condition: Bool) {
  @tags[place.bucket][place.lane] *= u8(not condition)
  @size -= Int(condition)
}

// Adds an owner who isn't in the table. Returns false if too many names have collided with its own.
pub inline fn Table.insert(edit self, name: Name, holding: Holding) -> Bool {
  hash = name.hash()
  var bucket = @home_of(hash)
  for _ in 0..max_probes {
    vacant = lanes_with(@tags[bucket], free) & ((1 << @lanes_in_use()) - 1)
    if vacant != 0 {
      later = (vacant >> lane_of(hash)) << lane_of(hash)
      place = Place { bucket, lane: masks.first_set_bit(if later != 0 { later } else { vacant }) }
      @tags[bucket][place.lane] = tag_of(hash)
      @slots[bucket * lanes + place.lane].name = name
      @put(place, holding)
      @size += 1
      @arrivals += 1
      return true
    }

    @tags[bucket][marks] |= mark_of(hash)
    bucket = @after(bucket)
  }

  false
}

inline fn Table.lanes_in_use(self) -> Int { min(lanes, @slots.size) }

pub inline fn Table.each(self, visit: fn(Name, Holding)) {
  for bucket, tags in @tags {
    var used = lanes_with(tags, free) ^ ((1 << lanes) - 1)
    while used != 0 {
      lane = masks.first_set_bit(used)
      visit(@slots[bucket * lanes + lane].name, @get(Place { bucket, lane }))
      used = masks.clear_first_set_bit(used)
    }
  }
}

pub inline fn Table.needs_room(self, now: Step) -> Bool {
  @size * lanes >= used_when_full * @slots.size or @is_worn(now)
}

inline fn Table.is_worn(self, now: Step) -> Bool {
  @arrivals >= arrivals_between_rebuilds * @tags.size or now - @first_step > u32.max_value()
}

// Forgets the owners who are idle, and resizes the table if that leaves it too full. An owner who
// finds no slot in the new table is passed to `evict`.
pub fn Table.make_room(edit self, steps: Steps, evict: fn(Name, Holding)) {
  @sweep(steps)
  if @size * lanes < used_after_sweep * @slots.size and not @is_worn(steps.now) { return }

  var rebuilt = Table(@size, steps.now)
  @each((name, holding) => {
    // A change of nothing moves the holding into the new table's range of steps.
    moved = holding.after(holding.held, steps)
    if not rebuilt.insert(name, moved) { evict(name, moved) }
  })

  self = rebuilt
}

fn Table.sweep(edit self, steps: Steps) {
  for bucket in 0..@tags.size {
    for lane in 0..@lanes_in_use() {
      place = Place { bucket, lane }
      @remove_if(place, (@tags[bucket][lane] != free) & @get(place).is_idle(steps))
    }
  }
}

// Each owner in the table can be found, and is counted.
pub spec fn Table.is_valid(self) -> Bool {
  (@slots.size == lanes * @tags.size or (@slots.size == fewest_slots and @tags.size == 1))
    and @size == @tags.sum(tags => tags[..lanes].count(tag => tag != free))
    and every at, slot in @slots {
      place = Place { bucket: at / lanes, lane: at % lanes }
      @tags[place.bucket][place.lane] == free
        or (slot.name.is_valid() and @find(slot.name) == place)
    }
}
