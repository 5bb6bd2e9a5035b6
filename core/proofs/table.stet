// Why a search finds each name that's in the table, and what each kind of write does to that.

part of table

spec fn index_of(place: Place) -> Int { place.bucket * lanes + place.lane }

spec fn name_in(slots: [Slot], place: Place) -> Name {
  if 0 <= index_of(place) < slots.size { slots[index_of(place)].name } else { naming.too_long }
}

spec fn is_used(tags: [[u8; 16]], place: Place) -> Bool {
  0 <= place.bucket < tags.size
    and 0 <= place.lane < lanes
    and tags[place.bucket][place.lane] != free
}

spec fn used_in(bucket: [u8; 16]) -> Int {
  claim 0 <= result <= lanes

  bucket[..lanes].count(tag => tag != free)
}

spec fn count_used(tags: [[u8; 16]]) -> Int {
  claim 0 <= result <= lanes * tags.size by {
    sum_bounds(tags, bucket => used_in(bucket), 0, lanes)
  }

  tags.sum(bucket => used_in(bucket))
}

spec fn holds(tags: [[u8; 16]], slots: [Slot], place: Place, name: Name) -> Bool {
  is_used(tags, place)
    and index_of(place) < min(slots.size, 1 << 56)
    and slots[index_of(place)].name == name
}

// Where a name is, found by looking in every slot.
spec fn place_in(tags: [[u8; 16]], slots: [Slot], name: Name) -> Place? {
  opaque

  claim if result is some(place) {
    holds(tags, slots, place, name)
  } else {
    every place: Place { not holds(tags, slots, place, name) }
  } by {
    prove every place: Place {
      if holds(tags, slots, place, name) {
        is_at(tags, slots, name, range_list(0, slots.size)[index_of(place)])
      }
    }
  }

  at = try range_list(0, slots.size).find_where(at => is_at(tags, slots, name, at))
  if at < 1 << 56 { Place { bucket: at / lanes, lane: at % lanes } } else { none }
}

spec fn is_at(tags: [[u8; 16]], slots: [Slot], name: Name, at: Int) -> Bool {
  0 <= at < min(slots.size, lanes * tags.size)
    and tags[at / lanes][at % lanes] != free
    and slots[at].name == name
}

// How many buckets a search passes on its way from one to another.
spec fn distance(from: Int, to: Int, buckets: Int) -> Int {
  if from <= to { to - from } else { to - from + buckets }
}

// A search for this hash doesn't give up before it gets to this bucket.
spec fn is_marked_up_to(tags: [[u8; 16]], hash: u64, end: Int) -> Bool {
  home = home_of(hash, tags.size)
  every bucket in 0..tags.size {
    if distance(home, bucket, tags.size) < distance(home, end, tags.size) {
      tags[bucket][marks] & mark_of(hash) != 0
    }
  }
}

spec fn is_reached(tags: [[u8; 16]], hash: u64, place: Place) -> Bool {
  is_used(tags, place)
    and tags[place.bucket][place.lane] == tag_of(hash)
    and distance(home_of(hash, tags.size), place.bucket, tags.size) < max_probes
    and is_marked_up_to(tags, hash, place.bucket)
}

// No name is in two slots, and a search gets to each. A proof's lists can be of any size, and the
// limit lets `home_of`, which is code, be given this one's.
spec fn is_searchable(tags: [[u8; 16]], slots: [Slot]) -> Bool {
  opaque
  tags.size <= Size.max_items() and every place: Place {
    if is_used(tags, place) {
      name = name_in(slots, place)
      index_of(place) < slots.size
        and name.is_valid()
        and place_in(tags, slots, name) == place
        and is_reached(tags, name.hash(), place)
    }
  }
}

proof fn after_edit(tags: [[u8; 16]], before: [Slot], after: [Slot]) {
  require is_searchable(tags, before) and after.size == before.size
  require every at in 0..after.size { after[at].name == before[at].name }
  claim every name: Name { place_in(tags, after, name) == place_in(tags, before, name) }
  claim is_searchable(tags, after)
}

// The tags are the same, apart from the one at this place.
spec fn differ_at(before: [[u8; 16]], after: [[u8; 16]], place: Place) -> Bool {
  0 <= place.bucket < before.size
    and 0 <= place.lane < lanes
    and after.size == before.size
    and every bucket in 0..after.size {
      every lane in 0..16 {
        Place { bucket, lane } == place or after[bucket][lane] == before[bucket][lane]
      }
    }
}

proof fn one_more_is_used(fewer: [[u8; 16]], more: [[u8; 16]], place: Place) {
  require differ_at(fewer, more, place) and is_used(more, place) and not is_used(fewer, place)
  claim count_used(more) == count_used(fewer) + 1

  (was, now) = (fewer[place.bucket], more[place.bucket])
  prove more == fewer.with_item_at(place.bucket, now)
}

proof fn after_removal(before: [[u8; 16]], after: [[u8; 16]], slots: [Slot], place: Place) {
  require is_searchable(before, slots) and differ_at(before, after, place)
  require is_used(before, place) and not is_used(after, place)
  claim every name: Name {
    place_in(after, slots, name)
      == if name == name_in(slots, place) { none } else { place_in(before, slots, name) }
  }

  claim is_searchable(after, slots)
  claim count_used(after) == count_used(before) - 1

  one_more_is_used(after, before, place)
}

spec fn only_adds_marks(before: [[u8; 16]], after: [[u8; 16]]) -> Bool {
  after.size == before.size and every bucket in 0..after.size {
    after[bucket][marks] & before[bucket][marks] == before[bucket][marks]
      and every lane in 0..lanes { after[bucket][lane] == before[bucket][lane] }
  }
}

proof fn after_marking(before: [[u8; 16]], after: [[u8; 16]], slots: [Slot]) {
  require is_searchable(before, slots) and only_adds_marks(before, after)
  claim every name: Name {
    place_in(after, slots, name) == place_in(before, slots, name)
  }

  claim is_searchable(after, slots)
  claim count_used(after) == count_used(before)
}

proof fn after_insertion(
  tags_before: [[u8; 16]],
  slots_before: [Slot],
  tags: [[u8; 16]],
  slots: [Slot],
  place: Place,
) {
  spec added = name_in(slots, place)

  require is_searchable(tags_before, slots_before) and differ_at(tags_before, tags, place)
  require not is_used(tags_before, place) and place_in(tags_before, slots_before, added) is none
  require added.is_valid() and is_reached(tags, added.hash(), place)
  require index_of(place) < slots.size and slots.size == slots_before.size
  require every at in 0..slots.size { at == index_of(place) or slots[at] == slots_before[at] }

  claim every name: Name {
    place_in(tags, slots, name)
      == if name == added { some(place) } else { place_in(tags_before, slots_before, name) }
  }

  claim is_searchable(tags, slots)
  claim count_used(tags) == count_used(tags_before) + 1

  one_more_is_used(tags_before, tags, place)
}
