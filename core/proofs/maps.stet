// Says that a Map has had one value edited in place, so that writing it back restores the Map.

pub spec fn is_edit_at<V: Copy>(map: Map<Text, V>, before: Map<Text, V>, at: Int) -> Bool {
  0 <= at < before.size
    and map.size == before.size
    and identical(with_value(map, at, before.value_at(at)), before)
}

// A spec function can't edit a Map in place.
fn with_value<V>(take map: Map<Text, V>, at: Int, take value: V) -> Map<Text, V> {
  require 0 <= at < map.size

  map.value_at(at) = value
  map
}
