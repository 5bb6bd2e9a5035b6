// Terms and lemmas about any Map whose keys are names.

// One value has been edited in place, so that writing it back restores the Map.
pub spec fn is_edit_at<V: Copy>(map: Map<Text, V>, before: Map<Text, V>, at: Int) -> Bool {
  0 <= at < before.size
    and map.size == before.size
    and identical(with_value(map, at, before.value_at(at)), before)
}

// A spec function can't edit a Map in place.
fn with_value<V>(take map: Map<Text, V>, at: Int, take value: V) -> Map<Text, V> {
  require 0 <= at < map.size

  map.value_at(at) = value
  map
}

// A figure of the value with this name, or 0 if there's none.
pub spec fn figure_in<V: Copy>(map: Map<Text, V>, name: Str, figure: fn(V) -> Int) -> Int {
  if map.get(name) is some(value) { figure(value) } else { 0 }
}

// Looking up some names, each once, adds up the same figures as picking their entries out.
pub proof fn sum_of_named<V: Copy>(map: Map<Text, V>, names: [Text], figure: fn(V) -> Int) {
  require names.all_distinct(name => name)
  claim names.sum(name => figure_in(map, name, figure))
    == map.entry_list().sum(entry => if names.has(entry.key) { figure(entry.value) } else { 0 })

  if names.size > 0 { sum_of_named(map, names[..names.size - 1], figure) }
}
