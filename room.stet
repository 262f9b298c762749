// A hash table keeps its room when entries are removed, and each copy of it takes as much. A Map
// also keeps the slots that its values were stored in.

// Call this after each removal from a set that never grows. It gives back the spare room whenever
// the set has halved, so that all of those calls together take a step or two for each key.
internal fn trim<K: Key + Copy + Owned>(edit keys: Set<K>) {
  claim keys.size == old keys.size
  claim every key: K { keys.has(key) == (old keys).has(key) }

  if keys.size.is_power_of_two() { keys.shrink_to_fit() }
}

// How many times smaller than its peak a map has to be before it gives back its spare room.
type Slack = Int where it >= 2

// Removes an entry from a map that may grow again. `peak_size` is the most entries that the map has
// had since it last gave back its spare room.
//
// Shrinking at fixed sizes, as `trim` does, would move every entry each time that one came and went
// at such a size. Counting from the peak means that the removals have paid for the work.
internal fn remove<K: Key + Copy + Owned, V: Owned>(
  edit map: Map<K, V>,
  edit peak_size: Size,
  key: K,
  slack: Slack = 2,
) -> V? {
  peak_size = max(peak_size, map.size)
  removed = map.swap_remove(key)
  if map.size < peak_size / slack {
    map.shrink_to_fit()
    peak_size = map.size
  }

  removed
}
