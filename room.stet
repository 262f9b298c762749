// A hash table keeps its room when entries are removed, and each copy of it takes as much.

// Call this after each removal from a set that never grows. It gives back the spare room whenever
// the set has halved, so that all of those calls together take a step or two for each key.
internal fn trim<K: Key + Copy + Owned>(edit keys: Set<K>) {
  claim keys.size == old keys.size
  claim every key: K { keys.has(key) == (old keys).has(key) }

  if keys.size.is_power_of_two() { keys.shrink_to_fit() }
}
