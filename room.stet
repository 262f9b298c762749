// A hash table keeps its room when entries are removed, and each copy of it takes as much. A Map
// also keeps the slots that its values were stored in.

// Call this after each removal from a set that never grows. It gives back the spare room whenever
// the set has halved, so that all of those calls together take a step or two for each key.
internal fn trim<K: Key + Copy + Owned>(edit keys: Set<K>) {
  claim keys.size == old keys.size
  claim every key: K { keys.has(key) == (old keys).has(key) }

  if keys.size.is_power_of_two() { keys.shrink_to_fit() }
}

// A Map that gives back its spare room as entries are removed, and may grow again.
//
// Shrinking at fixed sizes, as `trim` does, would move every entry each time that one came and went
// at such a size. Counting from the peak means that the removals have paid for the work.
internal type ShrinkingMap<K: Key + Copy + Owned, V: Owned> {
  internal readonly entries: Map<K, V>,

  // The most entries that it has had since it last gave back its spare room.
  peak_size: Size,
}

// How many times smaller than its peak a map has to be before it gives back its spare room.
type Slack = Int where it >= 2

internal fn ShrinkingMap.new() -> ShrinkingMap<K, V> {
  ShrinkingMap { entries: Map(), peak_size: 0 }
}

internal fn ShrinkingMap.get_to_edit(self, key: K) -> edit V? { @entries.get(key) }

internal fn ShrinkingMap.get_or_insert(edit self, key: K, take value: V) -> edit V {
  @entries.get_or_insert(key, value)
}

internal fn ShrinkingMap.put(edit self, key: K, take value: V) { @entries[key] = value }

internal fn ShrinkingMap.remove(edit self, key: K, slack: Slack = 2) -> V? {
  @peak_size = max(@peak_size, @entries.size)
  removed = @entries.swap_remove(key)
  if @entries.size < @peak_size / slack {
    @entries.shrink_to_fit()
    @peak_size = @entries.size
  }

  removed
}
