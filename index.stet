// For each key, the placeholders whose writes it might hold, ordered by the time of the write. It
// lets a call find the writes that concern a key without looking at any others.

import sorted { SortedMap }

import ./answers { Placeholder }

// A key with no writes has no entry, so that it takes no memory.
internal type Index<K: Key + Copy + Owned> { by_key: Map<K, SortedMap<Int, Placeholder>> }

internal fn Index.new() -> Index<K> { Index { by_key: Map() } }

internal fn Index.add(edit self, key: K, time: Int, placeholder: Placeholder) {
  edit timeline = @by_key.get_or_insert(key, SortedMap.new())
  _ = timeline.put(time, placeholder)
}

internal fn Index.remove(edit self, key: K, time: Int) {
  edit timeline = @by_key.get(key) else return
  _ = timeline.remove(time)
  if timeline.is_empty() { @by_key.swap_remove(key) }
}

// The placeholder of the key's oldest write, if that was made before `time`.
internal fn Index.oldest_before(self, key: K, time: Int) -> Placeholder? {
  timeline = try @by_key.get(key)
  oldest = try timeline.first()
  if oldest.key < time { oldest.value } else { none }
}

internal fn Index.newest_first(self, key: K) -> List<Placeholder> {
  timeline = @by_key.get(key) else return []
  var placeholders = timeline.values()
  placeholders.reverse()
  placeholders
}
