// The latest value that was certainly written to each key, and when.

import ./times { Time, no_write }

internal type Certain<K: Key + Copy + Owned, V: Owned> {
  internal readonly values: Map<K, V>,

  // When each value was written, by its position in `values`, which never changes. The times are
  // kept apart so that `to_map` can copy `values` as it is, without hashing each key again.
  times: List<Time>,
}
  claim @times.size == @values.size

internal fn Certain.new() -> Certain<K, V> {
  claim result.values.is_empty()

  Certain { values: Map(), times: [] }
}

// When a key's value was written, or no_write if it has none.
internal fn Certain.time(self, key: K) -> Time {
  at = @values.position(key) else return no_write
  @times[at]
}

internal fn Certain.put(edit self, key: K, time: Time, take value: V) {
  claim @has_gained(old self, key, time, old value)

  if @values.position(key) is some(at) {
    @values.value_at(at) = value
    @times[at] = time
  } else {
    @values[key] = value
    @times.push(time)
  }
}

// Whether `key` got this value and time, and the other keys kept theirs.
internal spec fn Certain.has_gained(
  self,
  before: Certain<K, V>,
  key: K,
  time: Time,
  value: V,
) -> Bool {
  (every k: K {
    @time(k) == if k == key { time } else { before.time(k) }
  })
    and every k: K {
      identical(@values.get(k), if k == key { some(value) } else { before.values.get(k) })
    }
}
