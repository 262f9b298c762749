// The writes that can still matter. This module doesn't know which keys a placeholder may be, only
// where each write might still be seen.

import ./answers { Number }
import ./certain { Certain }
import ./index { Index }
import ./room { ShrinkingMap }
import ./times { Time, no_write }

// A write whose key isn't known yet. Its reach is the keys that might hold its value: those that
// its placeholder may be, less those that have certainly been overwritten since.
internal data Pending<K: Key + Copy + Owned, V: Owned> { time: Time, value: V, reach: Set<K> }

internal type Writes<K: Key + Copy + Owned, V: Owned> {
  // A key's certain value is older than every pending write that reaches the key.
  internal readonly certain: Certain<K, V>,

  // Writes through one placeholder all go to the same key, so only its latest can matter.
  internal readonly pending: ShrinkingMap<Number, Pending<K, V>>,
  internal readonly index: Index<K>,

  // The number of writes so far, which is the time of the next.
  internal readonly clock: Int,
}
  claim @clock >= 0
  claim every key: K {
    @certain.values.has(key) == (@certain.time(key) != no_write) and @certain.time(key) < @clock
  }

  // A write is kept only while it reaches some key.
  claim every _, write in @pending.entries { not write.reach.is_empty() and write.time < @clock }

  // The index lists just the pending writes, under the keys that they reach.
  claim every placeholder, write in @pending.entries {
    every key in write.reach {
      @index.at(key, write.time) == placeholder and @certain.time(key) < write.time
    }
  }
  claim every key: K {
    every time: Time {
      if @index.at(key, time) is some(placeholder) {
        @pending.entries.get(placeholder) is some(write)
          and write.time == time
          and write.reach.has(key)
      }
    }
  }

internal fn Writes.new() -> Writes<K, V> {
  claim result.clock == 0 and result.certain.values.is_empty() and result.pending.entries.is_empty()

  Writes { certain: Certain.new(), pending: ShrinkingMap.new(), index: Index.new(), clock: 0 }
}

internal fn Writes.add_certain(edit self, key: K, take value: V) {
  claim @clock == old @clock + 1
  claim @certain.has_gained(old @certain, key, old @clock, old value)
  claim every p: Number {
    every k: K {
      identical(@write_at(p, k), if k == key { none } else { (old self).write_at(p, k) })
    }
  }

  @hide_before(key, @clock)
  @certain.put(key, @clock, value)
  @clock += 1
}

internal fn Writes.add_pending(edit self, placeholder: Number, keys: Set<K>, take value: V) {
  require not keys.is_empty()

  claim @clock == old @clock + 1 and identical(@certain, old @certain)
  claim every p: Number {
    every k: K {
      identical(
        @write_at(p, k),
        if p != placeholder {
          (old self).write_at(p, k)
        } else if keys.has(k) {
          some(Stamped { time: old @clock, value: old value })
        } else {
          none
        },
      )
    }
  }

  _ = @remove_pending(placeholder)
  spec before = @index

  // A plain copy of the set would include its spare room.
  var reach = Set<K>()
  for key in keys {
    invariant every k: K { reach.has(k) == (keys.has(k) and not _rest.has(k)) }
    invariant every k: K {
      every t: Time {
        @index.at(k, t)
          == if reach.has(k) and t == @clock { some(placeholder) } else { before.at(k, t) }
      }
    }

    reach.add(key)
    @index.add(key, @clock, placeholder)
  }

  // This names a key that shows the reach isn't empty, which the prover is slow to find.
  prove reach.has(keys.key_at(0))
  @pending.put(placeholder, Pending { time: @clock, value, reach })
  @clock += 1
}

// Takes a key out of the reach of a placeholder's write, and discards the write if it was the last.
internal fn Writes.withdraw(edit self, placeholder: Number, key: K) {
  claim @clock == old @clock and identical(@certain, old @certain)
  claim every p: Number {
    every k: K {
      identical(
        @write_at(p, k),
        if p == placeholder and k == key { none } else { (old self).write_at(p, k) },
      )
    }
  }

  claim (old self).write_at(placeholder, key) is none
    or @index.times(key).size < (old @index).times(key).size

  edit write = @pending.get_to_edit(placeholder) else return
  if not write.reach.swap_remove(key) { return }
  room.trim(edit write.reach)
  @index.remove(key, write.time)
  if write.reach.is_empty() { _ = @pending.remove(placeholder) }
}

// Makes a placeholder's write certain, now that `key` is the only one left in its reach. The write
// keeps its place in the order, so it hides the older writes to that key but not the newer ones.
internal fn Writes.confirm(edit self, placeholder: Number, key: K) {
  proved require every k: K { k == key or @write_at(placeholder, k) is none }

  claim @clock == old @clock
  claim if (old self).write_at(placeholder, key) is some(confirmed) {
    @certain.has_gained(old @certain, key, confirmed.time, confirmed.value)
  } else {
    identical(@certain, old @certain)
  }

  claim @hid_before(old self, key, (old self).time_of(placeholder) + 1)

  // So a write is only dropped where the certain value is now at least as new.
  claim every k: K { @certain.time(k) >= (old self).certain.time(k) }
  claim every p: Number {
    every k: K {
      if (old self).write_at(p, k) is some(write) and write.time > @certain.time(k) {
        identical(@write_at(p, k), some(write))
      }
    }
  }

  write = @remove_pending(placeholder) else return
  prove write.reach.has(write.reach.key_at(0))
  prove (old self).write_at(placeholder, write.reach.key_at(0)) is not none
  prove write.reach.has(key)
  prove every _, other in @pending.entries { not other.reach.has(key) or other.time != write.time }
  @hide_before(key, write.time)
  prove every p, other in @pending.entries {
    not other.reach.has(key) or (@write_at(p, key) is not none and other.time > write.time)
  }

  @certain.put(key, write.time, write.value)
}

// Withdraws from a key all the pending writes that were made before `time`.
fn Writes.hide_before(edit self, key: K, time: Time) {
  claim @clock == old @clock and identical(@certain, old @certain)
  claim @hid_before(old self, key, time)
  claim terminates

  while @index.oldest_before(key, time) is some(placeholder) {
    decreases @index.times(key).size
    invariant every p: Number {
      every k: K {
        identical(@write_at(p, k), (old self).write_at(p, k))
          or (k == key and (old self).is_before(p, k, time) and @write_at(p, k) is none)
      }
    }

    @withdraw(placeholder, key)
  }
}

fn Writes.remove_pending(edit self, placeholder: Number) -> Pending<K, V>? {
  claim @clock == old @clock and identical(@certain, old @certain)
  claim identical(result, (old @pending).entries.get(placeholder))
  claim every p: Number {
    identical(
      @pending.entries.get(p),
      if p == placeholder { none } else { (old @pending).entries.get(p) },
    )
  }

  write = try @pending.remove(placeholder)
  for key in write.reach {
    invariant every k: K {
      every t: Time {
        @index.at(k, t)
          == if t == write.time and write.reach.has(k) and not _rest.has(k) {
            none
          } else {
            (old @index).at(k, t)
          }
      }
    }

    @index.remove(key, write.time)
  }

  write
}

// When a placeholder's pending write was made, or no_write if it has none.
internal fn Writes.time_of(self, placeholder: Number) -> Time {
  @pending.entries.get(placeholder)?.time else no_write
}

internal fn Writes.keys(self) -> Set<K> {
  claim every key: K {
    result.has(key)
      == (@certain.values.has(key) or any _, write in @pending.entries { write.reach.has(key) })
  }

  var keys = Set.of(@certain.values.keys())
  for _, write in @pending.entries {
    invariant every key: K {
      keys.has(key)
        == (@certain.values.has(key)
          or any p, done in @pending.entries { not _rest.has(p) and done.reach.has(key) })
    }

    keys.add_all(write.reach)
  }

  keys
}

// The claims above are written in these terms.

internal data Stamped<V: Owned> { time: Time, value: V }

// A placeholder's pending write, if the key might hold it.
internal spec fn Writes.write_at(self, placeholder: Number, key: K) -> Stamped<V>? {
  write = @pending.entries.get(placeholder) else return none
  if write.reach.has(key) { Stamped { time: write.time, value: write.value } } else { none }
}

internal spec fn Writes.is_before(self, placeholder: Number, key: K, time: Time) -> Bool {
  @write_at(placeholder, key) is some(write) and write.time < time
}

// Whether `key` lost the pending writes from before `time`, and nothing else changed among them.
internal spec fn Writes.hid_before(self, before: Writes<K, V>, key: K, time: Time) -> Bool {
  every p: Number {
    every k: K {
      if k == key and before.is_before(p, k, time) {
        @write_at(p, k) is none
      } else {
        identical(@write_at(p, k), before.write_at(p, k))
      }
    }
  }
}
