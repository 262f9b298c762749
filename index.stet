// For each key, the placeholders whose writes it might hold, ordered by the time of the write. It
// lets a call find the writes that concern a key without looking at any others.

import sorted { SortedMap }

import ./answers { Number }
import ./room { ShrinkingMap }
import ./times { Time }

// A key with no writes has no entry, so that it takes no memory.
internal type Index<K: Key + Copy + Owned> { by_key: ShrinkingMap<K, SortedMap<Time, Number>> }
  claim every _, timeline in @by_key.entries { timeline.is_valid() }

internal data IndexedWrite { time: Time, placeholder: Number }

internal fn Index.new() -> Index<K> {
  claim every key: K {
    every time: Time { result.at(key, time) is none }
  }

  Index { by_key: ShrinkingMap.new() }
}

internal fn Index.add(edit self, key: K, time: Time, placeholder: Number) {
  claim every k: K {
    every t: Time {
      @at(k, t) == if k == key and t == time { some(placeholder) } else { (old self).at(k, t) }
    }
  }

  edit timeline = @by_key.get_or_insert(key, SortedMap.new())
  _ = timeline.put(time, placeholder)
}

internal fn Index.remove(edit self, key: K, time: Time) {
  claim every k: K {
    every t: Time {
      @at(k, t) == if k == key and t == time { none } else { (old self).at(k, t) }
    }
  }

  claim (old self).at(key, time) is none or @times(key).size < (old self).times(key).size

  edit timeline = @by_key.get_to_edit(key) else return
  _ = timeline.remove(time)

  // These entries hold no values, so their room can wait longer.
  if timeline.is_empty() { _ = @by_key.remove(key, slack: 4) }
}

// The placeholder of the key's oldest write, if that was made before `time`.
internal fn Index.oldest_before(self, key: K, time: Time) -> Number? {
  claim if result is some(placeholder) {
    any t in @times(key) { t < time and @at(key, t) == placeholder }
  } else {
    every t: Time { t >= time or @at(key, t) is none }
  }

  timeline = try @by_key.entries.get(key)
  oldest = try timeline.first()
  if oldest.key < time { oldest.value } else { none }
}

// The key's writes that were made after `time`, newest first. It doesn't visit the others.
internal fn Index.newest_after(self, key: K, time: Time) -> List<IndexedWrite> {
  claim @is_all_after(key, time, result)

  timeline = @by_key.entries.get(key) else return []
  var found = List<IndexedWrite>()
  later = timeline.iter().greater_than(time)
  found.reserve(later.count())
  spec entries = later.entries()
  prove every i, entry in entries {
    every j in 0..i { entries[j].key < entry.key }
  } by {
    later.is_ascending_when_valid()
    unfold sorted.is_ascending(entries)
  }

  for entry in later {
    invariant found.size <= entries.size and identical(_rest.entries(), entries[found.size..])
    invariant every i, write in found {
      write.time == entries[i].key and write.placeholder == entries[i].value
    }

    found.push(IndexedWrite { time: entry.key, placeholder: entry.value })
  }

  // Without these, the prover needs a long search.
  prove every t: Time {
    t <= time or @at(key, t) is none or any write in found { write.time == t }
  }

  prove every i, write in found {
    every j in 0..i { found[j].time < write.time }
  }

  found.reverse()
  found
}

// The placeholder whose write to a key was made at this time.
internal fn Index.at(self, key: K, time: Time) -> Number? {
  timeline = @by_key.entries.get(key) else return none
  timeline.get(time)
}

// The times of a key's writes, newest first.
internal spec fn Index.times(self, key: K) -> [Time] {
  claim every i in 0..result.size {
    every j in 0..i { result[j] > result[i] }
  }

  claim every time: Time { @at(key, time) is none or result.has(time) }

  timeline = @by_key.entries.get(key) else return []
  timeline.entries().map(entry => entry.key).reversed()
}

// Whether these are just the key's writes that were made after `time`, newest first.
internal spec fn Index.is_all_after(self, key: K, time: Time, found: [IndexedWrite]) -> Bool {
  (every write in found {
    write.time > time and @at(key, write.time) == write.placeholder
  })
    and (every i, write in found {
      every j in 0..i { found[j].time > write.time }
    })
    and every t: Time {
      t <= time or @at(key, t) is none or any write in found { write.time == t }
    }
}
