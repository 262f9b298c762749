// Which writes a map keeps, and why the claims of `to_map` and `write_count` follow from that.

part of uncertain

// A write is kept only while some key could still hold it. This is where that rule is stated, and
// the claim on `write_count` rests on it. It's `pub` so that a caller's own proofs can cite it.
pub proof fn kept_writes_matter<K: Key + Copy + Owned, V: Owned>(map: UncertainMap<K, V>) {
  claim every key, _ in map.writes.certain.values {
    map.can_be_seen(key, map.writes.certain.time(key))
  } by {
    certain_can_be_seen(map, key)
  }

  claim every p, write in map.writes.pending.entries {
    any key in write.reach { map.can_be_seen(key, write.time) }
  } by {
    pending_can_be_seen(map, write.reach.key_at(0), p)
  }
}

proof fn certain_can_be_seen<K: Key + Copy + Owned, V: Owned>(map: UncertainMap<K, V>, key: K) {
  claim map.can_be_seen(key, map.writes.certain.time(key))

  last_write_is_kept(map, key, choice_where(map, key, none))
}

proof fn pending_can_be_seen<K: Key + Copy + Owned, V: Owned>(
  map: UncertainMap<K, V>,
  key: K,
  p: Number,
) {
  require map.writes.write_at(p, key) is not none

  claim map.can_be_seen(key, map.writes.time_of(p))

  last_write_is_kept(map, key, choice_where(map, key, p))
}

// The converse of `kept_writes_matter`.
proof fn seen_write_is_kept<K: Key + Copy + Owned, V: Owned>(
  map: UncertainMap<K, V>,
  key: K,
  time: Int,
) {
  require 0 <= time < map.history.size

  claim if map.can_be_seen(key, time) {
    time == map.writes.certain.time(key)
      or (map.history[time].target is :through(p)
        and map.writes.write_at(p, key) is some(write)
        and write.time == time)
  }

  prove every choice: List<K> {
    if map.allows(choice) and last_write_to(key, map.history, choice) == time {
      time == map.writes.certain.time(key)
        or (map.history[time].target is :through(p)
          and map.writes.write_at(p, key) is some(write)
          and write.time == time)
    }
  } by {
    last_write_is_kept(map, key, choice)
  }
}

proof fn unsettled_writes_are_pending<K: Key + Copy + Owned, V: Owned>(map: UncertainMap<K, V>) {
  claim map.writes.pending.entries.is_empty() == every time, write in map.history {
    not (map.is_unsettled(write.target) and map.matters(time))
  }

  if map.writes.pending.entries.is_empty() {
    prove every time, write in map.history {
      every key: K {
        if map.is_unsettled(write.target) { not map.can_be_seen(key, time) }
      }
    } by {
      seen_write_is_kept(map, key, time)
      if write.target is :through(p) {
        prove map.may_be(write.target, other_than(key, map.placeholders.candidates[p]))
      }
    }
  } else {
    p = map.writes.pending.entries.key_at(0)
    write = map.writes.pending.entries[p]
    pending_can_be_seen(map, write.reach.key_at(0), p)
  }
}

// When each of the kept writes was made.
spec fn kept_times<K: Key + Copy + Owned, V: Owned>(map: UncertainMap<K, V>) -> [Int] {
  spec certain = map.writes.certain.values.keys().map(key => map.writes.certain.time(key))
  spec pending = map.writes.pending.entries.keys().map(p => map.writes.time_of(p))
  certain + pending
}

proof fn kept_times_differ<K: Key + Copy + Owned, V: Owned>(map: UncertainMap<K, V>) {
  claim kept_times(map).all_distinct(time => time)

  prove every key, _ in map.writes.certain.values {
    map.may_be(map.history[map.writes.certain.time(key)].target, key)
      and not map.is_unsettled(map.history[map.writes.certain.time(key)].target)
  } by {
    last_write_is_kept(map, key, choice_where(map, key, none))
  }

  prove every p, write in map.writes.pending.entries {
    map.history.get(write.time) is some(made)
      and made.target == :through(p)
      and map.is_unsettled(made.target)
  } by {
    prove map.writes.write_at(p, write.reach.key_at(0)) is not none
  }
}

proof fn seen_time_is_kept<K: Key + Copy + Owned, V: Owned>(
  map: UncertainMap<K, V>,
  key: K,
  time: Int,
) {
  require 0 <= time < map.history.size

  claim if map.can_be_seen(key, time) { kept_times(map).has(time) }

  seen_write_is_kept(map, key, time)
}

// The kept times and the times that matter have no repeats, and each list holds all of the other.
proof fn kept_writes_are_counted_once<K: Key + Copy + Owned, V: Owned>(map: UncertainMap<K, V>) {
  claim map.writes.certain.values.size + map.writes.pending.entries.size
    == range_list(0, map.history.size).count(time => map.matters(time))

  kept = kept_times(map)
  mattering = range_list(0, map.history.size).filter(time => map.matters(time))
  kept_times_differ(map)
  kept_writes_matter(map)
  prove every time in kept { 0 <= time < map.history.size and map.matters(time) }
  prove every time in 0..map.history.size {
    every key: K {
      if map.can_be_seen(key, time) { kept.has(time) }
    }
  } by {
    seen_time_is_kept(map, key, time)
  }

  prove every time in kept { mattering.has(time) } by {
    prove range_list(0, map.history.size)[time] == time
  }

  pigeonhole(kept, time => time, mattering)
  pigeonhole(mattering, time => time, kept)
}
