// Why the claims in uncertain.stet about worlds follow from the claims on its type.

part of uncertain

// In any world, the last write to a key is its certain one, or else a pending one that hits it.
proof fn last_write_is_kept<K: Key + Copy + Owned, V: Owned>(
  map: UncertainMap<K, V>,
  key: K,
  world: [K],
) {
  require map.allows(world)

  spec last = last_write_to(key, map.history, world)

  claim last >= map.writes.certain_time(key)
  claim every p: Placeholder {
    if map.writes.write_at(p, key) is some(write) and world[p.number] == key { write.time <= last }
  }

  claim if last > map.writes.certain_time(key) {
    map.history[last].target is :through(p)
      and world[p.number] == key
      and map.writes.write_at(p, key) is some(write)
      and write.time == last
  }

  if map.history.get(map.writes.certain_time(key)) is some(write) {
    if write.target is :through(p) { prove map.may_be(write.target, world[p.number]) }
    if write.target is :known(known) { prove map.may_be(write.target, known) }
    prove write.target.key_in(world) == key
  }

  if last >= 0 { prove map.may_be(map.history[last].target, key) }
}

// The condition that holds is that of the first contender to hit the key.
proof fn answer_is_true<K: Key + Copy + Owned, V: Owned>(
  map: UncertainMap<K, V>,
  key: K,
  answer: [Possibility<V>],
  world: [K],
) {
  require map.writes.is_answer(key, answer), map.allows(world)

  claim picks_out(answer, key, world, ordinary_map(map.history, world).get(key))

  last_write_is_kept(map, key, world)
  contenders = answer[answer.size - 1].condition.misses()
  first = contenders.find_where(p => world.get(p.number) == key) else contenders.size
  prove holds_in(answer[first].condition, key, world)
  prove every i, possibility in answer {
    i == first or not holds_in(possibility.condition, key, world)
  } by {
    if i > first {
      prove possibility.condition.misses()[first] == contenders[first]
    }
  }

  prove identical(answer[first].value, ordinary_map(map.history, world).get(key)) by {
    cases first < contenders.size
  }
}
