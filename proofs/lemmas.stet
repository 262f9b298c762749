// Why the claims in uncertain.stet about choices follow from the claims on its type.

part of uncertain

// The type's claim about a pending write speaks of one key that it reaches. Each reaches at least
// one, but the prover has to be shown which.
proof fn pending_placeholders_are_unsettled<K: Key + Copy + Owned, V: Owned>(
  map: UncertainMap<K, V>,
) {
  claim every p, _ in map.writes.pending.entries { map.is_unsettled(:through(p)) }

  prove every p, write in map.writes.pending.entries {
    map.writes.write_at(p, write.reach.key_at(0)) is not none
  }
}

// Under any choice, the last write to a key is its certain one, or else a pending one that hits it.
proof fn last_write_is_kept<K: Key + Copy + Owned, V: Owned>(
  map: UncertainMap<K, V>,
  key: K,
  choice: [K],
) {
  require map.allows(choice)

  spec last = last_write_to(key, map.history, choice)

  claim last >= map.writes.certain.time(key)
  claim every p: Number {
    if map.writes.write_at(p, key) is some(write) and choice[p] == key { write.time <= last }
  }

  claim if last > map.writes.certain.time(key) {
    map.history[last].target is :through(p)
      and choice[p] == key
      and map.writes.write_at(p, key) is some(write)
      and write.time == last
  }

  if map.history.get(map.writes.certain.time(key)) is some(write) {
    if write.target is :known(known) { prove map.may_be(write.target, known) }
  }
}

// The condition that holds is that of the first contender to hit the key.
proof fn one_condition_is_true<K: Key + Copy + Owned, V: Owned>(
  map: UncertainMap<K, V>,
  key: K,
  answer: [Possibility<K, V>],
  choice: [K],
) {
  require map.reader().is_answer(key, answer), map.allows(choice)

  claim one_condition_holds_in(answer, key, choice, ordinary_map(map.history, choice).get(key))

  last_write_is_kept(map, key, choice)
  contenders = answer[answer.size - 1].condition.misses()
  first = contenders.find_where(p => choice.get(p.number) == key) else contenders.size
  prove condition_holds_in(answer[first].condition, key, choice)
  prove every i, possibility in answer {
    i == first or not condition_holds_in(possibility.condition, key, choice)
  } by {
    if i > first {
      prove possibility.condition.misses()[first] == contenders[first]
    }
  }

  prove identical(answer[first].value, ordinary_map(map.history, choice).get(key)) by {
    cases first < contenders.size
  }
}

// Wherever a possibility's condition holds, the key's last write is the one that it was made from.
proof fn condition_picks_its_write<K: Key + Copy + Owned, V: Owned>(
  map: UncertainMap<K, V>,
  key: K,
  answer: [Possibility<K, V>],
  i: Int,
  choice: [K],
) {
  require map.reader().is_answer(key, answer), 0 <= i < answer.size

  claim if map.allows(choice) and condition_holds_in(answer[i].condition, key, choice) {
    last_write_to(key, map.history, choice) == match answer[i].condition.hit() {
      some(hit) => map.writes.time_of(hit.number)
      none => map.writes.certain.time(key)
    }
  }

  if map.allows(choice) and condition_holds_in(answer[i].condition, key, choice) {
    last_write_is_kept(map, key, choice)
    contenders = answer[answer.size - 1].condition.misses()
    prove every j in 0..i { choice.get(contenders[j].number) != key } by {
      prove answer[i].condition.misses()[j] == contenders[j]
    }
  }
}

proof fn earlier_possibility_is_newer<K: Key + Copy + Owned, V: Owned>(
  map: UncertainMap<K, V>,
  key: K,
  answer: [Possibility<K, V>],
  j: Int,
  i: Int,
) {
  require map.reader().is_answer(key, answer), 0 <= j < i < answer.size

  claim map.stands_for_later_write(key, answer[j].condition, answer[i].condition)

  prove every one: List<K> {
    every other: List<K> {
      if map.allows(one)
          and condition_holds_in(answer[j].condition, key, one)
          and map.allows(other)
          and condition_holds_in(answer[i].condition, key, other) {
        last_write_to(key, map.history, one) > last_write_to(key, map.history, other)
      }
    }
  } by {
    condition_picks_its_write(map, key, answer, j, one)
    condition_picks_its_write(map, key, answer, i, other)
  }
}

// One of a set's keys, which isn't `key` unless that's the only one.
spec fn other_than<K: Key + Copy + Owned>(key: K, keys: Set<K>) -> K {
  claim keys.is_empty() or keys.has(result)
  claim keys.size <= 1 or result != key

  if keys.is_empty() { return key }
  if keys.size > 1 and keys.key_at(0) == key { keys.key_at(1) } else { keys.key_at(0) }
}

// A choice under which `hit` is the key, and no other unsettled placeholder is.
spec fn choice_where<K: Key + Copy + Owned, V: Owned>(
  map: UncertainMap<K, V>,
  key: K,
  hit: Number?,
) -> [K] {
  require if hit is some(p) { map.may_be(:through(p), key) }

  claim map.allows(result)
  claim every p: Number {
    if p < result.size {
      (result[p] == key) == (hit == p or map.must_be(:through(p), key))
    }
  }

  claim every p: Number {
    if map.writes.write_at(p, key) is not none { (result[p] == key) == (hit == p) }
  }

  all_miss = map.placeholders.candidates.map(keys => other_than(key, keys))
  if hit is some(p) { all_miss.with_item_at(p, key) } else { all_miss }
}

proof fn possibility_can_happen<K: Key + Copy + Owned, V: Owned>(
  map: UncertainMap<K, V>,
  key: K,
  answer: [Possibility<K, V>],
  possibility: Possibility<K, V>,
) {
  require map.reader().is_answer(key, answer)
  require any each in answer { identical(each, possibility) }

  claim any choice: List<K> {
    map.allows(choice) and condition_holds_in(possibility.condition, key, choice)
  }

  choice = choice_where(map, key, possibility.condition.hit()?.number)
  prove map.allows(choice) and condition_holds_in(possibility.condition, key, choice)
}

proof fn value_needs_a_kept_write<K: Key + Copy + Owned, V: Owned>(
  map: UncertainMap<K, V>,
  key: K,
) {
  claim map.might_hold_a_value(key)
    == (map.writes.certain.values.has(key)
      or any _, write in map.writes.pending.entries { write.reach.has(key) })

  prove every choice: List<K> {
    if map.allows(choice) and ordinary_map(map.history, choice).has(key) {
      map.writes.certain.values.has(key)
        or any _, write in map.writes.pending.entries { write.reach.has(key) }
    }
  } by {
    last_write_is_kept(map, key, choice)
  }

  prove every p, write in map.writes.pending.entries {
    if write.reach.has(key) { map.might_hold_a_value(key) }
  } by {
    last_write_is_kept(map, key, choice_where(map, key, p))
  }

  last_write_is_kept(map, key, choice_where(map, key, none))
}

// A condition names each placeholder once, so it can be met if each of its parts can.
proof fn condition_can_be_met<K: Key + Copy + Owned, V: Owned>(
  map: UncertainMap<K, V>,
  key: K,
  condition: Condition<K>,
) {
  require if condition.hit() is some(hit) { map.owns(hit) }
  require every miss in condition.misses() { map.owns(miss) }

  spec can_hit = if condition.hit() is some(hit) {
    map.may_be(:through(hit.number), key)
  } else {
    true
  }

  spec can_miss = every miss in condition.misses() { not map.must_be(:through(miss.number), key) }

  claim (can_hit and can_miss) == any choice: List<K> {
    map.allows(choice) and condition_holds_in(condition, key, choice)
  }

  if can_hit and can_miss {
    met = choice_where(map, key, condition.hit()?.number)
    prove map.allows(met) and condition_holds_in(condition, key, met)
  }
}

// Wherever the assumed condition holds, the key's last write is the same one. Each possibility
// that's left can happen, and two would stand for different writes.
internal proof fn assumed_write_is_certain<K: Key + Copy + Owned, V: Owned>(
  wider: UncertainMap<K, V>,
  map: UncertainMap<K, V>,
  key: K,
  before: [Possibility<K, V>],
  at: Int,
  after: [Possibility<K, V>],
) {
  require wider.reader().is_answer(key, before), 0 <= at < before.size
  require map.reader().is_answer(key, after), identical(map.history, wider.history)
  require every choice: List<K> {
    if map.allows(choice) {
      wider.allows(choice) and condition_holds_in(before[at].condition, key, choice)
    }
  }

  claim after.size == 1 and identical(after[0].value, before[at].value)

  all_miss = choice_where(map, key, none)
  condition_picks_its_write(wider, key, before, at, all_miss)
  last_write_is_kept(map, key, all_miss)
  if after[0].condition.hit() is some(hit) {
    one_hits = choice_where(map, key, hit.number)
    condition_picks_its_write(wider, key, before, at, one_hits)
    last_write_is_kept(map, key, one_hits)

    // The key's last write would be the same under both choices, though only one has the hit.
    prove last_write_to(key, map.history, one_hits) == last_write_to(key, map.history, all_miss)
    prove last_write_to(key, map.history, all_miss) == map.writes.certain.time(key)
    prove map.writes.write_at(hit.number, key) is not none and one_hits[hit.number] == key
    prove map.writes.time_of(hit.number) > map.writes.certain.time(key)
    prove last_write_to(key, map.history, one_hits) >= map.writes.time_of(hit.number)
  }

  prove after[0].condition.hit() is none
  one_condition_is_true(wider, key, before, all_miss)
  one_condition_is_true(map, key, after, all_miss)
}
