// Why the claims of `read_through` about choices follow from what it finds among the kept writes.

part of uncertain

// Under any choice, the last write to a placeholder's key is one that the read looks at.
proof fn last_write_is_offered<K: Key + Copy + Owned, V: Owned>(
  map: UncertainMap<K, V>,
  p: Number,
  key: K,
  choice: [K],
) {
  require map.allows(choice), choice.get(p) == key

  claim map.reader().might_hold(p, key, last_write_to(key, map.history, choice))

  last_write_is_kept(map, key, choice)
  if map.writes.pending.entries.get(p) is some(own) {
    prove map.writes.write_at(p, own.reach.key_at(0)) is not none
    prove map.history[own.time].target.key_in(choice) == key
  }
}

// Where the placeholder is the key, a condition holds just if its write is the key's last.
proof fn condition_means_last_write<K: Key + Copy + Owned, V: Owned>(
  map: UncertainMap<K, V>,
  p: Number,
  key: K,
  time: Time,
  condition: Condition<K>,
  choice: [K],
) {
  require map.allows(choice), choice.get(p) == key
  require map.reader().is_condition(p, key, time, condition)

  claim condition_holds_in(condition, key, choice)
    == (last_write_to(key, map.history, choice) == time)

  last_write_is_kept(map, key, choice)
  last_write_is_offered(map, p, key, choice)
}

proof fn outcome_means_last_write<K: Key + Copy + Owned, V: Owned>(
  map: UncertainMap<K, V>,
  placeholder: Placeholder,
  outcome: Outcome<K, V>,
  choice: [K],
) {
  require map.owns(placeholder), map.allows(choice)
  require map.reader().is_outcome(placeholder, outcome)

  spec key = choice[placeholder.number]

  claim outcome_holds_in(outcome, choice)
    == (last_write_to(key, map.history, choice) == outcome.time)

  last_write_is_offered(map, placeholder.number, key, choice)
  if outcome.condition(key) is some(condition) {
    condition_means_last_write(map, placeholder.number, key, outcome.time, condition, choice)
  }
}

proof fn held_value_was_written<K: Key + Copy + Owned, V: Owned>(
  map: UncertainMap<K, V>,
  p: Number,
  key: K,
  time: Time,
) {
  require map.may_be(:through(p), key), map.reader().might_hold(p, key, time)

  claim identical(map.reader().held_at(key, time), map.history.get(time)?.value)

  own_write_reaches(map, p, key)
}

// A placeholder's pending write reaches each of its keys that hasn't been overwritten since.
proof fn own_write_reaches<K: Key + Copy + Owned, V: Owned>(
  map: UncertainMap<K, V>,
  p: Number,
  key: K,
) {
  require map.may_be(:through(p), key)

  claim if map.writes.time_of(p) > map.writes.certain.time(key) {
    map.writes.write_at(p, key) is not none
  }
}

proof fn outcome_stands_for_its_write<K: Key + Copy + Owned, V: Owned>(
  map: UncertainMap<K, V>,
  placeholder: Placeholder,
  outcome: Outcome<K, V>,
) {
  require map.owns(placeholder)
  require map.reader().is_outcome(placeholder, outcome)

  claim map.stands_for_its_write(outcome)

  first = outcome.conditions.key_at(0)
  held_value_was_written(map, placeholder.number, first, outcome.time)
  prove every choice: List<K> {
    if map.allows(choice) and choice.get(outcome.through.number) is some(key) {
      outcome_holds_in(outcome, choice) == (last_write_to(key, map.history, choice) == outcome.time)
    }
  } by {
    outcome_means_last_write(map, placeholder, outcome, choice)
  }
}

proof fn one_outcome_is_true<K: Key + Copy + Owned, V: Owned>(
  map: UncertainMap<K, V>,
  placeholder: Placeholder,
  answer: [Outcome<K, V>],
  choice: [K],
) {
  require map.owns(placeholder), map.allows(choice)
  require map.reader().is_answer_through(placeholder, answer)

  spec key = choice[placeholder.number]

  claim one_outcome_holds_in(answer, choice, ordinary_map(map.history, choice).get(key))

  last = last_write_to(key, map.history, choice)
  last_write_is_offered(map, placeholder.number, key, choice)
  i = answer.find_where(outcome => outcome.time == last) else -1
  prove every j, outcome in answer { outcome_holds_in(outcome, choice) == (j == i) } by {
    outcome_means_last_write(map, placeholder, outcome, choice)
  }

  outcome_stands_for_its_write(map, placeholder, answer[i])
}

proof fn condition_names_rivals<K: Key + Copy + Owned, V: Owned>(
  map: UncertainMap<K, V>,
  placeholder: Placeholder,
  outcome: Outcome<K, V>,
  key: K,
) {
  require map.owns(placeholder), outcome.conditions.has(key)
  require map.reader().is_outcome(placeholder, outcome)

  spec condition = outcome.conditions[key]

  claim condition.key() == key
  claim if condition.hit() is some(hit) { map.is_rival(hit, placeholder, key) }
  claim every miss in condition.misses() { map.is_rival(miss, placeholder, key) }

  prove map.reader().is_condition(placeholder.number, key, outcome.time, condition)
}

// It happens where the placeholder and the condition's hit are the key, and no others are.
proof fn outcome_can_happen<K: Key + Copy + Owned, V: Owned>(
  map: UncertainMap<K, V>,
  placeholder: Placeholder,
  outcome: Outcome<K, V>,
  key: K,
) {
  require map.owns(placeholder), outcome.conditions.has(key)
  require map.reader().is_outcome(placeholder, outcome)

  claim map.can_happen(outcome, key)

  condition = outcome.conditions[key]
  prove map.reader().is_condition(placeholder.number, key, outcome.time, condition)
  choice = choice_where(map, key, condition.hit()?.number).with_item_at(placeholder.number, key)
  prove condition_holds_in(condition, key, choice)
}

// Whether two outcomes are for the same write, and the earlier has all of the other's keys.
internal spec fn is_part_of<K: Key + Copy + Owned, V: Owned>(
  now: Outcome<K, V>,
  earlier: Outcome<K, V>,
) -> Bool {
  earlier.time == now.time
    and identical(earlier.value, now.value)
    and every key, _ in now.conditions { earlier.conditions.has(key) }
}

// A narrowed map's outcome can happen under some choice. The wider map allowed that choice too, so
// one of its outcomes held under it, and stood for the same write.
internal proof fn outcome_was_offered_before<K: Key + Copy + Owned, V: Owned>(
  wider: UncertainMap<K, V>,
  map: UncertainMap<K, V>,
  placeholder: Placeholder,
  before: [Outcome<K, V>],
  now: Outcome<K, V>,
) {
  require identical(map.history, wider.history),
    map.placeholders.candidates.size == wider.placeholders.candidates.size
  require every number, keys in map.placeholders.candidates {
    every key in keys { wider.placeholders.candidates[number].has(key) }
  }

  require wider.owns(placeholder)
  require every choice: List<K> {
    if wider.allows(choice) {
      one_outcome_holds_in(
        before,
        choice,
        ordinary_map(wider.history, choice).get(choice[placeholder.number]),
      )
    }
  }

  require every earlier in before {
    earlier.through == placeholder and wider.stands_for_its_write(earlier)
  }

  require every i, earlier in before {
    every j in 0..i { before[j].time > earlier.time }
  }

  require now.through == placeholder, not now.conditions.is_empty(), map.stands_for_its_write(now)
  require every key, _ in now.conditions { map.can_happen(now, key) }

  claim any earlier in before { is_part_of(now, earlier) }

  prove every key, _ in now.conditions {
    any earlier in before { earlier.time == now.time and earlier.conditions.has(key) }
  } by {
    prove every choice: List<K> {
      if map.allows(choice)
          and choice.get(now.through.number) == key
          and outcome_holds_in(now, choice) {
        any earlier in before { earlier.time == now.time and earlier.conditions.has(key) }
      }
    }
  }
}
