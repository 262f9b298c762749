// What the map's answers are judged against: every write that was ever made, given in order to an
// ordinary map. Only proofs use this, so the program keeps none of it.
//
// A "world" is one way that the placeholders could turn out. It lists their keys, by number.

import ./answers { Number }

internal spec type Target<K: Key + Copy + Owned> = known(K) | through(Number)
internal spec data Write<K: Key + Copy + Owned, V: Owned> { target: Target<K>, value: V }

internal spec fn Target.key_in(self, world: [K]) -> K? {
  match self {
    :known(key) => key
    :through(number) => world.get(number)
  }
}

internal spec fn ordinary_map<K: Key + Copy + Owned, V: Owned>(
  history: [Write<K, V>],
  world: [K],
) -> SpecMap<K, V> {
  last = history.last() else return SpecMap<K, V>()
  before = ordinary_map(history[..history.size - 1], world)
  key = last.target.key_in(world) else return before
  before.with_entry(key, last.value)
}

// The position of the last write that went to a key, or -1 if none did.
internal spec fn last_write_to<K: Key + Copy + Owned, V: Owned>(
  key: K,
  history: [Write<K, V>],
  world: [K],
) -> Int {
  claim -1 <= result < history.size
  claim result == -1 or history[result].target.key_in(world) == key
  claim every time in result + 1..history.size { history[time].target.key_in(world) != key }
  claim identical(
    ordinary_map(history, world).get(key),
    if result == -1 { none } else { some(history[result].value) },
  )

  last = history.last() else return -1
  if last.target.key_in(world) == key { return history.size - 1 }
  last_write_to(key, history[..history.size - 1], world)
}
