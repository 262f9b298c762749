// What the map's answers are judged against: every write that was ever made, given in order to an
// ordinary map. Only proofs use this, so the program keeps none of it.
//
// A "choice" is one way that the placeholders could turn out, as in README.md. It lists their keys,
// by number.

import ./answers { Number }
import ./times { no_write }

internal spec type Target<K: Key + Copy + Owned> = known(K) | through(Number)
internal spec data Write<K: Key + Copy + Owned, V: Owned> { target: Target<K>, value: V }

internal spec fn Target.key_in(self, choice: [K]) -> K? {
  match self {
    :known(key) => key
    :through(number) => choice.get(number)
  }
}

internal spec fn ordinary_map<K: Key + Copy + Owned, V: Owned>(
  history: [Write<K, V>],
  choice: [K],
) -> SpecMap<K, V> {
  last = history.last() else return SpecMap<K, V>()
  before = ordinary_map(history[..history.size - 1], choice)
  key = last.target.key_in(choice) else return before
  before.with_entry(key, last.value)
}

// The time of the last write that went to a key, which is its position, or no_write if none did.
internal spec fn last_write_to<K: Key + Copy + Owned, V: Owned>(
  key: K,
  history: [Write<K, V>],
  choice: [K],
) -> Int {
  claim no_write <= result < history.size
  claim result == no_write or history[result].target.key_in(choice) == key
  claim every time in result + 1..history.size { history[time].target.key_in(choice) != key }
  claim identical(
    ordinary_map(history, choice).get(key),
    if result == no_write { none } else { some(history[result].value) },
  )

  last = history.last() else return no_write
  if last.target.key_in(choice) == key { return history.size - 1 }
  last_write_to(key, history[..history.size - 1], choice)
}
