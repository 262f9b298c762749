// What a read through a placeholder returns: the values that its key might hold, whichever key that
// is, and the keys and conditions for each.

import ./answers { Condition, Placeholder }
import ./times { Time }

// One thing that a placeholder's key might hold.
pub type Outcome<K: Key + Copy + Owned, V: Owned> {
  // It's none if nothing would have been written there.
  pub readonly value: V?,

  // When the value was written, or no_write if there's none.
  internal readonly time: Time,

  // The placeholder that was read through.
  internal readonly through: Placeholder,
  internal readonly conditions: Map<K, Condition<K>>,
}

internal fn Outcome.new(
  take value: V?,
  time: Time,
  through: Placeholder,
  take conditions: Map<K, Condition<K>>,
) -> Outcome<K, V> {
  Outcome { value, time, through, conditions }
}

// Those of the placeholder's keys under which this can happen, in no particular order.
pub fn Outcome.keys(self) -> Set<K> {
  claim every key: K { result.has(key) == (@condition(key) is not none) }

  Set.of(@conditions.keys())
}

// What the other placeholders have to be, supposing that the one that was read through is this key.
// So it's only safe to assume in a map where that one is settled to this key. It's none if that
// isn't one of the outcome's keys.
pub fn Outcome.condition(self, key: K) -> Condition<K>? { @conditions.get(key) }

// Whether the outcome holds, given a way to look up each placeholder's key.
pub fn Outcome.holds(self, key_of: fn(Placeholder) -> K) -> Bool {
  spec own_key = key_of(@through)

  claim result
    == (@condition(own_key) is some(needed)
      and (if needed.hit() is some(hit) { key_of(hit) == own_key } else { true })
      and every miss in needed.misses() { key_of(miss) != own_key })

  key = key_of(@through)
  condition = @conditions.get(key) else return false
  condition.holds(other => key_of(other) == key)
}
