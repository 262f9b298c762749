// A map that accepts writes through placeholders whose key is only known to be one of several, and
// sharpens its answers as those keys are pinned down.

pub module

import ./answers
import ./writes { Writes }

pub type Placeholder = answers.Placeholder
pub type Possibility<V: Owned> = answers.Possibility<V>
pub type Condition = answers.Condition

pub type UncertainMap<K: Key + Copy + Owned, V: Owned> {
  // The keys that each placeholder may still be, by its number.
  candidates: List<Set<K>>,
  writes: Writes<K, V>,
}
  claim every keys in @candidates { not keys.is_empty() }

  // A pending write's placeholder isn't settled, and may be any key that the write reaches.
  claim every p: Placeholder {
    every key: K {
      if @writes.write_at(p, key) is not none {
        p.number < @candidates.size
          and @candidates[p.number].size > 1
          and @candidates[p.number].has(key)
      }
    }
  }

// A placeholder has to be some key, so a call that would leave it with none fails with this.
pub data NoKeyLeft {}

NoKeyLeft is Shown {
  fn text(self) -> Text { "the placeholder would have no possible key" }
}

pub fn UncertainMap.new() -> UncertainMap<K, V> {
  UncertainMap { candidates: [], writes: Writes.new() }
}

// Makes a placeholder that may be any of these keys, whatever the other placeholders are. A key
// that's repeated counts once. It fails if there are no keys.
pub fn UncertainMap.placeholder(edit self, keys: [K]) -> Placeholder fails NoKeyLeft {
  if keys.is_empty() { fail NoKeyLeft {} }
  @candidates.push(Set.of(keys))
  Placeholder.numbered(@candidates.size - 1)
}

// The keys that a placeholder may still be.
pub fn UncertainMap.possible_keys(self, placeholder: Placeholder) -> read Set<K> {
  require placeholder.number < @candidates.size

  @candidates[placeholder.number]
}

// Returns a placeholder's key, once it has only one left.
pub fn UncertainMap.settled_key(self, placeholder: Placeholder) -> K? {
  require placeholder.number < @candidates.size

  keys = @candidates[placeholder.number]
  if keys.size == 1 { keys.key_at(0) } else { none }
}

// Writes to a key that's known.
pub fn UncertainMap.put(edit self, key: K, take value: V) { @writes.add_certain(key, value) }

// Writes to whichever key the placeholder turns out to be.
pub fn UncertainMap.write(edit self, placeholder: Placeholder, take value: V) {
  require placeholder.number < @candidates.size

  match @settled_key(placeholder) {
    some(key) => @writes.add_certain(key, value)
    none => @writes.add_pending(placeholder, @candidates[placeholder.number], value)
  }
}

// Says that a placeholder is one of these keys. Any that it already couldn't be are ignored. If
// that's all of them, it fails and changes nothing.
pub fn UncertainMap.narrow(edit self, placeholder: Placeholder, keys: [K]) fails NoKeyLeft {
  require placeholder.number < @candidates.size

  if not keys.any(key => @candidates[placeholder.number].has(key)) { fail NoKeyLeft {} }
  allowed = Set.of(keys)
  for key in @candidates[placeholder.number].keys() {
    if not allowed.has(key) { @rule_out(placeholder, key) }
  }
}

// Says that a placeholder is this key. If it can't be, it fails and changes nothing.
pub fn UncertainMap.settle(edit self, placeholder: Placeholder, key: K) fails NoKeyLeft {
  require placeholder.number < @candidates.size

  @narrow(placeholder, [key])
}

// Says that a placeholder isn't this key. If it's the only one left, it fails and changes nothing.
pub fn UncertainMap.rule_out(edit self, placeholder: Placeholder, key: K) fails NoKeyLeft {
  require placeholder.number < @candidates.size

  edit keys = @candidates[placeholder.number]
  if not keys.has(key) { return }
  if keys.size == 1 { fail NoKeyLeft {} }
  keys.swap_remove(key)
  @writes.withdraw(placeholder, key)
  if keys.size == 1 {
    // A placeholder lasts as long as the map, so it gives back the room that its other keys took.
    keys.shrink_to_fit()
    @writes.confirm(placeholder, keys.key_at(0))
  }
}

// Returns what a key might hold, newest write first. There's always at least one possibility, each
// can really happen, and whichever keys the placeholders are, exactly one's condition holds.
pub fn UncertainMap.read<K: Key + Copy + Owned, V: Owned + Copy>(
  self,
  key: K,
) -> List<Possibility<V>> {
  @writes.read(key)
}

// The keys that might hold a value, in no particular order.
pub fn UncertainMap.keys(self) -> Set<K> { @writes.keys() }

// Returns the contents as an ordinary map, or none while a write to an unknown key is being kept.
// It's never none once every placeholder is settled.
pub fn UncertainMap.to_map<K: Key + Copy + Owned, V: Owned + Copy>(self) -> Map<K, V>? {
  if @writes.pending.is_empty() { @writes.certain } else { none }
}

// The number of writes that are being kept, each of which some key might hold.
pub fn UncertainMap.write_count(self) -> Int { @writes.certain.size + @writes.pending.size }
