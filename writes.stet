// The writes that can still matter. This module doesn't know which keys a placeholder may be, only
// where each write might still be seen.

import ./answers { Placeholder, Possibility }
import ./index { Index }

// A write whose key isn't known yet. Its reach is the keys that might hold its value: those that
// its placeholder may be, less those that have certainly been overwritten since.
internal data Pending<K: Key + Copy + Owned, V: Owned> { time: Int, value: V, reach: Set<K> }

internal type Writes<K: Key + Copy + Owned, V: Owned> {
  // The latest value that was certainly written to each key. It's older than every pending write
  // that reaches the key.
  internal readonly certain: Map<K, V>,

  // Writes through one placeholder all go to the same key, so only its latest can matter.
  internal readonly pending: Map<Placeholder, Pending<K, V>>,
  index: Index<K>,

  // The time of the next write.
  internal readonly clock: Int,
}

internal fn Writes.new() -> Writes<K, V> {
  Writes { certain: Map(), pending: Map(), index: Index.new(), clock: 0 }
}

internal fn Writes.add_certain(edit self, key: K, take value: V) {
  @hide_before(key, @clock)
  @certain[key] = value
  @clock += 1
}

internal fn Writes.add_pending(edit self, placeholder: Placeholder, keys: Set<K>, take value: V) {
  _ = @remove_pending(placeholder)

  // A plain copy of the set would include the room for all the keys that it has ever had.
  var reach = Set<K>()
  for key in keys {
    reach.add(key)
    @index.add(key, @clock, placeholder)
  }

  @pending[placeholder] = Pending { time: @clock, value, reach }
  @clock += 1
}

// Takes a key out of the reach of a placeholder's write, and discards the write if it was the last.
internal fn Writes.withdraw(edit self, placeholder: Placeholder, key: K) {
  edit write = @pending.get(placeholder) else return
  if not write.reach.swap_remove(key) { return }
  @index.remove(key, write.time)
  if write.reach.is_empty() { _ = @pending.swap_remove(placeholder) }
}

// Makes a placeholder's write certain, now that `key` is the only one left in its reach. The write
// keeps its place in the order, so it hides the older writes to that key but not the newer ones.
internal fn Writes.confirm(edit self, placeholder: Placeholder, key: K) {
  write = @remove_pending(placeholder) else return
  @hide_before(key, write.time)
  @certain[key] = write.value
}

// Withdraws from a key all the pending writes that were made before `time`.
fn Writes.hide_before(edit self, key: K, time: Int) {
  while @index.oldest_before(key, time) is some(placeholder) { @withdraw(placeholder, key) }
}

fn Writes.remove_pending(edit self, placeholder: Placeholder) -> Pending<K, V>? {
  write = try @pending.swap_remove(placeholder)
  for key in write.reach { @index.remove(key, write.time) }
  write
}

internal fn Writes.read<K: Key + Copy + Owned, V: Owned + Copy>(
  self,
  key: K,
) -> List<Possibility<V>> {
  contenders = @index.newest_first(key)
  var values: List<V?> = contenders.map(placeholder => some(@pending[placeholder].value))
  values.push(@certain.get(key))
  answers.possibilities(contenders, values)
}

internal fn Writes.keys(self) -> Set<K> {
  var keys = Set.of(@certain.keys())
  for _, write in @pending { keys.add_all(write.reach) }
  keys
}
