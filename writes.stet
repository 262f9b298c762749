// The writes that can still matter. This module doesn't know which keys a placeholder may be, only
// where each write might still be seen.

import ./answers { Condition, Number, Placeholder, Possibility }
import ./certain { Certain }
import ./index { Index }
import ./outcomes { Outcome }
import ./placeholders { Placeholders }
import ./room { ShrinkingMap }

// A write whose key isn't known yet. Its reach is the keys that might hold its value: those that
// its placeholder may be, less those that have certainly been overwritten since.
internal data Pending<K: Key + Copy + Owned, V: Owned> { time: Int, value: V, reach: Set<K> }

internal type Writes<K: Key + Copy + Owned, V: Owned> {
  // A key's certain value is older than every pending write that reaches the key.
  internal readonly certain: Certain<K, V>,

  // Writes through one placeholder all go to the same key, so only its latest can matter.
  internal readonly pending: ShrinkingMap<Number, Pending<K, V>>,
  index: Index<K>,

  // The time of the next write.
  internal readonly clock: Int,
}
  claim @clock >= 0
  claim every key: K {
    @certain.values.has(key) == (@certain.time(key) >= 0) and -1 <= @certain.time(key) < @clock
  }

  // A write is kept only while it reaches some key.
  claim every _, write in @pending.entries { not write.reach.is_empty() and write.time < @clock }

  // The index lists just the pending writes, under the keys that they reach.
  claim every placeholder, write in @pending.entries {
    every key in write.reach {
      @index.at(key, write.time) == placeholder and @certain.time(key) < write.time
    }
  }
  claim every key: K {
    every time: Int {
      if @index.at(key, time) is some(placeholder) {
        @pending.get(placeholder) is some(write) and write.time == time and write.reach.has(key)
      }
    }
  }

internal fn Writes.new() -> Writes<K, V> {
  claim result.clock == 0 and result.certain.values.is_empty() and result.pending.entries.is_empty()

  Writes { certain: Certain.new(), pending: ShrinkingMap.new(), index: Index.new(), clock: 0 }
}

internal fn Writes.add_certain(edit self, key: K, take value: V) {
  claim @clock == old @clock + 1
  claim @certain.has_gained(old @certain, key, old @clock, old value)
  claim every p: Number {
    every k: K {
      identical(@write_at(p, k), if k == key { none } else { (old self).write_at(p, k) })
    }
  }

  @hide_before(key, @clock)
  @certain.put(key, @clock, value)
  @clock += 1
}

internal fn Writes.add_pending(edit self, placeholder: Number, keys: Set<K>, take value: V) {
  require not keys.is_empty()

  claim @clock == old @clock + 1 and identical(@certain, old @certain)
  claim every p: Number {
    every k: K {
      identical(
        @write_at(p, k),
        if p != placeholder {
          (old self).write_at(p, k)
        } else if keys.has(k) {
          some(Stamped { time: old @clock, value: old value })
        } else {
          none
        },
      )
    }
  }

  _ = @remove_pending(placeholder)
  spec before = @index

  // A plain copy of the set would include its spare room.
  var reach = Set<K>()
  for key in keys {
    invariant every k: K { reach.has(k) == (keys.has(k) and not _rest.has(k)) }
    invariant every k: K {
      every t: Int {
        @index.at(k, t)
          == if reach.has(k) and t == @clock { some(placeholder) } else { before.at(k, t) }
      }
    }

    reach.add(key)
    @index.add(key, @clock, placeholder)
  }

  // This names a key that shows the reach isn't empty, which the prover is slow to find.
  prove reach.has(keys.key_at(0))
  @pending.put(placeholder, Pending { time: @clock, value, reach })
  @clock += 1
}

// Takes a key out of the reach of a placeholder's write, and discards the write if it was the last.
internal fn Writes.withdraw(edit self, placeholder: Number, key: K) {
  claim @clock == old @clock and identical(@certain, old @certain)
  claim every p: Number {
    every k: K {
      identical(
        @write_at(p, k),
        if p == placeholder and k == key { none } else { (old self).write_at(p, k) },
      )
    }
  }

  claim (old self).write_at(placeholder, key) is none
    or @index.times(key).size < (old @index).times(key).size

  edit write = @pending.get(placeholder) else return
  if not write.reach.swap_remove(key) { return }
  room.trim(edit write.reach)
  @index.remove(key, write.time)
  if write.reach.is_empty() { _ = @pending.remove(placeholder) }
}

// Makes a placeholder's write certain, now that `key` is the only one left in its reach. The write
// keeps its place in the order, so it hides the older writes to that key but not the newer ones.
internal fn Writes.confirm(edit self, placeholder: Number, key: K) {
  proved require every k: K { k == key or @write_at(placeholder, k) is none }

  claim @clock == old @clock
  claim if (old self).write_at(placeholder, key) is some(confirmed) {
    @certain.has_gained(old @certain, key, confirmed.time, confirmed.value)
  } else {
    identical(@certain, old @certain)
  }

  claim @hid_before(old self, key, (old self).time_of(placeholder) + 1)

  // So a write is only dropped where the certain value is now at least as new.
  claim every k: K { @certain.time(k) >= (old self).certain.time(k) }
  claim every p: Number {
    every k: K {
      if (old self).write_at(p, k) is some(write) and write.time > @certain.time(k) {
        identical(@write_at(p, k), some(write))
      }
    }
  }

  write = @remove_pending(placeholder) else return
  prove write.reach.has(write.reach.key_at(0))
  prove (old self).write_at(placeholder, write.reach.key_at(0)) is not none
  prove write.reach.has(key)
  prove every _, other in @pending.entries { not other.reach.has(key) or other.time != write.time }
  @hide_before(key, write.time)
  prove every p, other in @pending.entries {
    not other.reach.has(key) or (@write_at(p, key) is not none and other.time > write.time)
  }

  @certain.put(key, write.time, write.value)
}

// Withdraws from a key all the pending writes that were made before `time`.
fn Writes.hide_before(edit self, key: K, time: Int) {
  claim @clock == old @clock and identical(@certain, old @certain)
  claim @hid_before(old self, key, time)
  claim terminates

  while @index.oldest_before(key, time) is some(placeholder) {
    decreases @index.times(key).size
    invariant every p: Number {
      every k: K {
        identical(@write_at(p, k), (old self).write_at(p, k))
          or (k == key and (old self).is_before(p, k, time) and @write_at(p, k) is none)
      }
    }

    @withdraw(placeholder, key)
  }
}

fn Writes.remove_pending(edit self, placeholder: Number) -> Pending<K, V>? {
  claim @clock == old @clock and identical(@certain, old @certain)
  claim identical(result, (old @pending).get(placeholder))
  claim every p: Number {
    identical(@pending.get(p), if p == placeholder { none } else { (old @pending).get(p) })
  }

  write = try @pending.remove(placeholder)
  for key in write.reach {
    invariant every k: K {
      every t: Int {
        @index.at(k, t)
          == if t == write.time and write.reach.has(k) and not _rest.has(k) {
            none
          } else {
            (old @index).at(k, t)
          }
      }
    }

    @index.remove(key, write.time)
  }

  write
}

internal fn Writes.read<K: Key + Copy + Owned, V: Owned + Copy>(
  self,
  key: K,
  placeholders: Placeholders<K>,
) -> List<Possibility<K, V>> {
  proved require every p: Number {
    @write_at(p, key) is none or p < placeholders.candidates.size
  }

  claim @is_answer(key, result)
  claim every possibility in result { possibility.condition.key() == key }
  claim every possibility in result {
    if possibility.condition.hit() is some(hit) { placeholders.has(hit) }
  }

  numbers = @index.newest_first(key)
  var values: List<V?> = numbers.map(number => some(@pending.entries[number].value))
  values.push(@certain.values.get(key))
  contenders = numbers.map(number => placeholders.numbered(number))

  // A placeholder has one pending write, and the index lists each time once.
  prove every i, number in numbers { @time_of(number) == @index.times(key)[i] }
  prove answers.has_no_repeats(contenders)
  answers.possibilities(key, contenders, values)
}

// `keys` has the keys that the placeholder may be.
internal fn Writes.read_through<K: Key + Copy + Owned, V: Owned + Copy>(
  self,
  placeholder: Placeholder,
  keys: Set<K>,
  placeholders: Placeholders<K>,
) -> List<Outcome<K, V>> {
  proved require every p, _ in @pending.entries { p < placeholders.candidates.size }

  claim @is_answer_through(placeholder, keys, placeholders, result)

  var found = List<Outcome<K, V>>()
  by_time = @conditions_by_time(placeholder.number, keys, placeholders)
  spec all = by_time
  for at, (time, conditions) in take by_time.into_list() {
    invariant found.size == at
    invariant every i, outcome in found {
      outcome.time == all.key_at(i)
        and outcome.time >= -1
        and @is_outcome(placeholder, keys, placeholders, outcome)
    }

    prove identical(all.get(time), some(conditions))
    prove every key: K {
      identical(condition_under(all, time, key), conditions.get(key))
    }

    value = @value_written_at(conditions.key_at(0), time)
    found.push(Outcome.new(value, time, placeholder, conditions))
  }

  prove every time, _ in all {
    any outcome in found { outcome.time == time }
  }

  prove found.all_distinct(outcome => outcome.time)
  found.sort_by_int(outcome => -outcome.time)
  prove every time, _ in all {
    any outcome in found { outcome.time == time }
  }

  prove found.all_distinct(outcome => outcome.time)
  found
}

// For each write that a placeholder's key might hold, the keys that it may be under and the
// condition for each. A write is known by its time, and -1 stands for none.
fn Writes.conditions_by_time(
  self,
  placeholder: Number,
  keys: Set<K>,
  placeholders: Placeholders<K>,
) -> Map<Int, Map<K, Condition<K>>> {
  proved require every p, _ in @pending.entries { p < placeholders.candidates.size }

  claim every time, conditions in result { time >= -1 and not conditions.is_empty() }
  claim every key: K {
    @lists_key(placeholder, key, placeholders, keys.has(key), result)
  }

  var by_time = Map<Int, Map<K, Condition<K>>>()
  for key in keys {
    invariant every time, conditions in by_time { time >= -1 and not conditions.is_empty() }
    invariant every k: K {
      @lists_key(placeholder, k, placeholders, keys.has(k) and not _rest.has(k), by_time)
    }

    possibilities = @read_times(placeholder, key, placeholders)
    spec before = by_time
    for at, possibility in possibilities {
      invariant every time, conditions in by_time { time >= -1 and not conditions.is_empty() }
      invariant every k: K {
        every t: Int {
          k == key or identical(condition_under(by_time, t, k), condition_under(before, t, k))
        }
      }

      invariant every t: Int {
        if condition_under(by_time, t, key) is some(condition) {
          @is_condition(placeholder, key, t, placeholders, condition)
        }
      }

      invariant every j in 0..at {
        condition_under(by_time, possibilities[j].value else -1, key) is not none
      }

      by_time.get_or_insert(possibility.value else -1, Map())[key] = possibility.condition
    }
  }

  by_time
}

// Reads a key, supposing that a placeholder is that key. It gives each write's time in place of its
// value, so that a value that's under many keys isn't copied for each.
fn Writes.read_times(
  self,
  placeholder: Number,
  key: K,
  placeholders: Placeholders<K>,
) -> List<Possibility<K, Int>> {
  proved require every p, _ in @pending.entries { p < placeholders.candidates.size }

  claim every possibility in result {
    (possibility.value else -1) >= -1
      and @is_condition(
        placeholder,
        key,
        possibility.value else -1,
        placeholders,
        possibility.condition,
      )
  }

  claim every time: Int {
    if @might_hold(placeholder, key, time) {
      any possibility in result { (possibility.value else -1) == time }
    }
  }

  sure = @sure_time(placeholder, key)
  later = @index.newest_after(key, sure)
  contenders = later.map(write => placeholders.numbered(write.placeholder))
  var times: List<Int?> = later.map(write => some(write.time))
  times.push(if sure < 0 { none } else { sure })
  found = answers.possibilities(key, contenders, times)
  prove every i, possibility in found {
    every p: Number {
      not @is_after(p, key, possibility.value else -1)
        or any miss in possibility.condition.misses() { miss.number == p }
    }
  } by {
    if @is_after(p, key, possibility.value else -1) {
      j = later.find_where(write => write.time == @time_of(p)) else -1
      prove 0 <= j < i
      prove possibility.condition.misses()[j].number == p
    }
  }

  found
}

// When a key was last certainly written to, if a placeholder is that key, or -1 if it never was.
internal fn Writes.sure_time(self, placeholder: Number, key: K) -> Int {
  max(@time_of(placeholder), @certain.time(key))
}

// When a placeholder's pending write was made, or -1 if it has none.
internal fn Writes.time_of(self, placeholder: Number) -> Int {
  @pending.get(placeholder)?.time else -1
}

// The value of the key's pending write that was made at this time, or else its certain value.
fn Writes.value_written_at<K: Key + Copy + Owned, V: Owned + Copy>(self, key: K, time: Int) -> V? {
  number = @index.at(key, time) else return @certain.values.get(key)
  some(@pending.entries[number].value)
}

internal fn Writes.keys(self) -> Set<K> {
  claim every key: K {
    result.has(key)
      == (@certain.values.has(key) or any _, write in @pending.entries { write.reach.has(key) })
  }

  var keys = Set.of(@certain.values.keys())
  for _, write in @pending.entries {
    invariant every key: K {
      keys.has(key)
        == (@certain.values.has(key)
          or any p, done in @pending.entries { not _rest.has(p) and done.reach.has(key) })
    }

    keys.add_all(write.reach)
  }

  keys
}

// The claims above are written in these terms.

internal data Stamped<V: Owned> { time: Int, value: V }

// A placeholder's pending write, if the key might hold it.
internal spec fn Writes.write_at(self, placeholder: Number, key: K) -> Stamped<V>? {
  write = @pending.get(placeholder) else return none
  if write.reach.has(key) { Stamped { time: write.time, value: write.value } } else { none }
}

internal spec fn Writes.is_before(self, placeholder: Number, key: K, time: Int) -> Bool {
  @write_at(placeholder, key) is some(write) and write.time < time
}

// Whether `key` lost the pending writes from before `time`, and nothing else changed among them.
internal spec fn Writes.hid_before(self, before: Writes<K, V>, key: K, time: Int) -> Bool {
  every p: Number {
    every k: K {
      if k == key and before.is_before(p, k, time) {
        @write_at(p, k) is none
      } else {
        identical(@write_at(p, k), before.write_at(p, k))
      }
    }
  }
}

// Whether these are the pending writes that reach a key, newest first, and then its certain value.
internal spec fn Writes.is_answer(self, key: K, answer: [Possibility<K, V>]) -> Bool {
  last = answer.last() else return false
  contenders = last.condition.misses()
  answer.size == contenders.size + 1
    and identical(last.value, @certain.values.get(key))
    and (every i, possibility in answer {
      possibility.condition.hit() == contenders.get(i)
        and possibility.condition.misses() == contenders[..i]
    })
    and (every i, p in contenders {
      @write_at(p.number, key) is some(write) and identical(answer[i].value, some(write.value))
    })
    and (every i, p in contenders {
      every j in 0..i { @time_of(contenders[j].number) > @time_of(p.number) }
    })
    and every p: Number {
      @write_at(p, key) is none or any contender in contenders { contender.number == p }
    }
}

// Whether a key might hold the write that was made at this time, if a placeholder is that key.
internal spec fn Writes.might_hold(self, placeholder: Number, key: K, time: Int) -> Bool {
  sure = @sure_time(placeholder, key)
  time == sure or (time > sure and @index.at(key, time) is not none)
}

// Whether a condition belongs to the key, and says that the write hit it, unless that's sure, and
// that the later ones missed it.
internal spec fn Writes.is_condition(
  self,
  placeholder: Number,
  key: K,
  time: Int,
  placeholders: Placeholders<K>,
  condition: Condition<K>,
) -> Bool {
  opaque
  sure = @sure_time(placeholder, key)
  condition.key() == key
    and (if condition.hit() is some(hit) {
      time > sure and @index.at(key, time) == hit.number and placeholders.has(hit)
    } else {
      time == sure
    })
    and (every miss in condition.misses() {
      @is_after(miss.number, key, time) and placeholders.has(miss)
    })
    and every p: Number {
      not @is_after(p, key, time) or any miss in condition.misses() { miss.number == p }
    }
}

internal spec fn Writes.is_after(self, placeholder: Number, key: K, time: Int) -> Bool {
  @write_at(placeholder, key) is some(write) and write.time > time
}

spec fn condition_under<K: Key + Copy + Owned>(
  by_time: Map<Int, Map<K, Condition<K>>>,
  time: Int,
  key: K,
) -> Condition<K>? {
  conditions = by_time.get(time) else return none
  conditions.get(key)
}

// Whether a key is listed under each write that it might hold, or else under none.
spec fn Writes.lists_key(
  self,
  placeholder: Number,
  key: K,
  placeholders: Placeholders<K>,
  is_listed: Bool,
  by_time: Map<Int, Map<K, Condition<K>>>,
) -> Bool {
  every time: Int {
    if condition_under(by_time, time, key) is some(condition) {
      is_listed and @is_condition(placeholder, key, time, placeholders, condition)
    } else {
      not (is_listed and @might_hold(placeholder, key, time))
    }
  }
}

// Whether an outcome has its write's value, and just the keys that might hold that write.
internal spec fn Writes.is_outcome(
  self,
  placeholder: Placeholder,
  keys: Set<K>,
  placeholders: Placeholders<K>,
  outcome: Outcome<K, V>,
) -> Bool {
  outcome.through == placeholder
    and not outcome.conditions.is_empty()
    and identical(outcome.value, @held_at(outcome.conditions.key_at(0), outcome.time))
    and every key: K {
      if outcome.condition(key) is some(condition) {
        keys.has(key)
          and @is_condition(placeholder.number, key, outcome.time, placeholders, condition)
      } else {
        not (keys.has(key) and @might_hold(placeholder.number, key, outcome.time))
      }
    }
}

internal spec fn Writes.held_at(self, key: K, time: Int) -> V? {
  number = @index.at(key, time) else return @certain.values.get(key)
  @write_at(number, key)?.value
}

// Whether there's one outcome for each write that one of the keys might hold, newest first.
internal spec fn Writes.is_answer_through(
  self,
  placeholder: Placeholder,
  keys: Set<K>,
  placeholders: Placeholders<K>,
  answer: [Outcome<K, V>],
) -> Bool {
  (every outcome in answer { @is_outcome(placeholder, keys, placeholders, outcome) })
    and (every i, outcome in answer {
      every j in 0..i { answer[j].time > outcome.time }
    })
    and every key in keys {
      every time: Int {
        if @might_hold(placeholder.number, key, time) {
          any outcome in answer { outcome.time == time }
        }
      }
    }
}
