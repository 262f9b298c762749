// Builds the answers to both kinds of read, from the writes that a map keeps.

import ./answers { Condition, Contest, Number, Placeholder, Possibility }
import ./index { IndexedWrite }
import ./outcomes { Outcome }
import ./placeholders { Placeholders }
import ./times { Time, no_write }
import ./writes { Writes }

// The parts of a map that a read looks at. It leaves out the map's own label, which is how proofs
// know that setting one changes no answer.
internal type Reader<K: Key + Copy + Owned, V: Owned> {
  writes: read Writes<K, V>,
  placeholders: read Placeholders<K>,
}
  claim every p, _ in @writes.pending.entries { p < @placeholders.candidates.size }

internal fn Reader.new(writes: Writes<K, V>, placeholders: Placeholders<K>) -> Reader<K, V> {
  proved require every p, _ in writes.pending.entries { p < placeholders.candidates.size }

  Reader { writes, placeholders }
}

// What the conditions of a read share, given the pending writes that contend for its key.
fn Reader.contest(self, key: K, later: [IndexedWrite]) -> Frozen<Contest<K>> {
  proved require every write in later { write.placeholder < @placeholders.candidates.size }
  proved require every i, write in later {
    every j in 0..i { later[j].placeholder != write.placeholder }
  }

  claim result.key == key and result.contenders.size == later.size
  claim every i, contender in result.contenders {
    contender.number == later[i].placeholder and @placeholders.has(contender)
  }

  contenders = later.map(write => @placeholders.numbered(write.placeholder))
  Frozen.of(Contest.new(key, contenders))
}

// The key's pending writes, newest first, and then its certain value or none.
internal fn Reader.read<K: Key + Copy + Owned, V: Owned + Copy>(
  self,
  key: K,
) -> List<Possibility<K, V>> {
  claim @is_answer(key, result)
  claim every possibility in result { possibility.condition.key() == key }
  claim every possibility in result {
    if possibility.condition.hit() is some(hit) { @placeholders.has(hit) }
  }

  contest = @contest(key, @writes.index.newest_after(key, no_write))
  List.filled_by(contest.contenders.size + 1, position => {
    condition = Condition.new(contest, position)
    value = match condition.hit() {
      some(hit) => some(@writes.pending.entries[hit.number].value)
      none => @writes.certain.values.get(key)
    }

    Possibility { value, condition }
  })
}

// Reads each of the placeholder's keys, and makes one outcome of all that stand for the same write.
internal fn Reader.read_through<K: Key + Copy + Owned, V: Owned + Copy>(
  self,
  placeholder: Placeholder,
) -> List<Outcome<K, V>> {
  proved require placeholder.number < @placeholders.candidates.size

  claim @is_answer_through(placeholder, result)

  var found = List<Outcome<K, V>>()
  by_time = @conditions_by_time(placeholder.number)
  spec all = by_time
  for at, (time, conditions) in take by_time.into_list() {
    invariant found.size == at
    invariant every i, outcome in found {
      outcome.time == all.key_at(i) and @is_outcome(placeholder, outcome)
    }

    prove identical(all.get(time), some(conditions))
    prove every key: K {
      identical(condition_under(all, time, key), conditions.get(key))
    }

    value = @value_written_at(conditions.key_at(0), time)
    found.push(Outcome.new(value, time, placeholder, conditions))
  }

  prove every time, _ in all {
    any outcome in found { outcome.time == time }
  }

  prove found.all_distinct(outcome => outcome.time)
  found.sort_by_int(outcome => -outcome.time)
  prove every time, _ in all {
    any outcome in found { outcome.time == time }
  }

  prove found.all_distinct(outcome => outcome.time)
  found
}

// For each write that a placeholder's key might hold, the keys that it may be under and the
// condition for each. It has no values, so one that's under many keys isn't copied for each.
type ConditionsByTime<K: Key + Copy + Owned> = Map<Time, Map<K, Condition<K>>>

fn Reader.conditions_by_time(self, placeholder: Number) -> ConditionsByTime<K> {
  proved require placeholder < @placeholders.candidates.size

  claim every _, conditions in result { not conditions.is_empty() }
  claim every key: K {
    @lists_key(placeholder, key, @placeholders.candidates[placeholder].has(key), result)
  }

  keys = @placeholders.candidates[placeholder]
  var by_time = ConditionsByTime<K>()
  for key in keys {
    invariant every _, conditions in by_time { not conditions.is_empty() }
    invariant every k: K {
      @lists_key(placeholder, k, keys.has(k) and not _rest.has(k), by_time)
    }

    @list_key(placeholder, key, edit by_time)
  }

  by_time
}

// Lists a key under each write that it might hold, supposing that a placeholder is that key.
fn Reader.list_key(self, placeholder: Number, key: K, edit by_time: ConditionsByTime<K>) {
  proved require every _, conditions in by_time { not conditions.is_empty() }
  proved require every time: Time { condition_under(by_time, time, key) is none }

  claim every _, conditions in by_time { not conditions.is_empty() }
  claim @lists_key(placeholder, key, true, by_time)
  claim every k: K {
    every t: Time {
      k == key or identical(condition_under(by_time, t, k), condition_under(old by_time, t, k))
    }
  }

  sure = @sure_time(placeholder, key)
  later = @writes.index.newest_after(key, sure)
  contest = @contest(key, later)
  for position in 0..later.size + 1 {
    invariant every _, conditions in by_time { not conditions.is_empty() }
    invariant every k: K {
      every t: Time {
        k == key or identical(condition_under(by_time, t, k), condition_under(old by_time, t, k))
      }
    }

    invariant every t: Time {
      if condition_under(by_time, t, key) is some(condition) {
        @is_condition(placeholder, key, t, condition)
      }
    }

    invariant every j in 0..position {
      condition_under(by_time, later.get(j)?.time else sure, key) is not none
    }

    time = later.get(position)?.time else sure
    condition = Condition.new(contest, position)
    prove every p: Number {
      not @is_after(p, key, time) or any miss in condition.misses() { miss.number == p }
    } by {
      if @is_after(p, key, time) {
        j = later.find_where(write => write.time == @writes.time_of(p)) else -1
        prove 0 <= j < position
        prove condition.misses()[j].number == p
      }
    }

    prove @is_condition(placeholder, key, time, condition)
    by_time.get_or_insert(time, Map())[key] = condition
  }
}

// When a key was last certainly written to, supposing that a placeholder is that key.
fn Reader.sure_time(self, placeholder: Number, key: K) -> Time {
  max(@writes.time_of(placeholder), @writes.certain.time(key))
}

// The value of the key's pending write that was made at this time, or else its certain value.
fn Reader.value_written_at<K: Key + Copy + Owned, V: Owned + Copy>(self, key: K, time: Time) -> V? {
  number = @writes.index.at(key, time) else return @writes.certain.values.get(key)
  some(@writes.pending.entries[number].value)
}

// The claims above are written in these terms.

// Whether these are the pending writes that reach a key, newest first, and then its certain value.
internal spec fn Reader.is_answer(self, key: K, answer: [Possibility<K, V>]) -> Bool {
  last = answer.last() else return false
  contenders = last.condition.misses()
  answer.size == contenders.size + 1
    and identical(last.value, @writes.certain.values.get(key))
    and (every i, possibility in answer {
      possibility.condition.hit() == contenders.get(i)
        and possibility.condition.misses() == contenders[..i]
    })
    and (every i, p in contenders {
      @writes.write_at(p.number, key) is some(write)
        and identical(answer[i].value, some(write.value))
    })
    and (every i, p in contenders {
      every j in 0..i {
        @writes.time_of(contenders[j].number) > @writes.time_of(p.number)
      }
    })
    and every p: Number {
      @writes.write_at(p, key) is none or any contender in contenders { contender.number == p }
    }
}

// Whether a key might hold the write that was made at this time, if a placeholder is that key.
internal spec fn Reader.might_hold(self, placeholder: Number, key: K, time: Time) -> Bool {
  sure = @sure_time(placeholder, key)
  time == sure or (time > sure and @writes.index.at(key, time) is not none)
}

// Whether a condition belongs to the key, and says that the write hit it, unless that's sure, and
// that the later ones missed it.
internal spec fn Reader.is_condition(
  self,
  placeholder: Number,
  key: K,
  time: Time,
  condition: Condition<K>,
) -> Bool {
  opaque
  sure = @sure_time(placeholder, key)
  condition.key() == key
    and (if condition.hit() is some(hit) {
      time > sure and @writes.index.at(key, time) == hit.number and @placeholders.has(hit)
    } else {
      time == sure
    })
    and (every miss in condition.misses() {
      @is_after(miss.number, key, time) and @placeholders.has(miss)
    })
    and every p: Number {
      not @is_after(p, key, time) or any miss in condition.misses() { miss.number == p }
    }
}

spec fn Reader.is_after(self, placeholder: Number, key: K, time: Time) -> Bool {
  @writes.write_at(placeholder, key) is some(write) and write.time > time
}

spec fn condition_under<K: Key + Copy + Owned>(
  by_time: ConditionsByTime<K>,
  time: Time,
  key: K,
) -> Condition<K>? {
  conditions = by_time.get(time) else return none
  conditions.get(key)
}

// Whether a key is listed under each write that it might hold, or else under none.
spec fn Reader.lists_key(
  self,
  placeholder: Number,
  key: K,
  is_listed: Bool,
  by_time: ConditionsByTime<K>,
) -> Bool {
  every time: Time {
    if condition_under(by_time, time, key) is some(condition) {
      is_listed and @is_condition(placeholder, key, time, condition)
    } else {
      not (is_listed and @might_hold(placeholder, key, time))
    }
  }
}

// Whether an outcome has its write's value, and just the keys that might hold that write.
internal spec fn Reader.is_outcome(self, placeholder: Placeholder, outcome: Outcome<K, V>) -> Bool {
  keys = @placeholders.candidates.get(placeholder.number) else return false
  outcome.through == placeholder
    and not outcome.conditions.is_empty()
    and identical(outcome.value, @held_at(outcome.conditions.key_at(0), outcome.time))
    and every key: K {
      if outcome.condition(key) is some(condition) {
        keys.has(key) and @is_condition(placeholder.number, key, outcome.time, condition)
      } else {
        not (keys.has(key) and @might_hold(placeholder.number, key, outcome.time))
      }
    }
}

internal spec fn Reader.held_at(self, key: K, time: Time) -> V? {
  number = @writes.index.at(key, time) else return @writes.certain.values.get(key)
  @writes.write_at(number, key)?.value
}

// Whether there's one outcome for each write that one of the keys might hold, newest first.
internal spec fn Reader.is_answer_through(
  self,
  placeholder: Placeholder,
  answer: [Outcome<K, V>],
) -> Bool {
  keys = @placeholders.candidates.get(placeholder.number) else return false
  (every outcome in answer { @is_outcome(placeholder, outcome) })
    and (every i, outcome in answer {
      every j in 0..i { answer[j].time > outcome.time }
    })
    and every key in keys {
      every time: Time {
        if @might_hold(placeholder.number, key, time) {
          any outcome in answer { outcome.time == time }
        }
      }
    }
}
