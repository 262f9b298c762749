// A map that accepts writes through placeholders whose key is only known to be one of several, and
// sharpens its answers as those keys are pinned down.

pub module

must only panic explicitly

part proofs/kept_writes, proofs/lemmas, proofs/outcome_lemmas

import ./answers { Number }
import ./history { Target, Write, last_write_to, ordinary_map }
import ./outcomes
import ./placeholders { Placeholders }
import ./reads { Reader }
import ./times { Time }
import ./writes { Writes }

pub type Placeholder = answers.Placeholder
pub type Possibility<K: Key + Copy + Owned, V: Owned> = answers.Possibility<K, V>
pub type Condition<K: Key + Copy + Owned> = answers.Condition<K>
pub type Outcome<K: Key + Copy + Owned, V: Owned> = outcomes.Outcome<K, V>

pub type UncertainMap<K: Key + Copy + Owned, V: Owned> {
  // The caller's name for this branch. A copy starts with the same one.
  pub readonly label: Int,
  placeholders: Placeholders<K>,
  writes: Writes<K, V>,

  // Every write, by its time. Only proofs see this, so it takes no memory.
  history: ProofOnly<List<Write<K, V>>>,
}
  claim @history.size == @writes.clock
  claim every write in @history {
    if write.target is :through(p) { p < @placeholders.candidates.size }
  }

  // A pending write was really made, through a placeholder that isn't settled and may be any key
  // that the write reaches.
  claim every p: Number {
    every key: K {
      if @writes.write_at(p, key) is some(write) {
        @may_be(:through(p), key)
          and @placeholders.candidates[p].size > 1
          and identical(
            @history.get(write.time),
            some(Write { target: :through(p), value: write.value }),
          )
      }
    }
  }

  // A certain value was really written, and can't have gone to another key.
  claim every key: K {
    if @history.get(@writes.certain.time(key)) is some(write) {
      @must_be(write.target, key) and identical(@writes.certain.values.get(key), some(write.value))
    }
  }

  // No write is lost: if one may have gone to a key since its certain value, then it's pending
  // there, or a later one through the same placeholder is.
  claim every time, write in @history {
    every key: K {
      if time > @writes.certain.time(key) and @may_be(write.target, key) {
        write.target is :through(p) and @writes.write_at(p, key) is some(kept) and kept.time >= time
      }
    }
  }

  // Only making a placeholder changes what a map owns, and only `set_label` changes its label.
  claim every pub method except [placeholder] {
    every p: Placeholder { @owns(p) == (old self).owns(p) }
  }
  claim every pub method except [set_label] { @label == old @label }

// A placeholder has to be some key, so a call that would leave it with none fails with this.
pub data NoKeyLeft {}

NoKeyLeft is Shown {
  fn text(self) -> Text { "the placeholder would have no possible key" }
}

pub fn UncertainMap.new() -> UncertainMap<K, V> {
  claim result.placeholders.candidates.is_empty() and result.history.is_empty()
  claim result.label == 0 and every p: Placeholder { not result.owns(p) }

  UncertainMap {
    label: 0,
    placeholders: Placeholders.new(),
    writes: Writes.new(),
    history: proof_only([]),
  }
}

// Labels the placeholders that the map makes from now on. Give each copy a label that no other map
// has used, since two maps' placeholders are equal if they have the same number and label.
pub fn UncertainMap.set_label(edit self, label: Int) {
  claim identical(self, UncertainMap { ..old self, label })

  @label = label
}

// Whether a placeholder equals one that the map made, or inherited by being copied. Every other
// call that takes a placeholder panics if it doesn't.
pub fn UncertainMap.owns(self, placeholder: Placeholder) -> Bool {
  claim never panics

  @placeholders.has(placeholder)
}

// Makes a placeholder that may be any of these keys, whatever the other placeholders are. A key
// that's repeated counts once. It fails if there are no keys.
pub fn UncertainMap.placeholder(edit self, keys: [K]) -> Placeholder fails NoKeyLeft {
  claim fails == keys.is_empty()
  claim identical(@history, old @history) and identical(@writes, old @writes)
  claim if succeeds {
    result.number == old @placeholders.candidates.size
      and result.label == @label
      and @placeholders.candidates.size == result.number + 1
      and identical(@placeholders.candidates[..result.number], old @placeholders.candidates)
      and every key: K {
        @placeholders.candidates[result.number].has(key) == keys.has(key)
      }
  } else {
    identical(@placeholders.candidates, old @placeholders.candidates)
  }

  // The map gains just this placeholder, which it didn't own before.
  claim if succeeds { not (old self).owns(result) }
  claim every p: Placeholder {
    @owns(p) == ((old self).owns(p) or (succeeds and p == result))
  }

  if keys.is_empty() { fail NoKeyLeft {} }
  @placeholders.add(keys, @label)
}

// The keys that a placeholder may still be.
pub fn UncertainMap.possible_keys(self, placeholder: Placeholder) -> read Set<K> {
  require @owns(placeholder)

  claim every key: K {
    result.has(key) == @may_be(:through(placeholder.number), key)
  }

  @placeholders.candidates[placeholder.number]
}

// Returns a placeholder's key, once it has only one left.
pub fn UncertainMap.settled_key(self, placeholder: Placeholder) -> K? {
  require @owns(placeholder)

  claim (result is not none) == (@placeholders.candidates[placeholder.number].size == 1)
  claim if result is some(key) {
    @may_be(:through(placeholder.number), key) and @must_be(:through(placeholder.number), key)
  }

  keys = @placeholders.candidates[placeholder.number]
  if keys.size == 1 { keys.key_at(0) } else { none }
}

// Writes to a key that's known.
pub fn UncertainMap.put(edit self, key: K, take value: V) {
  claim identical(@history, old @history + [Write { target: :known(key), value: old value }])
  claim identical(@placeholders.candidates, old @placeholders.candidates)

  @history = proof_only(@history + [Write { target: :known(key), value }])
  @writes.add_certain(key, value)
}

// Writes to whichever key the placeholder turns out to be.
pub fn UncertainMap.write(edit self, placeholder: Placeholder, take value: V) {
  require @owns(placeholder)

  claim identical(
    @history,
    old @history + [Write { target: :through(placeholder.number), value: old value }],
  )
  claim identical(@placeholders.candidates, old @placeholders.candidates)

  settled = @settled_key(placeholder)
  @history = proof_only(@history + [Write { target: :through(placeholder.number), value }])
  match settled {
    some(key) => @writes.add_certain(key, value)
    none =>
      @writes.add_pending(placeholder.number, @placeholders.candidates[placeholder.number], value)
  }
}

// Says that a placeholder is one of these keys. Any that it already couldn't be are ignored. If
// that's all of them, it fails and changes nothing.
pub fn UncertainMap.narrow(edit self, placeholder: Placeholder, keys: [K]) fails NoKeyLeft {
  require @owns(placeholder)

  claim fails == not keys.any(key => (old self).may_be(:through(placeholder.number), key))
  claim if succeeds {
    @narrowed(old self, placeholder, key => keys.has(key))
  } else {
    identical(self, old self)
  }

  if not keys.any(key => @placeholders.candidates[placeholder.number].has(key)) {
    fail NoKeyLeft {}
  }

  allowed = Set.of(keys)
  before = @placeholders.candidates[placeholder.number].keys()
  for at, key in before {
    invariant @narrowed(old self, placeholder, k => keys.has(k) or not before[..at].has(k))

    if not allowed.has(key) { @rule_out(placeholder, key) }
  }
}

// Says that a placeholder is this key. If it can't be, it fails and changes nothing.
pub fn UncertainMap.settle(edit self, placeholder: Placeholder, key: K) fails NoKeyLeft {
  require @owns(placeholder)

  claim fails == not (old self).may_be(:through(placeholder.number), key)
  claim if succeeds {
    @narrowed(old self, placeholder, k => k == key)
  } else {
    identical(self, old self)
  }

  @narrow(placeholder, [key])
}

// Says that a placeholder isn't this key. If it's the only one left, it fails and changes nothing.
pub fn UncertainMap.rule_out(edit self, placeholder: Placeholder, key: K) fails NoKeyLeft {
  require @owns(placeholder)

  claim fails == (old self).must_be(:through(placeholder.number), key)
  claim if succeeds {
    @narrowed(old self, placeholder, k => k != key)
  } else {
    identical(self, old self)
  }

  number = placeholder.number
  if not @placeholders.candidates[number].has(key) { return }
  if @placeholders.candidates[number].size == 1 { fail NoKeyLeft {} }
  @placeholders.remove_key(number, key)
  @writes.withdraw(number, key)
  left = @placeholders.candidates[number]
  if left.size == 1 { @writes.confirm(number, left.key_at(0)) }
}

// Says that a condition from a read of this key holds: its hit is the key, and its misses aren't.
// If that would leave one of them with no key, it fails and changes nothing. It panics if the
// condition is about another key, or names a placeholder that the map doesn't own.
//
// A condition stands for one write, and not for its value, which other writes may have stored too.
pub fn UncertainMap.assume(edit self, key: K, condition: Condition<K>) fails NoKeyLeft {
  require condition.key() == key
  require if condition.hit() is some(hit) { @owns(hit) } else { true }

  // It panics at a miss that the map doesn't own, and so neither succeeds nor fails.
  claim every miss in condition.misses() { (old self).owns(miss) }

  claim if succeeds {
    @assumed(old self, key, condition.hit(), condition.misses())
  } else {
    identical(self, old self)
  }

  // The choices that are left are those that meet the condition, and it fails only if none does.
  claim every choice: List<K> {
    if succeeds {
      @allows(choice) == ((old self).allows(choice) and condition_holds_in(condition, key, choice))
    }
  }

  claim fails == not any choice: List<K> {
    (old self).allows(choice) and condition_holds_in(condition, key, choice)
  } by {
    condition_can_be_met(old self, key, condition)
  }

  // As a `require`, this loop would draw a warning at every call in a user's program.
  if not condition.misses().all(miss => @owns(miss)) {
    panic("the condition names a placeholder that the map doesn't own")
  }

  // A step can't be undone, so only the first may be left to fail. No step changes whether another
  // would, since a condition names each placeholder once.
  if condition.misses().any(miss => @settled_key(miss) == key) { fail NoKeyLeft {} }
  if condition.hit() is some(hit) { @settle(hit, key) }
  for at, miss in condition.misses() {
    invariant @assumed(old self, key, condition.hit(), condition.misses()[..at])

    // The miss still has some other key, so this step can't fail.
    spec other = other_than(key, (old @placeholders.candidates)[miss.number])
    prove other != key
    prove condition.hit()?.number != miss.number
    prove @may_be(:through(miss.number), other)
    @rule_out(miss, key)
  }
}

// Returns what a key might hold, newest write first. There's always at least one possibility, each
// can really happen, and whichever keys the placeholders are, exactly one's condition holds.
pub fn UncertainMap.read<K: Key + Copy + Owned, V: Owned + Copy>(
  self,
  key: K,
) -> List<Possibility<K, V>> {
  claim every choice: List<K> {
    if @allows(choice) {
      one_condition_holds_in(result, key, choice, ordinary_map(@history, choice).get(key))
    }
  } by {
    if @allows(choice) { one_condition_is_true(self, key, result, choice) }
  }

  claim every possibility in result {
    any choice: List<K> {
      @allows(choice) and condition_holds_in(possibility.condition, key, choice)
    }
  } by {
    possibility_can_happen(self, key, result, possibility)
  }

  // Newest first, and no write twice: where an earlier possibility's condition holds, the key's
  // last write is a later one.
  claim every i, older in result {
    every j in 0..i {
      @stands_for_later_write(key, result[j].condition, older.condition)
    }
  } by {
    earlier_possibility_is_newer(self, key, result, j, i)
  }

  // Each condition belongs to this key, so `assume` takes it for no other.
  claim every possibility in result { possibility.condition.key() == key }

  // A condition asks only about the map's own placeholders that may be this key, and may be
  // another.
  claim every possibility in result {
    if possibility.condition.hit() is some(hit) {
      @owns(hit) and @may_be(:through(hit.number), key) and @is_unsettled(:through(hit.number))
    }
  }

  // Its misses are the hits of the possibilities before it, in order. Only the last has no hit.
  claim every i, possibility in result {
    (possibility.condition.hit() is none) == (i == result.size - 1)
      and possibility.condition.misses().size == i
      and every j, miss in possibility.condition.misses() { result[j].condition.hit() == miss }
  }

  @reader().read(key)
}

// Returns what a placeholder's key might hold, whichever key it is: an outcome for each write,
// newest first, and then one with no value if the key might hold nothing. Each can really happen
// under each of its keys, and whichever keys the placeholders are, exactly one holds.
pub fn UncertainMap.read_through<K: Key + Copy + Owned, V: Owned + Copy>(
  self,
  placeholder: Placeholder,
) -> List<Outcome<K, V>> {
  require @owns(placeholder)

  claim every choice: List<K> {
    if @allows(choice) {
      one_outcome_holds_in(
        result,
        choice,
        ordinary_map(@history, choice).get(choice[placeholder.number]),
      )
    }
  } by {
    if @allows(choice) { one_outcome_is_true(self, placeholder, result, choice) }
  }

  // Each has a key, and can happen under each of its keys.
  claim every outcome in result {
    outcome.through == placeholder and not outcome.conditions.is_empty()
  }

  claim every outcome in result {
    every key, _ in outcome.conditions { @can_happen(outcome, key) }
  } by {
    outcome_can_happen(self, placeholder, outcome, key)
  }

  // Each stands for one write, or for none: it holds just where that's the last write to the
  // placeholder's key, and has that write's value. The newest comes first, and none comes twice.
  claim every outcome in result { @stands_for_its_write(outcome) } by {
    outcome_stands_for_its_write(self, placeholder, outcome)
  }

  claim every i, outcome in result {
    every j in 0..i { result[j].time > outcome.time }
  }

  // A condition belongs to the key that it's listed under. It asks only about the map's other
  // placeholders that may be that key, and may be another.
  claim every outcome in result {
    every key, condition in outcome.conditions {
      condition.key() == key
        and (if condition.hit() is some(hit) { @is_rival(hit, placeholder, key) })
        and every miss in condition.misses() { @is_rival(miss, placeholder, key) }
    }
  } by {
    condition_names_rivals(self, placeholder, outcome, key)
  }

  @reader().read_through(placeholder)
}

fn UncertainMap.reader(self) -> Reader<K, V> {
  // A read looks up each pending write's placeholder, so those have to exist.
  proof pending_placeholders_are_unsettled(self)
  Reader.new(@writes, @placeholders)
}

// The keys that might hold a value, in no particular order.
pub fn UncertainMap.keys(self) -> Set<K> {
  claim every key: K { result.has(key) == @might_hold_a_value(key) } by {
    value_needs_a_kept_write(self, key)
  }

  @writes.keys()
}

// Returns the contents as an ordinary map, or none while a write to an unknown key is being kept.
// It's never none once every placeholder is settled.
pub fn UncertainMap.to_map<K: Key + Copy + Owned, V: Owned + Copy>(self) -> Map<K, V>? {
  claim if every keys in @placeholders.candidates { keys.size == 1 } { result is not none }
  claim (result is none)
      == any time, write in @history { @is_unsettled(write.target) and @matters(time) } by {
    unsettled_writes_are_pending(self)
  }

  claim every choice: List<K> {
    every key: K {
      if result is some(contents) and @allows(choice) {
        identical(contents.get(key), ordinary_map(@history, choice).get(key))
      }
    }
  } by {
    if @allows(choice) { last_write_is_kept(self, key, choice) }
  }

  // So nothing is pending once every placeholder is settled.
  proof pending_placeholders_are_unsettled(self)
  if @writes.pending.entries.is_empty() { @writes.certain.values } else { none }
}

// The number of writes that are being kept. Some key might hold each of them, which is the rule
// that `kept_writes_matter` states in proofs/kept_writes.stet.
pub fn UncertainMap.write_count(self) -> Int {
  claim result == range_list(0, @history.size).count(time => @matters(time)) by {
    kept_writes_are_counted_once(self)
  }

  @writes.certain.values.size + @writes.pending.entries.size
}

// The claims above are written in these terms.

// Whether a choice gives each placeholder one of its possible keys.
spec fn UncertainMap.allows(self, choice: [K]) -> Bool {
  choice.size == @placeholders.candidates.size
    and every number, keys in @placeholders.candidates { keys.has(choice[number]) }
}

// Whether there's a choice under which the ordinary map has a key.
spec fn UncertainMap.might_hold_a_value(self, key: K) -> Bool {
  any choice: List<K> { @allows(choice) and ordinary_map(@history, choice).has(key) }
}

// Whether there's a choice under which a key ends up holding the write that was made at this time.
spec fn UncertainMap.can_be_seen(self, key: K, time: Int) -> Bool {
  any choice: List<K> {
    @allows(choice) and last_write_to(key, @history, choice) == time
  }
}

// Whether there's a choice under which some key ends up holding the write that was made at this
// time.
spec fn UncertainMap.matters(self, time: Int) -> Bool {
  any key: K { @can_be_seen(key, time) }
}

// Whether a key's last write is later under any choice that meets `newer` than under any that
// meets `older`.
spec fn UncertainMap.stands_for_later_write(
  self,
  key: K,
  newer: Condition<K>,
  older: Condition<K>,
) -> Bool {
  every one: List<K> {
    every other: List<K> {
      if @allows(one)
          and condition_holds_in(newer, key, one)
          and @allows(other)
          and condition_holds_in(older, key, other) {
        last_write_to(key, @history, one) > last_write_to(key, @history, other)
      }
    }
  }
}

spec fn condition_holds_in<K: Key + Copy + Owned>(
  condition: Condition<K>,
  key: K,
  choice: [K],
) -> Bool {
  (if condition.hit() is some(hit) { choice.get(hit.number) == key } else { true })
    and every miss in condition.misses() { choice.get(miss.number) != key }
}

// Whether exactly one condition holds under a choice, and it's the one for the true value.
spec fn one_condition_holds_in<K: Key + Copy + Owned, V: Owned>(
  answer: [Possibility<K, V>],
  key: K,
  choice: [K],
  truth: V?,
) -> Bool {
  any i, possibility in answer {
    identical(possibility.value, truth)
      and every j, other in answer { condition_holds_in(other.condition, key, choice) == (j == i) }
  }
}

spec fn outcome_holds_in<K: Key + Copy + Owned, V: Owned>(
  outcome: Outcome<K, V>,
  choice: [K],
) -> Bool {
  choice.get(outcome.through.number) is some(key)
    and outcome.condition(key) is some(condition)
    and condition_holds_in(condition, key, choice)
}

// Whether exactly one outcome holds under a choice, and it's the one for the true value.
spec fn one_outcome_holds_in<K: Key + Copy + Owned, V: Owned>(
  answer: [Outcome<K, V>],
  choice: [K],
  truth: V?,
) -> Bool {
  any i, outcome in answer {
    identical(outcome.value, truth)
      and every j, other in answer { outcome_holds_in(other, choice) == (j == i) }
  }
}

// Whether there's a choice under which an outcome holds, and its placeholder is this key.
spec fn UncertainMap.can_happen(self, outcome: Outcome<K, V>, key: K) -> Bool {
  any choice: List<K> {
    @allows(choice)
      and choice.get(outcome.through.number) == key
      and outcome_holds_in(outcome, choice)
  }
}

spec fn UncertainMap.stands_for_its_write(self, outcome: Outcome<K, V>) -> Bool {
  identical(outcome.value, @history.get(outcome.time)?.value) and every choice: List<K> {
    if @allows(choice) and choice.get(outcome.through.number) is some(key) {
      outcome_holds_in(outcome, choice) == (last_write_to(key, @history, choice) == outcome.time)
    }
  }
}

// Whether `other` is another of the map's placeholders, which may or may not be this key.
spec fn UncertainMap.is_rival(self, other: Placeholder, placeholder: Placeholder, key: K) -> Bool {
  other.number != placeholder.number
    and @owns(other)
    and @may_be(:through(other.number), key)
    and @is_unsettled(:through(other.number))
}

spec fn UncertainMap.may_be(self, target: Target<K>, key: K) -> Bool {
  match target {
    :known(known) => known == key
    :through(p) => p < @placeholders.candidates.size and @placeholders.candidates[p].has(key)
  }
}

spec fn UncertainMap.must_be(self, target: Target<K>, key: K) -> Bool {
  every other: K { other == key or not @may_be(target, other) }
}

spec fn UncertainMap.is_unsettled(self, target: Target<K>) -> Bool {
  target is :through(p) and @placeholders.candidates.get(p) is some(keys) and keys.size > 1
}

// Whether one placeholder kept just the keys that pass a test, and the others and the history of
// writes are as they were.
spec fn UncertainMap.narrowed(
  self,
  before: UncertainMap<K, V>,
  placeholder: Placeholder,
  is_kept: fn(K) -> Bool,
) -> Bool {
  identical(@history, before.history)
    and @placeholders.candidates.size == before.placeholders.candidates.size
    and every number, keys in @placeholders.candidates {
      every key: K {
        keys.has(key)
          == (before.placeholders.candidates[number].has(key)
            and (number != placeholder.number or is_kept(key)))
      }
    }
}

// Whether the hit kept just this key, the misses lost just this key, and the other placeholders and
// the history of writes are as they were.
spec fn UncertainMap.assumed(
  self,
  before: UncertainMap<K, V>,
  key: K,
  hit: Placeholder?,
  misses: [Placeholder],
) -> Bool {
  identical(@history, before.history)
    and @placeholders.candidates.size == before.placeholders.candidates.size
    and every number, keys in @placeholders.candidates {
      every k: K {
        keys.has(k)
          == (before.placeholders.candidates[number].has(k)
            and if k == key {
              every miss in misses { miss.number != number }
            } else {
              hit?.number != number
            })
      }
    }
}
