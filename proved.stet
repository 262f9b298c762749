// Laws about several calls, and the types that the package's claims are proved for. This file is
// only here for its proofs, and users can't import it.

import ./uncertain { Condition, Placeholder, UncertainMap }

type Narrowing<K: Key + Copy + Owned> =
  | narrow(List<K>)
  | settle(K)
  | rule_out(K)
  | assume(K, Condition<K>)

fn Narrowing.apply<K: Key + Copy + Owned, V: Owned>(
  self,
  edit map: UncertainMap<K, V>,
  placeholder: Placeholder,
) {
  {
    match self {
      :narrow(keys) => map.narrow(placeholder, keys)
      :settle(only) => map.settle(placeholder, only)
      :rule_out(other) => map.rule_out(placeholder, other)
      :assume(key, condition) => map.assume(key, condition)
    }
  } catch _ {}
}

// Narrowing never adds a possibility, at any key, whether or not it's refused.
fn narrowing_adds_nothing<K: Key + Copy + Owned, V: Equal + Copy + Owned>(
  edit map: UncertainMap<K, V>,
  placeholder: Placeholder,
  narrowing: Narrowing<K>,
  key: K,
) -> Bool {
  claim result

  before = map.read(key)
  narrowing.apply(edit map, placeholder)
  after = map.read(key)
  after.all(now => before.any(earlier => earlier.value == now.value))
}

// Nor does it add an outcome, or a key to one, whichever placeholder is read through.
fn narrowing_adds_no_outcome<K: Key + Copy + Owned, V: Equal + Copy + Owned>(
  edit map: UncertainMap<K, V>,
  placeholder: Placeholder,
  narrowing: Narrowing<K>,
  through: Placeholder,
) -> Bool {
  claim result

  spec wider = map
  before = map.read_through(through)
  narrowing.apply(edit map, placeholder)
  after = map.read_through(through)
  prove every now in after {
    any earlier in before { uncertain.is_part_of(now, earlier) }
  } by {
    uncertain.outcome_was_offered_before(wider, map, through, before, now)
  }

  after.all(now => before.any(earlier => {
    earlier.time == now.time and earlier.value == now.value and earlier.keys().has_all(now.keys())
  }))
}

// A possibility that was just read can be assumed, and is then the only one, with no condition.
fn assumed_possibility_is_certain<K: Key + Copy + Owned, V: Equal + Copy + Owned>(
  edit map: UncertainMap<K, V>,
  key: K,
  at: Int,
) -> Bool {
  claim succeeds and result

  spec wider = map
  before = map.read(key)
  assumed = before.get(at) else return true
  map.assume(key, assumed.condition)
  after = map.read(key)
  proof uncertain.assumed_write_is_certain(wider, map, key, before, at, after)
  after.size == 1
    and after[0].value == assumed.value
    and after[0].condition.hit() is none
    and after[0].condition.misses().is_empty()
}

// Any two maps make equal placeholders exactly when the numbers and the labels are the same. A map
// owns just those that equal one it made or inherited, so labels keep branches apart.
fn labels_tell_placeholders_apart<K: Key + Copy + Owned, V: Owned>(
  edit one: UncertainMap<K, V>,
  edit other: UncertainMap<K, V>,
  keys: [K],
  other_keys: [K],
) -> Bool {
  claim if succeeds { result }

  p = one.placeholder(keys)
  q = other.placeholder(other_keys)
  (p == q) == (p.number == q.number and one.label == other.label)
}

// Setting a label changes nothing that a map says about its keys, its writes or its placeholders.
fn label_changes_no_answer<K: Key + Copy + Owned, V: Copy + Owned>(
  edit map: UncertainMap<K, V>,
  label: Int,
  placeholder: Placeholder,
  key: K,
) {
  claim identical(map.read(key), (old map).read(key))
  claim identical(map.keys(), (old map).keys()) and identical(map.to_map(), (old map).to_map())
  claim map.write_count() == (old map).write_count()
  claim map.owns(placeholder) == (old map).owns(placeholder)
  claim if map.owns(placeholder) {
    identical(map.possible_keys(placeholder), (old map).possible_keys(placeholder))
      and map.settled_key(placeholder) == (old map).settled_key(placeholder)
  }

  claim if map.owns(placeholder) {
    identical(map.read_through(placeholder), (old map).read_through(placeholder))
  }

  map.set_label(label)
}

// Generic code is only proved for the types that it's called with, so this makes every call. A call
// that's added to the package belongs here too.
fn make_every_call<K: Key + Copy + Owned, V: Equal + Copy + Owned>(keys: [K], key: K, value: V) {
  var map = UncertainMap<K, V>.new()
  placeholder = map.placeholder(keys)
  label_changes_no_answer(edit map, 1, placeholder, key)
  _ = map.owns(placeholder)
  map.put(key, value)
  map.write(placeholder, value)
  _ = narrowing_adds_nothing(edit map, placeholder, :narrow(keys), key)
  _ = narrowing_adds_no_outcome(edit map, placeholder, :narrow(keys), placeholder)
  _ = assumed_possibility_is_certain(edit map, key, 0)
  for outcome in map.read_through(placeholder) {
    _ = outcome.keys()

    // The list may be anything, so this stands for any lookup by a placeholder's number.
    _ = outcome.holds(p => keys.get(p.number) else key)
  }

  _ = map.possible_keys(placeholder)
  _ = map.settled_key(placeholder)
  _ = map.keys()
  _ = map.to_map()
  _ = map.write_count()
  var other = copy map
  _ = labels_tell_placeholders_apart(edit map, edit other, keys, keys)
}

pub fn with_numbers(keys: [Int], key: Int, value: Int) { make_every_call(keys, key, value) }

pub fn with_text(keys: [Text], key: Text, value: Text) { make_every_call(keys, key, value) }

pub data Field { variable: Text, offset: Int }

pub fn with_records(keys: [Field], key: Field, value: List<Text>) {
  make_every_call(keys, key, value)
}
