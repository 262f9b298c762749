// What several of the test files need.

import tasks
import uncertain { Condition, NoKeyLeft, Placeholder, UncertainMap }

pub type Variables = UncertainMap<Text, Int>

// Each of a read's values, with its condition in words.
pub fn shown(map: Variables, key: Str) -> List<Text> {
  map.read(key).map(it => "{it.value.map(value => "{value}") else "nothing"} {it.condition}")
}

pub fn keys_left(map: Variables, placeholders: [Placeholder]) -> List<Text> {
  placeholders.map(p => map.possible_keys(p).keys().sorted().join(" or "))
}

// Makes a call on a copy of the map, and says whether it panicked. A refusal isn't a panic. The
// test has to allow for each panic first, with `sim.allow_panics`.
pub fn panics<K: Key + Copy + Owned, V: Copy + Owned>(
  map: UncertainMap<K, V>,
  call: concurrent fn(edit UncertainMap<K, V>) fails NoKeyLeft,
) -> Bool {
  tasks.isolated(() => {
    var mine = copy map
    call(edit mine) catch _ {}
  }) catch tasks.StopReport(report) {
    expect report.reason is :panic
    return true
  }

  false
}

// Each way of giving a map a placeholder, but for `owns`.
pub type Call =
  | write
  | narrow
  | settle
  | rule_out
  | possible_keys
  | settled_key
  | read_through
  | assume_hit
  | assume_miss

// A placeholder, and the other arguments that it takes to make each Call with it.
pub data Arguments<K: Key + Copy + Owned> {
  placeholder: Placeholder,

  // Some of its keys. A call that takes one key is given the first.
  keys: List<K>,

  // Each is from a read of that first key, and names this placeholder alone.
  as_hit: Condition<K>,
  as_miss: Condition<K>,
}

pub fn Arguments.new(
  owner: UncertainMap<K, Int>,
  placeholder: Placeholder,
  take keys: List<K>,
) -> Arguments<K> {
  var scratch = copy owner
  scratch.put(keys[0], 0)
  scratch.write(placeholder, 1)
  [hit, miss] = scratch.read(keys[0]) else panic("only this placeholder contends")
  Arguments { placeholder, keys, as_hit: hit.condition, as_miss: miss.condition }
}

pub fn Call.run<K: Key + Copy + Owned>(
  self,
  edit map: UncertainMap<K, Int>,
  arguments: Arguments<K>,
) fails NoKeyLeft {
  placeholder = arguments.placeholder
  key = arguments.keys[0]
  match self {
    :write => map.write(placeholder, 1)
    :narrow => map.narrow(placeholder, arguments.keys)
    :settle => map.settle(placeholder, key)
    :rule_out => map.rule_out(placeholder, key)
    :possible_keys => _ = map.possible_keys(placeholder)
    :settled_key => _ = map.settled_key(placeholder)
    :read_through => _ = map.read_through(placeholder)
    :assume_hit => map.assume(key, arguments.as_hit)
    :assume_miss => map.assume(key, arguments.as_miss)
  }
}
