// readme.stet checks this as a user's code, and expects no warning, and slow/release.stet releases
// it. The checker knows nothing of these arguments, so it keeps every guard. A call that's added to
// the package belongs here too.

import local/uncertain { Condition, Outcome, Placeholder, UncertainMap }

pub fn call(edit map: UncertainMap<Text, Int>, keys: [Text], key: Text, p: Placeholder) {
  map.set_label(map.label)
  _ = map.placeholder(keys)
  map.put(key, 1)
  map.write(p, 2)
  map.narrow(p, keys)
  map.rule_out(p, key)
  map.settle(p, key)
  _ = (map.read(key), map.read_through(p), map.possible_keys(p).size, map.settled_key(p))
  _ = (map.keys(), map.to_map(), map.write_count(), map.owns(p))
}

pub fn assume(edit map: UncertainMap<Text, Int>, key: Text, condition: Condition<Text>) {
  map.assume(key, condition)
  _ = (condition.key().size, condition.hit(), condition.misses().size, condition.holds(_ => true))
}

pub fn inspect(outcome: Outcome<Text, Int>, key: Text) {
  _ = (outcome.keys(), outcome.condition(key), outcome.holds(_ => key))
}

fn main() {
  var map = UncertainMap<Text, Int>.new()
  p = map.placeholder(["x", "y"])
  call(edit map, ["x", "y"], "y", p)
  for possibility in map.read("x") { assume(edit map, "x", possibility.condition) }
  for outcome in map.read_through(p) { inspect(outcome, "x") }
}
