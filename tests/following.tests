// README.md's advice for following a test into its branch. test/readme.stet checks that it gives
// each `pub` function here word for word, and the last two tests try them on drawn maps.

import uncertain { Placeholder, UncertainMap }

import ./helpers { Variables, keys_left }
import ./model { Model }
import ./trial { Step, Trial, pile }

pub fn where_key_holds(
  map: Variables,
  key: Text,
  value: Int,
  edit last_label: Int,
) -> List<Variables> {
  var branches = List<Variables>()
  for possibility in map.read(key) {
    if possibility.value != value { continue }
    var branch = copy map
    last_label += 1
    branch.set_label(last_label)
    branch.assume(key, possibility.condition)
    branches.push(branch)
  }

  branches
}

pub fn where_pointee_holds(
  map: Variables,
  pointer: Placeholder,
  value: Int,
  edit last_label: Int,
) -> List<Variables> {
  var branches = List<Variables>()
  for outcome in map.read_through(pointer) {
    if outcome.value != value { continue }
    for key in outcome.keys() {
      condition = outcome.condition(key) else panic("each of its keys has a condition")
      var branch = copy map
      last_label += 1
      branch.set_label(last_label)
      branch.settle(pointer, key)
      branch.assume(key, condition)
      branches.push(branch)
    }
  }

  branches
}

fn contents(pairs: List<(Text, Int)>) -> Map<Text, Int>? { Map.of_pairs(pairs) }

test "following `x == 2` gives a copy for each write of a 2" {
  var map = Variables.new(), last_label = 0
  map.put("x", 2)
  map.write(map.placeholder(["x", "y"]), 2)
  branches = where_key_holds(map, "x", 2, edit last_label)
  expect branches.map(it => it.to_map()) == [contents([("x", 2)]), contents([("x", 2), ("y", 2)])]
  expect branches.map(it => it.label) == [1, 2] and last_label == 2
}

test "following `*p == 2` gives a copy for each key that the 2 may be under" {
  var map = Variables.new(), last_label = 0
  map.put("x", 1)
  p = map.placeholder(["x", "y"])
  q = map.placeholder(["y", "z"])
  map.write(p, 2)
  map.write(q, 3)
  var branches = where_pointee_holds(map, p, 2, edit last_label)
  branches.sort_by(it => keys_left(it, [p]))
  expect branches.map(it => keys_left(it, [p, q]).join(", ")) == ["x, y or z", "y, z"]
  expect branches[1].to_map() == contents([("x", 1), ("y", 2), ("z", 3)])
  expect branches.map(it => it.label).sorted() == [1, 2] and last_label == 2

  expect keys_left(map, [p, q]) == ["x or y", "y or z"] and map.label == 0
  expect map.read("y").map(it => it.value else 0) == [3, 2, 0] and map.write_count() == 3
}

// With so few values, several writes often store the one that's tested for.
type Value = Int where 0 <= it < 3

fn trial_to_follow(steps: [Step], values: [Value; 5]) -> Trial<Text, Int> {
  var trial = Trial<Text, Int> { keys: ["w", "x", "y", "z"], values: values.map(it => Int(it)) }
  for step in pile + steps { trial.apply(step) }
  trial
}

fn Trial.holds_value(self, choice: [K], key: K, value: V) -> Bool {
  @value_or_none(@model.last_writes(choice).get(key) else -1) == value
}

// Each choice under which the test is true is allowed by one of the branches, and no other choice
// is.
fn Trial.expect_split(self, branches: [UncertainMap<K, V>], is_true: fn([K]) -> Bool) {
  allowed = branches.flat_map(branch => {
    Model { allowed: @placeholders.map(p => branch.possible_keys(p).keys()) }.choices()
  })

  expect Set.of(allowed) == Set.of(@model.choices().filter(choice => is_true(choice)))
  expect Set.of(allowed).size == allowed.size
}

test "following a test of a key leaves just the choices under which it's true" (
  steps: List<Step>,
  values: [Value; 5],
  value: Value,
) {
  trial = trial_to_follow(steps, values)
  var last_label = 0
  for key in trial.keys {
    branches = where_key_holds(trial.map, key, value, edit last_label)
    trial.expect_split(branches, choice => trial.holds_value(choice, key, value))
  }
}

test "following a test through a placeholder leaves just the choices under which it's true" (
  steps: List<Step>,
  values: [Value; 5],
  value: Value,
) {
  trial = trial_to_follow(steps, values)
  var last_label = 0
  for p in trial.placeholders {
    branches = where_pointee_holds(trial.map, p, value, edit last_label)
    trial.expect_split(branches, choice => trial.holds_value(choice, choice[p.number], value))
  }
}
