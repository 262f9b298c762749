// README.md's advice for following a test into its branch. test/readme.stet checks that it gives
// each `pub` function here word for word, and tests/model.tests tries them on drawn maps.

import uncertain { Placeholder }

import ./helpers { Variables, keys_left }

pub fn where_key_holds(
  map: Variables,
  key: Text,
  value: Int,
  edit last_label: Int,
) -> List<Variables> {
  var branches = List<Variables>()
  for possibility in map.read(key) {
    if possibility.value != value { continue }
    var branch = copy map
    last_label += 1
    branch.set_label(last_label)
    branch.assume(key, possibility.condition)
    branches.push(branch)
  }

  branches
}

pub fn where_pointee_holds(
  map: Variables,
  pointer: Placeholder,
  value: Int,
  edit last_label: Int,
) -> List<Variables> {
  var branches = List<Variables>()
  for outcome in map.read_through(pointer) {
    if outcome.value != value { continue }
    for key in outcome.keys() {
      condition = outcome.condition(key) else panic("each of its keys has a condition")
      var branch = copy map
      last_label += 1
      branch.set_label(last_label)
      branch.settle(pointer, key)
      branch.assume(key, condition)
      branches.push(branch)
    }
  }

  branches
}

fn contents(pairs: List<(Text, Int)>) -> Map<Text, Int>? { Map.of_pairs(pairs) }

test "following `x == 2` gives a copy for each write of a 2" {
  var map = Variables.new(), last_label = 0
  map.put("x", 2)
  map.write(map.placeholder(["x", "y"]), 2)
  branches = where_key_holds(map, "x", 2, edit last_label)
  expect branches.map(it => it.to_map()) == [contents([("x", 2)]), contents([("x", 2), ("y", 2)])]
  expect branches.map(it => it.label) == [1, 2] and last_label == 2
}

test "following `*p == 2` gives a copy for each key that the 2 may be under" {
  var map = Variables.new(), last_label = 0
  map.put("x", 1)
  p = map.placeholder(["x", "y"])
  q = map.placeholder(["y", "z"])
  map.write(p, 2)
  map.write(q, 3)
  var branches = where_pointee_holds(map, p, 2, edit last_label)
  branches.sort_by(it => keys_left(it, [p]))
  expect branches.map(it => keys_left(it, [p, q]).join(", ")) == ["x, y or z", "y, z"]
  expect branches[1].to_map() == contents([("x", 1), ("y", 2), ("z", 3)])
  expect branches.map(it => it.label).sorted() == [1, 2] and last_label == 2

  expect keys_left(map, [p, q]) == ["x or y", "y or z"] and map.label == 0
  expect map.read("y").map(it => it.value else 0) == [3, 2, 0] and map.write_count() == 3
}
