// README.md's advice for following a test into its branch. test/readme.stet checks that it gives
// each `pub` function here word for word, and tests/model.tests tries them on drawn maps.

import uncertain { UncertainMap }

type Variables = UncertainMap<Text, Int>

pub fn where_key_holds(
  map: Variables,
  key: Text,
  value: Int,
  edit last_label: Int,
) -> List<Variables> {
  var branches = List<Variables>()
  for possibility in map.read(key) {
    if possibility.value != value { continue }
    var branch = copy map
    last_label += 1
    branch.set_label(last_label)
    branch.assume(key, possibility.condition)
    branches.push(branch)
  }

  branches
}

fn contents(pairs: List<(Text, Int)>) -> Map<Text, Int>? { Map.of_pairs(pairs) }

test "following `x == 2` gives a copy for each write of a 2" {
  var map = Variables.new(), last_label = 0
  map.put("x", 2)
  map.write(map.placeholder(["x", "y"]), 2)
  branches = where_key_holds(map, "x", 2, edit last_label)
  expect branches.map(it => it.to_map()) == [contents([("x", 2)]), contents([("x", 2), ("y", 2)])]
  expect branches.map(it => it.label) == [1, 2] and last_label == 2
}
