// README.md's advice for following a test into its branch.

import uncertain { UncertainMap }

type Variables = UncertainMap<Text, Int>

// "Give that possibility's condition back to the map."
pub fn where_key_holds(
  map: Variables,
  key: Text,
  value: Int,
  edit last_label: Int,
) -> List<Variables> {
  possibilities = map.read(key)
  possibility = possibilities.first_where(it => it.value == value) else return []
  var branch = copy map
  last_label += 1
  branch.set_label(last_label)
  branch.assume(key, possibility.condition)
  [branch]
}

fn contents(pairs: List<(Text, Int)>) -> Map<Text, Int>? { Map.of_pairs(pairs) }

test "following `x == 2` gives a copy for each write of a 2" {
  var map = Variables.new(), last_label = 0
  map.put("x", 2)
  map.write(map.placeholder(["x", "y"]), 2)
  branches = where_key_holds(map, "x", 2, edit last_label)
  expect branches.map(it => it.to_map()) == [contents([("x", 2)]), contents([("x", 2), ("y", 2)])]
}
