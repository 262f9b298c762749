import ./tests/helpers { Variables, shown }

test "with known keys, it's an ordinary map" {
  var map = Variables.new()
  map.put("x", 1)
  map.put("x", 2)
  expect shown(map, "x") == ["2 always"] and shown(map, "y") == ["nothing always"]
  expect map.write_count() == 1
}

test "a write through a placeholder may be at any of its keys, and no other" {
  var map = Variables.new()
  map.put("x", 1)
  p = map.placeholder(["x", "y"])
  map.write(p, 2)
  expect shown(map, "x") == ["2 if #0 is the key", "1 if #0 isn't the key"]
  expect shown(map, "y") == ["2 if #0 is the key", "nothing if #0 isn't the key"]
  expect shown(map, "z") == ["nothing always"]
}

test "writes count in the order they were made, and not the order of their placeholders" {
  var map = Variables.new()
  p = map.placeholder(["x", "y"])
  q = map.placeholder(["x", "z"])
  map.write(q, 1)
  map.write(p, 2)
  expect shown(map, "x") == [
    "2 if #0 is the key",
    "1 if #1 is the key and #0 isn't",
    "nothing if #0 isn't the key and #1 isn't",
  ]
}

test "a write replaces the last one through the same placeholder" {
  var map = Variables.new()
  p = map.placeholder(["x", "y"])
  map.write(p, 1)
  map.put("x", 2)
  map.write(p, 3)
  expect shown(map, "x") == ["3 if #0 is the key", "2 if #0 isn't the key"]
  expect shown(map, "y") == ["3 if #0 is the key", "nothing if #0 isn't the key"]
  expect map.write_count() == 2
}

test "a write is discarded once all of its keys have been overwritten" {
  var map = Variables.new()
  p = map.placeholder(["x", "y"])
  map.write(p, 1)
  map.put("x", 2)
  expect shown(map, "x") == ["2 always"] and shown(map, "y").size == 2
  map.put("y", 3)
  expect shown(map, "y") == ["3 always"] and map.write_count() == 2
}

test "a placeholder needs a key, and is settled from the start if it has just one" {
  var map = Variables.new()
  expect map.placeholder([]) fails NoKeyLeft {}
  p = map.placeholder(["x", "x"])
  expect map.settled_key(p) == "x" and map.possible_keys(p).size == 1
  map.write(p, 1)
  expect shown(map, "x") == ["1 always"]
}

test "a stored none isn't mistaken for a key that was never written" {
  var map = UncertainMap<Text, Int?>.new()
  p = map.placeholder(["x", "y"])
  map.write(p, none)
  expect map.read("x").map(it => it.value is none) == [false, true]
}

test "narrowing takes a write away from the keys that were dropped" {
  var map = Variables.new()
  p = map.placeholder(["x", "y", "z"])
  map.write(p, 1)
  map.narrow(p, ["z", "y"])
  expect shown(map, "x") == ["nothing always"] and shown(map, "y").size == 2
  expect map.settled_key(p) is none
  map.rule_out(p, "y")
  expect shown(map, "y") == ["nothing always"] and shown(map, "z") == ["1 always"]
  expect map.settled_key(p) == "z"
}

test "narrowing never gives a placeholder a key back" {
  var map = Variables.new()
  p = map.placeholder(["x", "y", "z"])
  map.rule_out(p, "z")
  map.rule_out(p, "z")
  map.narrow(p, ["w", "x", "y", "z"])
  expect map.possible_keys(p) == Set<Text>.of(["x", "y"])
}

test "a settled write hides older writes, but not newer ones" {
  var map = Variables.new()
  map.put("x", 1)
  for value in [2, 3, 4] { map.write(map.placeholder(["x", "y"]), value) }
  middle = map.read("x")[1].condition.hit() else panic("three writes are pending")
  map.settle(middle, "x")
  expect shown(map, "x") == ["4 if #2 is the key", "3 if #2 isn't the key"]
  expect map.read("y").map(it => it.value else 0) == [4, 2, 0]
}

test "settling doesn't bring back a write that was overwritten" {
  var map = Variables.new()
  p = map.placeholder(["x", "y"])
  map.write(p, 1)
  map.put("x", 2)
  map.settle(p, "x")
  expect shown(map, "x") == ["2 always"] and shown(map, "y") == ["nothing always"]
  expect map.write_count() == 1
}

test "a narrowing that would leave no key is refused, and changes nothing" {
  var map = Variables.new()
  p = map.placeholder(["x", "y"])
  map.write(p, 1)
  expect map.narrow(p, []) fails NoKeyLeft {}
  expect map.narrow(p, ["z"]) fails NoKeyLeft {}
  expect map.settle(p, "z") fails NoKeyLeft {}
  expect map.possible_keys(p).size == 2 and shown(map, "x").size == 2
  map.settle(p, "x")
  expect map.rule_out(p, "x") fails NoKeyLeft {}
  expect shown(map, "x") == ["1 always"]
}

test "a copy of a map can be narrowed another way" {
  var map = Variables.new()
  p = map.placeholder(["x", "y"])
  map.write(p, 1)
  var other = copy map
  map.settle(p, "x")
  other.rule_out(p, "x")
  expect shown(map, "x") == ["1 always"] and shown(other, "x") == ["nothing always"]
}

test "an answer stays as it was when the map changes" {
  var map = Variables.new()
  p = map.placeholder(["x", "y"])
  q = map.placeholder(["x", "y"])
  map.write(p, 1)
  map.write(q, 2)
  answer = map.read("x")
  map.settle(q, "y")
  map.put("x", 3)
  expect answer.map(it => it.value else 0) == [2, 1, 0]
  expect answer[1].condition.hit() == p and answer[2].condition.misses() == [q, p]
}

test "the contents are an ordinary map once the placeholders are settled" {
  var map = Variables.new()
  map.put("w", 1)
  p = map.placeholder(["x", "y"])
  map.write(p, 2)
  expect map.to_map() is none and map.keys() == Set<Text>.of(["w", "x", "y"])
  map.settle(p, "y")
  expect map.to_map() == Map<Text, Int>.of_pairs([("w", 1), ("y", 2)])
  expect map.keys() == Set<Text>.of(["w", "y"])
}

test "a placeholder needn't be settled if its write no longer matters" {
  var map = Variables.new()
  map.write(map.placeholder(["x", "y"]), 1)
  map.put("x", 2)
  map.put("y", 3)
  expect map.to_map() == Map<Text, Int>.of_pairs([("x", 2), ("y", 3)])
}

test "a write that replaces an earlier one takes the newest place, and is settled there" {
  var map = Variables.new()
  p = map.placeholder(["x", "y"])
  q = map.placeholder(["x", "y"])
  map.write(p, 1)
  map.write(q, 2)
  map.write(p, 3)
  expect map.write_count() == 2
  expect shown(map, "x") == [
    "3 if #0 is the key",
    "2 if #1 is the key and #0 isn't",
    "nothing if #0 isn't the key and #1 isn't",
  ]

  map.settle(p, "y")
  expect shown(map, "y") == ["3 always"] and map.write_count() == 2
  expect shown(map, "x") == ["2 if #1 is the key", "nothing if #1 isn't the key"]
}

test "a write is discarded once each of its keys is overwritten or ruled out" {
  var map = Variables.new()
  p = map.placeholder(["x", "y", "z"])
  map.write(p, 1)
  map.put("x", 2)
  map.put("y", 3)
  expect map.write_count() == 3 and map.to_map() is none
  map.rule_out(p, "z")
  expect map.write_count() == 2 and map.keys() == Set<Text>.of(["x", "y"])
  expect map.to_map() == Map<Text, Int>.of_pairs([("x", 2), ("y", 3)])
  expect map.possible_keys(p) == Set<Text>.of(["x", "y"])
}

test "a write of an equal value is kept like any other" {
  var map = Variables.new()
  map.put("x", 2)
  map.put("y", 2)
  p = map.placeholder(["x", "y"])
  map.write(p, 2)
  expect shown(map, "x") == ["2 if #0 is the key", "2 if #0 isn't the key"]
  expect map.write_count() == 3 and map.to_map() is none
  map.settle(p, "y")
  expect map.write_count() == 2 and map.to_map() == Map<Text, Int>.of_pairs([("x", 2), ("y", 2)])
}

test "a refusal says why" {
  expect "{NoKeyLeft {}}" == "the placeholder would have no possible key"
}
