type Variables = UncertainMap<Text, Int>

fn shown(map: Variables, key: Str) -> List<Text> {
  map.read(key).map(it => "{it.value.map(value => "{value}") else "nothing"} {it.condition}")
}

test "with known keys, it's an ordinary map" {
  var map = Variables.new()
  map.put("x", 1)
  map.put("x", 2)
  expect shown(map, "x") == ["2 always"] and shown(map, "y") == ["nothing always"]
  expect map.write_count() == 1
}

test "a write through a placeholder may be at any of its keys, and no other" {
  var map = Variables.new()
  map.put("x", 1)
  p = map.placeholder(["x", "y"])
  map.write(p, 2)
  expect shown(map, "x") == ["2 if #0 is the key", "1 if #0 isn't the key"]
  expect shown(map, "y") == ["2 if #0 is the key", "nothing if #0 isn't the key"]
  expect shown(map, "z") == ["nothing always"]
}

test "writes count in the order they were made, and not the order of their placeholders" {
  var map = Variables.new()
  p = map.placeholder(["x", "y"])
  q = map.placeholder(["x", "z"])
  map.write(q, 1)
  map.write(p, 2)
  expect shown(map, "x") == [
    "2 if #0 is the key",
    "1 if #1 is the key and #0 isn't",
    "nothing if #0 isn't the key and #1 isn't",
  ]
}

test "a write replaces the last one through the same placeholder" {
  var map = Variables.new()
  p = map.placeholder(["x", "y"])
  map.write(p, 1)
  map.put("x", 2)
  map.write(p, 3)
  expect shown(map, "x") == ["3 if #0 is the key", "2 if #0 isn't the key"]
  expect shown(map, "y") == ["3 if #0 is the key", "nothing if #0 isn't the key"]
  expect map.write_count() == 2
}

test "a write is discarded once all of its keys have been overwritten" {
  var map = Variables.new()
  p = map.placeholder(["x", "y"])
  map.write(p, 1)
  map.put("x", 2)
  expect shown(map, "x") == ["2 always"] and shown(map, "y").size == 2
  map.put("y", 3)
  expect shown(map, "y") == ["3 always"] and map.write_count() == 2
}

test "a placeholder needs a key, and is settled from the start if it has just one" {
  var map = Variables.new()
  expect map.placeholder([]) fails NoKeyLeft {}
  p = map.placeholder(["x", "x"])
  expect map.settled_key(p) == "x" and map.possible_keys(p).size == 1
  map.write(p, 1)
  expect shown(map, "x") == ["1 always"]
}

test "a stored none isn't mistaken for a key that was never written" {
  var map = UncertainMap<Text, Int?>.new()
  p = map.placeholder(["x", "y"])
  map.write(p, none)
  expect map.read("x").map(it => it.value is none) == [false, true]
}
