import sim

import ./tests/helpers { Arguments, Call, Variables, panics, shown }

test "with known keys, it's an ordinary map" {
  var map = Variables.new()
  map.put("x", 1)
  map.put("x", 2)
  expect shown(map, "x") == ["2 always"] and shown(map, "y") == ["nothing always"]
  expect map.write_count() == 1
}

test "a write through a placeholder may be at any of its keys, and no other" {
  var map = Variables.new()
  map.put("x", 1)
  p = map.placeholder(["x", "y"])
  map.write(p, 2)
  expect shown(map, "x") == ["2 if #0 is the key", "1 if #0 isn't the key"]
  expect shown(map, "y") == ["2 if #0 is the key", "nothing if #0 isn't the key"]
  expect shown(map, "z") == ["nothing always"]
}

test "writes count in the order they were made, and not the order of their placeholders" {
  var map = Variables.new()
  p = map.placeholder(["x", "y"])
  q = map.placeholder(["x", "z"])
  map.write(q, 1)
  map.write(p, 2)
  expect shown(map, "x") == [
    "2 if #0 is the key",
    "1 if #1 is the key and #0 isn't",
    "nothing if #0 isn't the key and #1 isn't",
  ]
}

test "a write replaces the last one through the same placeholder" {
  var map = Variables.new()
  p = map.placeholder(["x", "y"])
  map.write(p, 1)
  map.put("x", 2)
  map.write(p, 3)
  expect shown(map, "x") == ["3 if #0 is the key", "2 if #0 isn't the key"]
  expect shown(map, "y") == ["3 if #0 is the key", "nothing if #0 isn't the key"]
  expect map.write_count() == 2
}

test "a write is discarded once all of its keys have been overwritten" {
  var map = Variables.new()
  p = map.placeholder(["x", "y"])
  map.write(p, 1)
  map.put("x", 2)
  expect shown(map, "x") == ["2 always"] and shown(map, "y").size == 2
  map.put("y", 3)
  expect shown(map, "y") == ["3 always"] and map.write_count() == 2
}

test "a placeholder needs a key, and is settled from the start if it has just one" {
  var map = Variables.new()
  expect map.placeholder([]) fails NoKeyLeft {}
  p = map.placeholder(["x", "x"])
  expect map.settled_key(p) == "x" and map.possible_keys(p).size == 1
  map.write(p, 1)
  expect shown(map, "x") == ["1 always"]
}

test "a stored none isn't mistaken for a key that was never written" {
  var map = UncertainMap<Text, Int?>.new()
  p = map.placeholder(["x", "y"])
  map.write(p, none)
  expect map.read("x").map(it => it.value is none) == [false, true]
}

test "narrowing takes a write away from the keys that were dropped" {
  var map = Variables.new()
  p = map.placeholder(["x", "y", "z"])
  map.write(p, 1)
  map.narrow(p, ["z", "y"])
  expect shown(map, "x") == ["nothing always"] and shown(map, "y").size == 2
  expect map.settled_key(p) is none
  map.rule_out(p, "y")
  expect shown(map, "y") == ["nothing always"] and shown(map, "z") == ["1 always"]
  expect map.settled_key(p) == "z"
}

test "narrowing never gives a placeholder a key back" {
  var map = Variables.new()
  p = map.placeholder(["x", "y", "z"])
  map.rule_out(p, "z")
  map.rule_out(p, "z")
  map.narrow(p, ["w", "x", "y", "z"])
  expect map.possible_keys(p) == Set<Text>.of(["x", "y"])
}

test "a settled write hides older writes, but not newer ones" {
  var map = Variables.new()
  map.put("x", 1)
  for value in [2, 3, 4] { map.write(map.placeholder(["x", "y"]), value) }
  middle = map.read("x")[1].condition.hit() else panic("three writes are pending")
  map.settle(middle, "x")
  expect shown(map, "x") == ["4 if #2 is the key", "3 if #2 isn't the key"]
  expect map.read("y").map(it => it.value else 0) == [4, 2, 0]
}

test "settling doesn't bring back a write that was overwritten" {
  var map = Variables.new()
  p = map.placeholder(["x", "y"])
  map.write(p, 1)
  map.put("x", 2)
  map.settle(p, "x")
  expect shown(map, "x") == ["2 always"] and shown(map, "y") == ["nothing always"]
  expect map.write_count() == 1
}

test "a narrowing that would leave no key is refused, and changes nothing" {
  var map = Variables.new()
  p = map.placeholder(["x", "y"])
  map.write(p, 1)
  expect map.narrow(p, []) fails NoKeyLeft {}
  expect map.narrow(p, ["z"]) fails NoKeyLeft {}
  expect map.settle(p, "z") fails NoKeyLeft {}
  expect map.possible_keys(p).size == 2 and shown(map, "x").size == 2
  map.settle(p, "x")
  expect map.rule_out(p, "x") fails NoKeyLeft {}
  expect shown(map, "x") == ["1 always"]
}

test "a copy of a map can be narrowed another way" {
  var map = Variables.new()
  p = map.placeholder(["x", "y"])
  map.write(p, 1)
  var other = copy map
  map.settle(p, "x")
  other.rule_out(p, "x")
  expect shown(map, "x") == ["1 always"] and shown(other, "x") == ["nothing always"]
}

test "an answer stays as it was when the map changes" {
  var map = Variables.new()
  p = map.placeholder(["x", "y"])
  q = map.placeholder(["x", "y"])
  map.write(p, 1)
  map.write(q, 2)
  answer = map.read("x")
  map.settle(q, "y")
  map.put("x", 3)
  expect answer.map(it => it.value else 0) == [2, 1, 0]
  expect answer[1].condition.hit() == p and answer[2].condition.misses() == [q, p]
}

test "the contents are an ordinary map once the placeholders are settled" {
  var map = Variables.new()
  map.put("w", 1)
  p = map.placeholder(["x", "y"])
  map.write(p, 2)
  expect map.to_map() is none and map.keys() == Set<Text>.of(["w", "x", "y"])
  map.settle(p, "y")
  expect map.to_map() == Map<Text, Int>.of_pairs([("w", 1), ("y", 2)])
  expect map.keys() == Set<Text>.of(["w", "y"])
}

test "a placeholder needn't be settled if its write no longer matters" {
  var map = Variables.new()
  map.write(map.placeholder(["x", "y"]), 1)
  map.put("x", 2)
  map.put("y", 3)
  expect map.to_map() == Map<Text, Int>.of_pairs([("x", 2), ("y", 3)])
}

test "a write that replaces an earlier one takes the newest place, and is settled there" {
  var map = Variables.new()
  p = map.placeholder(["x", "y"])
  q = map.placeholder(["x", "y"])
  map.write(p, 1)
  map.write(q, 2)
  map.write(p, 3)
  expect map.write_count() == 2
  expect shown(map, "x") == [
    "3 if #0 is the key",
    "2 if #1 is the key and #0 isn't",
    "nothing if #0 isn't the key and #1 isn't",
  ]

  map.settle(p, "y")
  expect shown(map, "y") == ["3 always"] and map.write_count() == 2
  expect shown(map, "x") == ["2 if #1 is the key", "nothing if #1 isn't the key"]
}

test "a write is discarded once each of its keys is overwritten or ruled out" {
  var map = Variables.new()
  p = map.placeholder(["x", "y", "z"])
  map.write(p, 1)
  map.put("x", 2)
  map.put("y", 3)
  expect map.write_count() == 3 and map.to_map() is none
  map.rule_out(p, "z")
  expect map.write_count() == 2 and map.keys() == Set<Text>.of(["x", "y"])
  expect map.to_map() == Map<Text, Int>.of_pairs([("x", 2), ("y", 3)])
  expect map.possible_keys(p) == Set<Text>.of(["x", "y"])
}

test "a write of an equal value is kept like any other" {
  var map = Variables.new()
  map.put("x", 2)
  map.put("y", 2)
  p = map.placeholder(["x", "y"])
  map.write(p, 2)
  expect shown(map, "x") == ["2 if #0 is the key", "2 if #0 isn't the key"]
  expect map.write_count() == 3 and map.to_map() is none
  map.settle(p, "y")
  expect map.write_count() == 2 and map.to_map() == Map<Text, Int>.of_pairs([("x", 2), ("y", 2)])
}

test "a placeholder that the map hasn't made yet is a caller's mistake" {
  var other = Variables.new()
  p = other.placeholder(["x", "y"])
  (call, arguments) = (each(Call.all), Arguments<Text>.new(other, p, ["x"]))
  sim.allow_panics(1)
  expect panics(Variables.new(), (edit mine) => call.run(edit mine, arguments))
}

test "another map takes a placeholder for its own one of that number and label" {
  var map = Variables.new(), other = Variables.new()
  _ = map.placeholder(["x"])
  map.write(other.placeholder(["y", "z"]), 1)
  expect map.to_map() == Map<Text, Int>.of_pairs([("x", 1)])
}

test "a map's label starts at 0, may be any Int, and is passed on to a copy" (label: Int) {
  var map = Variables.new()
  expect map.label == 0
  map.set_label(label)
  other = copy map
  expect map.label == label and other.label == label
}

test "a placeholder that's refused uses up no number" {
  var map = Variables.new()
  map.set_label(5)
  expect map.placeholder([]) fails NoKeyLeft {}
  p = map.placeholder(["x", "y"])
  expect p.number == 0 and p.label == 5
}

test "a placeholder from before a split works on both sides" {
  var map = Variables.new()
  s = map.placeholder(["x", "y"])
  map.write(s, 5)
  var other = copy map
  other.set_label(7)
  expect map.label == 0 and map.owns(s) and other.owns(s)
  map.settle(s, "x")
  other.settle(s, "y")
  expect map.to_map() == Map<Text, Int>.of_pairs([("x", 5)])
  expect other.to_map() == Map<Text, Int>.of_pairs([("y", 5)])
}

test "a branch refuses another branch's placeholder of the same number" {
  var map = Variables.new()
  map.put("x", 1)
  var other = copy map
  p = map.placeholder(["x", "y"])
  other.set_label(1)
  q = other.placeholder(["u", "v"])
  (call, arguments) = (each(Call.all), Arguments<Text>.new(map, p, ["x"]))
  sim.allow_panics(1)
  expect panics(other, (edit mine) => call.run(edit mine, arguments))
  expect p.number == 0 and q.number == 0 and p != q
  expect map.owns(p) and not map.owns(q)
  expect other.owns(q) and not other.owns(p)
}

test "going back to a saved copy leaves the later placeholders behind" {
  var map = Variables.new()
  saved = copy map
  p = map.placeholder(["x", "y"])
  map = saved
  map.set_label(2)
  expect not map.owns(p)
  q = map.placeholder(["x", "y"])
  expect map.owns(q) and not map.owns(p)
}

test "a copy of a copy owns what it inherited, and nothing that was made since" {
  var first = Variables.new()
  s = first.placeholder(["x", "y"])
  var second = copy first
  second.set_label(1)
  p = second.placeholder(["x", "y"])
  var third = copy second
  third.set_label(2)
  r = third.placeholder(["x", "y"])
  t = first.placeholder(["x", "y"])
  all: List<Placeholder> = [s, p, r, t]
  expect all.map(it => it.number) == [0, 1, 2, 1]
  expect all.map(it => first.owns(it)) == [true, false, false, true]
  expect all.map(it => second.owns(it)) == [true, true, false, false]
  expect all.map(it => third.owns(it)) == [true, true, true, false]
}

test "a read's conditions name the placeholders that were handed out, whatever their labels" {
  var map = Variables.new()
  a = map.placeholder(["x", "y"])
  map.set_label(-3)
  b = map.placeholder(["x", "y"])
  map.set_label(0)
  expect map.owns(a) and map.owns(b) and a.label == 0 and b.label == -3
  map.write(a, 1)
  map.write(b, 2)
  expect shown(map, "x") == [
    "2 if #1 is the key",
    "1 if #0 is the key and #1 isn't",
    "nothing if #1 isn't the key and #0 isn't",
  ]

  answer = map.read("x")
  expect answer[0].condition.hit() == b and answer[1].condition.hit() == a
  expect answer[2].condition.misses() == [b, a]
}

test "with no label set, two branches still can't tell their placeholders apart" {
  var map = Variables.new()
  map.put("x", 1)
  var other = copy map
  p = map.placeholder(["x", "y"])
  q = other.placeholder(["u", "v"])
  expect p == q and other.owns(p)
  other.write(p, 2)
  for key in ["u", "v"] {
    expect shown(other, key) == ["2 if #0 is the key", "nothing if #0 isn't the key"]
  }

  expect shown(other, "x") == ["1 always"]
}

test "a refusal says why" {
  expect "{NoKeyLeft {}}" == "the placeholder would have no possible key"
}
