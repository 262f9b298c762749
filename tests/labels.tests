// Examples of labels, and of which placeholders a map owns. branches.tests draws whole families of
// maps.

import sim
import uncertain { NoKeyLeft, Placeholder }

import ./helpers { Arguments, Call, Variables, panics, shown }

test "a placeholder that the map hasn't made yet is a caller's mistake" {
  var other = Variables.new()
  p = other.placeholder(["x", "y"])
  (call, arguments) = (each(Call.all), Arguments<Text>.new(other, p, ["x"]))
  sim.allow_panics(1)
  expect panics(Variables.new(), (edit mine) => call.run(edit mine, arguments))
}

test "another map takes a placeholder for its own one of that number and label" {
  var map = Variables.new(), other = Variables.new()
  _ = map.placeholder(["x"])
  map.write(other.placeholder(["y", "z"]), 1)
  expect map.to_map() == Map<Text, Int>.of_pairs([("x", 1)])
}

test "a map's label starts at 0, may be any Int, and is passed on to a copy" (label: Int) {
  var map = Variables.new()
  expect map.label == 0
  map.set_label(label)
  other = copy map
  expect map.label == label and other.label == label
}

test "a placeholder that's refused uses up no number" {
  var map = Variables.new()
  map.set_label(5)
  expect map.placeholder([]) fails NoKeyLeft {}
  p = map.placeholder(["x", "y"])
  expect p.number == 0 and p.label == 5
}

test "a placeholder from before a split works on both sides" {
  var map = Variables.new()
  s = map.placeholder(["x", "y"])
  map.write(s, 5)
  var other = copy map
  other.set_label(7)
  expect map.label == 0 and map.owns(s) and other.owns(s)
  map.settle(s, "x")
  other.settle(s, "y")
  expect map.to_map() == Map<Text, Int>.of_pairs([("x", 5)])
  expect other.to_map() == Map<Text, Int>.of_pairs([("y", 5)])
}

test "a branch refuses another branch's placeholder of the same number" {
  var map = Variables.new()
  map.put("x", 1)
  var other = copy map
  p = map.placeholder(["x", "y"])
  other.set_label(1)
  q = other.placeholder(["u", "v"])
  (call, arguments) = (each(Call.all), Arguments<Text>.new(map, p, ["x"]))
  sim.allow_panics(1)
  expect panics(other, (edit mine) => call.run(edit mine, arguments))
  expect p.number == 0 and q.number == 0 and p != q
  expect map.owns(p) and not map.owns(q)
  expect other.owns(q) and not other.owns(p)
}

test "going back to a saved copy leaves the later placeholders behind" {
  var map = Variables.new()
  saved = copy map
  p = map.placeholder(["x", "y"])
  map = saved
  map.set_label(2)
  expect not map.owns(p)
  q = map.placeholder(["x", "y"])
  expect map.owns(q) and not map.owns(p)
}

test "a copy of a copy owns what it inherited, and nothing that was made since" {
  var first = Variables.new()
  s = first.placeholder(["x", "y"])
  var second = copy first
  second.set_label(1)
  p = second.placeholder(["x", "y"])
  var third = copy second
  third.set_label(2)
  r = third.placeholder(["x", "y"])
  t = first.placeholder(["x", "y"])
  all: List<Placeholder> = [s, p, r, t]
  expect all.map(it => it.number) == [0, 1, 2, 1]
  expect all.map(it => first.owns(it)) == [true, false, false, true]
  expect all.map(it => second.owns(it)) == [true, true, false, false]
  expect all.map(it => third.owns(it)) == [true, true, true, false]
}

test "a read's conditions name the placeholders that were handed out, whatever their labels" {
  var map = Variables.new()
  a = map.placeholder(["x", "y"])
  map.set_label(-3)
  b = map.placeholder(["x", "y"])
  map.set_label(0)
  expect map.owns(a) and map.owns(b) and a.label == 0 and b.label == -3
  map.write(a, 1)
  map.write(b, 2)
  expect shown(map, "x") == [
    "2 if #1 is the key",
    "1 if #0 is the key and #1 isn't",
    "nothing if #1 isn't the key and #0 isn't",
  ]

  answer = map.read("x")
  expect answer[0].condition.hit() == b and answer[1].condition.hit() == a
  expect answer[2].condition.misses() == [b, a]
}

test "with no label set, two branches still can't tell their placeholders apart" {
  var map = Variables.new()
  map.put("x", 1)
  var other = copy map
  p = map.placeholder(["x", "y"])
  q = other.placeholder(["u", "v"])
  expect p == q and other.owns(p)
  other.write(p, 2)
  for key in ["u", "v"] {
    expect shown(other, key) == ["2 if #0 is the key", "nothing if #0 isn't the key"]
  }

  expect shown(other, "x") == ["1 always"]
}
