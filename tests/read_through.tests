// Examples of reading through a placeholder.

import sim
import uncertain { Outcome, UncertainMap }

import ./helpers { Variables, panics }

// Each outcome's value, and then its keys in order, with their conditions.
fn shown(answer: [Outcome<Text, Int>]) -> List<Text> {
  answer.map(outcome => {
    parts = outcome.keys().keys().sorted().map(key => {
      "{key} {outcome.condition(key) else panic("each of its keys has a condition")}"
    })

    "{outcome.value.map(value => "{value}") else "nothing"}: {parts.join(", ")}"
  })
}

test "a placeholder's own write hides everything older, and later writes may hide it" {
  var map = Variables.new()
  map.put("x", 1)
  map.put("y", 5)
  p = map.placeholder(["x", "y"])
  expect shown(map.read_through(p)) == ["5: y always", "1: x always"]
  map.write(p, 2)
  expect shown(map.read_through(p)) == ["2: x always, y always"]
  expect map.read("x").map(it => it.value else 0) == [2, 1]

  map.put("y", 7)
  answer = map.read_through(p)
  expect shown(answer) == ["7: y always", "2: x always"]
  expect answer[1].condition("y") is none and answer[1].condition("z") is none
  map.put("x", 7)
  expect shown(map.read_through(p)) == ["7: x always", "7: y always"]
}

test "a condition says what the other placeholders must be" {
  var map = Variables.new()
  map.put("x", 1)
  p = map.placeholder(["x", "y"])
  q = map.placeholder(["y", "z"])
  map.write(p, 2)
  map.write(q, 3)
  expect shown(map.read_through(q)) == ["3: y always, z always"]
  answer = map.read_through(p)
  expect shown(answer) == ["3: y if #1 is the key", "2: x always, y if #1 isn't the key"]

  choice: List<Text> = [each("x", "y"), each("y", "z")]
  are_both_y = choice == ["y", "y"]
  expect answer.map(it => it.holds(other => choice[other.number])) == [are_both_y, not are_both_y]

  map.write(p, 4)
  expect shown(map.read_through(q))
    == ["4: y if #0 is the key", "3: y if #0 isn't the key, z always"]
}

test "one last outcome covers the keys that might hold nothing, and narrowing prunes them all" {
  var map = Variables.new()
  p = map.placeholder(["x", "y", "z"])
  q = map.placeholder(["x", "y"])
  r = map.placeholder(["x", "w"])
  map.write(q, 4)
  map.write(r, 6)
  expect shown(map.read_through(p)) == [
    "6: x if #2 is the key",
    "4: x if #1 is the key and #2 isn't, y if #1 is the key",
    "nothing: x if #2 isn't the key and #1 isn't, y if #1 isn't the key, z always",
  ]

  var other = copy map
  map.settle(p, "x")
  expect shown(map.read_through(p)) == [
    "6: x if #2 is the key",
    "4: x if #1 is the key and #2 isn't",
    "nothing: x if #2 isn't the key and #1 isn't",
  ]

  expect map.read_through(p).filter_map(it => it.condition("x")).map(it => "{it}")
    == map.read("x").map(it => "{it.condition}")

  other.rule_out(p, "x")
  expect shown(other.read_through(p))
    == ["4: y if #1 is the key", "nothing: y if #1 isn't the key, z always"]
}

test "a write keeps its place when it's settled, and an earlier answer stays as it was" {
  var map = Variables.new()
  p = map.placeholder(["x", "y", "z"])
  q = map.placeholder(["y", "u"])
  map.put("x", 1)
  map.write(q, 2)
  map.put("z", 3)
  kept = map.read_through(p)
  map.settle(q, "y")
  expect shown(map.read_through(p)) == ["3: z always", "2: y always", "1: x always"]
  expect shown(kept)
    == ["3: z always", "2: y if #1 is the key", "1: x always", "nothing: y if #1 isn't the key"]
}

test "a write through a settled placeholder hides the reader's own write at just that key" {
  var map = Variables.new()
  p = map.placeholder(["x", "y"])
  q = map.placeholder(["x", "z"])
  map.write(p, 1)
  map.settle(p, "x")
  map.write(q, 2)
  map.write(p, 3)
  expect map.write_count() == 2
  expect map.read("x").map(it => "{it.value else 0} {it.condition}") == ["3 always"]

  answer = map.read_through(q)
  expect shown(answer) == ["3: x always", "2: z always"]
  expect answer[0].condition("x") is some(first) and first.key() == "x"
  expect answer[1].condition("z") is some(second) and second.key() == "z"
  expect not answer.any(it => it.holds(other => if other == q { "w" } else { "x" }))
}

test "an outcome's conditions name the branch's own placeholders" {
  var map = Variables.new()
  p = map.placeholder(["x", "y"])
  var other = copy map
  other.set_label(1)
  r = map.placeholder(["x", "y"])
  q = other.placeholder(["x", "y"])
  other.write(q, 9)
  answer = other.read_through(p)
  expect shown(answer) == [
    "9: x if #1 is the key, y if #1 is the key",
    "nothing: x if #1 isn't the key, y if #1 isn't the key",
  ]

  for key in ["x", "y"] {
    expect answer[0].condition(key) is some(written) and written.hit() == q and written.hit() != r
    expect answer[1].condition(key) is some(empty) and empty.misses() == [q]
  }

  expect shown(map.read_through(p)) == ["nothing: x always, y always"]
  sim.allow_panics(1)
  expect panics(map, (edit mine) => { _ = mine.read_through(q) })
}

test "a stored none is an outcome of its own" {
  var map = UncertainMap<Text, Int?>.new()
  map.put("x", none)
  p = map.placeholder(["x", "y"])
  expect map.read_through(p).map(it => it.value is none) == [false, true]
}
