// Assuming a read's condition.

import sim
import uncertain { Condition, NoKeyLeft, Placeholder }

import ./helpers { Variables, keys_left, panics, shown }
import ./trial { Pick, Step, Trial, pile }

fn condition_of(map: Variables, key: Str, value: Int) -> Condition<Text> {
  possibilities = map.read(key)
  found = possibilities.first_where(it => it.value == value) else panic("the key might hold it")
  found.condition
}

// x may hold 4, 3, 2 or 1, by way of the third placeholder, the second, the first or none.
fn three_contenders() -> (Variables, List<Placeholder>) {
  var map = Variables.new()
  map.put("x", 1)
  p = map.placeholder(["x", "y"])
  q = map.placeholder(["x", "y", "z"])
  r = map.placeholder(["x", "w"])
  map.write(p, 2)
  map.write(q, 3)
  map.write(r, 4)
  expect map.read("x").map(it => it.value else 0) == [4, 3, 2, 1]
  (map, [p, q, r])
}

test "a map and its copy can each assume one of a read's conditions" {
  var map = Variables.new()
  map.put("x", 1)
  p = map.placeholder(["x", "y"])
  map.write(p, 2)
  answer = map.read("x")
  expect answer.map(it => it.value else 0) == [2, 1]
  var other = copy map

  map.assume("x", answer[0].condition)
  expect map.settled_key(p) == "x" and map.write_count() == 1
  expect map.to_map() == Map<Text, Int>.of_pairs([("x", 2)])

  other.assume("x", answer[1].condition)
  expect other.settled_key(p) == "y"
  expect other.to_map() == Map<Text, Int>.of_pairs([("x", 1), ("y", 2)])
}

test "the hit is settled to the key, and the key is ruled out for each miss" {
  (built, placeholders) = three_contenders()
  var map = built
  map.assume("x", condition_of(map, "x", 2))
  expect keys_left(map, placeholders) == ["x", "y or z", "w"]
  expect shown(map, "x") == ["2 always"] and shown(map, "w") == ["4 always"]
  expect shown(map, "y") == ["3 if #1 is the key", "nothing if #1 isn't the key"]
  expect map.write_count() == 3
}

test "the placeholders of older writes keep their keys" {
  (built, placeholders) = three_contenders()
  var map = built
  map.assume("x", condition_of(map, "x", 4))
  expect keys_left(map, placeholders) == ["x or y", "x or y or z", "x"]
  expect shown(map, "x") == ["4 always"]
  expect shown(map, "y") == [
    "3 if #1 is the key",
    "2 if #0 is the key and #1 isn't",
    "nothing if #1 isn't the key and #0 isn't",
  ]

  expect map.keys() == Set<Text>.of(["x", "y", "z"])
}

test "writes since the read still count, and what's already known does nothing" {
  (built, placeholders) = three_contenders()
  var map = built
  earlier = condition_of(map, "x", 2)
  map.rule_out(placeholders[1], "x")
  map.put("x", 9)
  for condition in [earlier, earlier, condition_of(map, "x", 9)] {
    map.assume("x", condition)
    expect keys_left(map, placeholders) == ["x", "y or z", "w"]
    expect shown(map, "x") == ["9 always"] and map.write_count() == 3
  }
}

test "an old condition settles its hit's latest write, and leaves later placeholders alone" {
  var map = Variables.new()
  p = map.placeholder(["x", "y"])
  map.write(p, 1)
  earlier = condition_of(map, "x", 1)
  map.write(p, 2)
  q = map.placeholder(["x", "z"])
  map.write(q, 3)
  map.assume("x", earlier)
  expect shown(map, "x") == ["3 if #1 is the key", "2 if #1 isn't the key"]
  expect shown(map, "y") == ["nothing always"] and keys_left(map, [q]) == ["x or z"]
}

test "a condition is refused if its hit can no longer be the key" {
  var map = Variables.new()
  map.put("x", 1)
  p = map.placeholder(["x", "y", "z"])
  map.write(p, 2)
  earlier = condition_of(map, "x", 2)
  map.rule_out(p, "x")
  expect map.assume("x", earlier) fails NoKeyLeft {}
  expect keys_left(map, [p]) == ["y or z"] and shown(map, "x") == ["1 always"]
}

test "a refusal changes nothing, whichever step is the one that can't be taken" {
  (built, placeholders) = three_contenders()
  var map = built
  earlier = condition_of(map, "x", 2)
  (at, key) = each((0, "y"), (2, "x"), (1, "x"))
  map.settle(placeholders[at], key)
  before = copy map
  expect map.assume("x", earlier) fails NoKeyLeft {}
  expect keys_left(map, placeholders) == keys_left(before, placeholders)
  expect ["w", "x", "y", "z"].all(name => shown(map, name) == shown(before, name))
  expect map.write_count() == before.write_count()
}

test "an outcome's condition leaves the placeholder that was read through as it is" {
  var map = Variables.new()
  map.put("x", 1)
  p = map.placeholder(["x", "y"])
  q = map.placeholder(["y", "z"])
  map.write(p, 2)
  map.write(q, 3)
  condition = map.read_through(p)[1].condition("y") else panic("the 2 may be under y")
  expect "{condition}" == "if #1 isn't the key"
  map.assume("y", condition)
  expect keys_left(map, [p, q]) == ["x or y", "z"]

  answer = map.read_through(p)
  expect answer.size == 1 and answer[0].value == 2 and answer[0].keys().size == 2
  expect ["x", "y"].all(key => answer[0].condition(key).map(it => "{it}") == "always")
}

test "another branch's hit or miss is a caller's mistake" {
  var map = Variables.new()
  var other = copy map
  other.set_label(1)
  _ = map.placeholder(["x", "y"])
  other.write(other.placeholder(["x", "y"]), 9)
  condition = other.read("x")[each(0, 1)].condition
  sim.allow_panics(1)
  expect panics(map, (edit mine) => mine.assume("x", condition))
}

test "it's a mistake even if one of the map's own placeholders would have the condition refused" {
  var map = Variables.new()
  p = map.placeholder(["x", "y"])
  var other = copy map
  other.set_label(1)
  q = other.placeholder(["x", "y"])
  for through in each([p, q], [q, p]) { other.write(through, 9) }
  map.settle(p, each("x", "y"))
  condition = other.read("x")[each(1, 2)].condition
  sim.allow_panics(1)
  expect panics(map, (edit mine) => mine.assume("x", condition))
}

// x may hold 2 or 1.
fn one_contender() -> Variables {
  var map = Variables.new()
  map.put("x", 1)
  map.write(map.placeholder(["x", "y"]), 2)
  map
}

test "a read's condition can't be assumed for another key, even one where it would be refused" {
  var map = one_contender()
  answer = map.read("x")
  passed: Text = each("y", "w")
  condition = answer[each(0, 1)].condition
  sim.allow_panics(1)
  expect panics(map, (edit mine) => mine.assume(passed, condition))
  map.assume("x", answer[0].condition)
  expect map.to_map() == Map<Text, Int>.of_pairs([("x", 2)])
}

test "an outcome's condition can't be assumed for its other key, even if it's \"always\"" {
  var map = Variables.new()
  map.put("x", 1)
  p = map.placeholder(["x", "y"])
  map.write(p, 2)
  map.write(map.placeholder(["y", "z"]), 3)
  (asked_for, passed, words) = each(("y", "x", "if #1 isn't the key"), ("x", "y", "always"))
  condition = map.read_through(p)[1].condition(asked_for) else panic("the 2 may be under both")
  expect "{condition}" == words
  sim.allow_panics(1)
  expect panics(map, (edit mine) => mine.assume(passed, condition))
}

test "a copy takes the condition with any key that equals the one that was read" {
  map = one_contender()
  condition = condition_of(map, "x", 2)
  var other = copy map
  other.set_label(1)
  other.put("y", 7)
  other.assume("X".lower_ascii(), condition)
  expect other.to_map() == Map<Text, Int>.of_pairs([("x", 2), ("y", 7)])
}

test "a condition is taken for its own key and no other, whatever has happened since" (
  before: List<Step>,
  key: Pick,
  pick: Pick,
  since: List<Step>,
) {
  note: Step = each(:note_read(key, pick), :note_read_through(key, pick))
  var trial = Trial<Text, Int> { keys: ["", "x", "X", "xy"], values: [0] }
  for step in pile + before + [note] { trial.apply(step) }
  (own_key, condition) = copy trial.noted[trial.noted.size - 1]
  for step in since { trial.apply(step) }
  sim.allow_panics(trial.keys.size - 1)
  for passed in trial.keys {
    expect panics(trial.map, (edit mine) => mine.assume(passed, condition)) == (passed != own_key)
  }
}
