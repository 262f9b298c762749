// Runs drawn trials, in which the package has to agree with the model.

import random

import ./trial { Pick, Step, Trial, pile }

// With so few keys, random steps often name the same one.
const four_keys: List<Int> = [0, 1, 2, 3]

fn distinct_values(steps: [Step]) -> List<Int> { List.filled_by(pile.size + steps.size, n => n) }

test "it agrees with an ordinary map under every choice" (steps: List<Step>, pick: Pick) {
  Trial { keys: four_keys, values: distinct_values(steps) }.play(steps, pick)
}

test "it agrees when many writes contend for the same keys" (steps: List<Step>, pick: Pick) {
  Trial { keys: four_keys, values: distinct_values(steps) }.play(pile + steps, pick)
}

// Generated steps seldom note a condition, make it stale and then assume it.
test "it agrees when a condition is assumed after the map has changed" (
  key: Pick,
  pick: Pick,
  since: [Step; 4],
) {
  note: Step = each(:note_read(key, pick), :note_read_through(key, pick))
  steps = [note] + since[..] + [:assume_noted(0)]
  Trial { keys: four_keys, values: distinct_values(steps) }.play(pile + steps, pick)
}

test "it agrees when writes store equal values" (steps: List<Step>, pick: Pick, values: [Bool; 5]) {
  Trial { keys: four_keys, values: copy values[..] }.play(pile + steps, pick)
}

test "it agrees with Text keys and values" (steps: List<Step>, pick: Pick, values: [Text; 5]) {
  long = "x".repeat(100)
  keys: List<Text> = ["", "é", "{long}1", "{long}2"]
  Trial { keys, values: copy values[..] }.play(pile + steps, pick)
}

data Field { variable: Text, path: List<Int> }

test "it agrees with record keys, and values that are lists or none" (
  steps: List<Step>,
  pick: Pick,
  values: [List<Text>?; 5],
) {
  // Each key differs from two others in just one field.
  keys: List<Field> = [
    Field { variable: "a", path: [1] },
    Field { variable: "a", path: [1, 2] },
    Field { variable: "b", path: [1] },
    Field { variable: "b", path: [1, 2] },
  ]

  Trial { keys, values: copy values[..] }.play(pile + steps, pick)
}

// An analyzer copies its map at each branch, and then goes on with both.
type Move = fork(Pick) | step(Pick, Step)

const max_branches = 4

test "a map and its copies each go their own way" (moves: List<Move>, pick: Pick) {
  var first = Trial<Text, Text> {
    keys: ["w", "x", "y", "z"],
    values: List.filled_by(pile.size + moves.size, n => "value {n}"),
  }

  for step in pile { first.run(step) }
  var branches: List<Trial<Text, Text>> = [copy first, first]
  for move in moves {
    match move {
      :fork(from) => {
        branches.push(copy branches[Int(from) % branches.size])

        // The others have to outlive the map that they were copied from.
        if branches.size > max_branches { _ = branches.remove(0) }
      }
      :step(on, step) => branches[Int(on) % branches.size].run(step)
    }

    for branch in branches { branch.compare() }
  }

  for at, edit branch in branches { branch.settle_all(pick +% Pick(at)) }
}

// Generated lists of steps are short, so the large trials draw theirs from a seed.

fn any_pick(edit rng: random.Rng) -> Pick { Pick(rng.below(1 << 16)) }

fn any_picks(edit rng: random.Rng, count: Size) -> List<Pick> {
  List.filled_by(count, _ => any_pick(edit rng))
}

// Certain writes are rare, since each empties a key. A narrowing names `width` keys.
fn any_step(edit rng: random.Rng, width: Size) -> Step {
  pick = any_pick(edit rng)
  match rng.below(100) {
    0 => :put(pick)
    1..=2 => :settle(pick, any_pick(edit rng))
    3..=9 => :narrow(pick, any_picks(edit rng, width))
    10..=49 => :rule_out(pick, any_pick(edit rng))
    else => :write(pick)
  }
}

fn large_trial(key_count: Size) -> Trial<Int, Int> {
  Trial {
    keys: List.filled_by(key_count, n => n),
    values: List.filled_by(2000, n => n),
    scale: :large,
  }
}

// The index's SortedMap holds up to 512 writes in a block, so this takes several.
test "it agrees when over a thousand writes contend for one key" (seed: u64) {
  set_time_limit(120s)
  var rng = random.new(seed), trial = large_trial(4)
  var order = List.filled_by(1200, n => Pick(n))
  for _ in order { trial.apply(:make([0, 1] + any_picks(edit rng, 3))) }
  rng.shuffle(edit order)
  for pick in order { trial.apply(:write(pick)) }
  expect trial.map.read(0).size == 1201
  for _ in 0..10 {
    for _ in 0..40 { trial.apply(any_step(edit rng, 4)) }
    trial.compare()
  }

  trial.apply(:assume_now(0, any_pick(edit rng)))
  trial.compare()
}

test "it agrees when placeholders have dozens of keys" (seed: u64) {
  set_time_limit(120s)
  var rng = random.new(seed), trial = large_trial(64)
  for _ in 0..6 { trial.run(:make(any_picks(edit rng, 100))) }
  trial.play(List.filled_by(100, _ => any_step(edit rng, 60)), any_pick(edit rng))
}
