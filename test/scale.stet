// Runs the shapes of input that would be quadratic in a simpler design, at the size that README.md
// gives, and checks their answers and their times. An argument replaces the default size.

import cores
import tasks
import uncertain { Outcome, UncertainMap }

type Numbers = UncertainMap<Int, Int>

data WrongAnswer { check: Text }
data Stopped { shape: Text, reason: tasks.StopReason }

fn check(is_right: Bool, what: Str) {
  if not is_right { fail WrongAnswer { check: what } }
}

// Each placeholder may be key 0 or a key of its own. They're settled oldest first.
fn one_crowded_key(size: Size) {
  var map = Numbers.new()
  placeholders = List.filled_by(size, n => map.placeholder([0, n + 1]))
  for n, placeholder in placeholders { map.write(placeholder, n) }
  possibilities = map.read(0)
  check(possibilities.size == size + 1, "every write contends")
  check(possibilities[size].condition.misses().size == size, "the last needs them all to miss")
  for placeholder in placeholders { map.settle(placeholder, 0) }
  check(map.to_map() == Map.of_pairs([(0, size - 1)]), "the newest write wins")
}

// Once it's narrowed, a write through it mustn't pay for the keys that it used to have.
fn one_wide_placeholder(size: Size) {
  var map = Numbers.new()
  placeholder = map.placeholder(List.filled_by(size, n => n))
  map.write(placeholder, 0)
  for key in 2..size { map.rule_out(placeholder, key) }
  for _ in 0..size { map.write(placeholder, 7) }
  map.settle(placeholder, 0)
  check(map.to_map() == Map.of_pairs([(0, 7)]), "one key is left")
}

// The writes keep replacing each other, so the map has to stay small.
fn steady_turnover(size: Size) {
  var map = Numbers.new()
  placeholders = List.filled_by(100, n => map.placeholder([n, n + 1, n + 2]))
  for n in 0..size {
    map.write(placeholders[n % 100], n)
    map.put(n * 7 % 102, n)
    check(map.read(n % 102).size <= 4 and map.write_count() <= 202, "old writes are discarded")
  }
}

// Each placeholder has a label of its own, and two branches give out the same numbers.
fn many_labels(size: Size) {
  var map = Numbers.new(), other = Numbers.new()
  for n in 0..size {
    map.set_label(n)
    other.set_label(-1 - n)
    mine = map.placeholder([0, 1])
    theirs = other.placeholder([0, 1])
    check(map.owns(mine) and not map.owns(theirs), "a map owns just its own")
    map.write(mine, n)
  }

  hits = map.read(0).filter_map(it => it.condition.hit())
  check(hits.size == size and hits.all(hit => hit.label == hit.number), "each keeps its label")
}

// Each write hides all the earlier ones from its own placeholder, but none from the last.
fn load_after_each_store(size: Size) {
  var map = UncertainMap<Text, Int>.new()
  for n in 1..=size {
    placeholder = map.placeholder(["x", "y"])
    map.write(placeholder, n)
    loaded = map.read_through(placeholder)
    check(loaded.size == 1 and loaded[0].value == n, "a load gives what was just stored")
    check(is_under_x_and_y(loaded[0], 0), "that needs nothing of the others")
    check(["x", "y"].all(key => loaded[0].condition(key)?.hit() is none), "it has no hit")
  }

  answer = map.read_through(map.placeholder(["x", "y"]))
  check(answer.size == size + 1, "every write contends")
  for at, outcome in answer {
    check(outcome.value == if at < size { some(size - at) } else { none }, "the newest is first")
    check(is_under_x_and_y(outcome, at), "the newer writes have to miss")
    check(outcome.holds(_ => "x") == (at == 0), "the newest write wins")
  }
}

fn is_under_x_and_y(outcome: Outcome<Text, Int>, miss_count: Int) -> Bool {
  outcome.keys().size == 2
    and ["x", "y"].all(key => outcome.condition(key)?.misses().size == miss_count)
}

// Each write may be at key 0 or at a key of its own, and one read at a time says which.
fn assume_after_each_store(size: Size) {
  var map = Numbers.new()
  for n in 1..=size {
    map.write(map.placeholder([0, n]), n)
    map.assume(n, map.read(n)[0].condition)
  }

  check_each_key_holds_itself(map, size)
}

// The same writes, but one condition says that they all missed key 0.
fn assume_that_all_missed(size: Size) {
  var map = Numbers.new()
  for n in 1..=size { map.write(map.placeholder([0, n]), n) }
  possibilities = map.read(0)
  check(possibilities.size == size + 1, "every write contends")
  map.assume(0, possibilities[size].condition)
  check_each_key_holds_itself(map, size)
}

fn check_each_key_holds_itself(map: Numbers, size: Size) {
  expected = Map.of_pairs(List.filled_by(size, n => (n + 1, n + 1)))
  check(map.to_map() == expected, "each write went to its own key, and none to 0")
}

// One write keeps coming and going while many large ones stay, so giving back its room mustn't move
// them all. The three counts are around a size at which a table has to grow.
fn turnover_beside_large_writes(size: Size) {
  value = [u8(1); 4096]
  for staying in 16_383..=16_385 {
    var map = UncertainMap<Int, [u8; 4096]>.new()
    for _ in 0..staying { map.write(map.placeholder([0, 1]), value) }
    p = map.placeholder([2, 3])
    for _ in 0..size {
      map.write(p, value)
      map.put(2, value)
      map.put(3, value)
    }

    check(map.write_count() == staying + 2, "just the two puts are added")
  }
}

// Each shape takes a microsecond or so for each item. The limit is on CPU time, and leaves room for
// a slower machine. tests/costs.tests is what notices a smaller slip.
fn timed<E: Copy>(name: Str, size: Size, run: concurrent fn() fails E) {
  start = Clock.monotonic()
  limits = tasks.Limits { cpu: :total(1s + 20us * size) }
  tasks.isolated(limits, () => {
    cores.compute(() => run()) else panic("nothing cancels it")
  }) catch tasks.StopReport(report) {
    fail Stopped { shape: name, reason: report.reason }
  }

  Console.print("{name}: {Clock.monotonic() - start}")
}

fn main() {
  size = match Env.args() {
    [text] => Size.of(text.to_int() else -1) else panic("the argument has to be a size")
    else => 1_000_000
  }

  timed("one crowded key", size, () => one_crowded_key(size))
  timed("one wide placeholder", size, () => one_wide_placeholder(size))
  timed("steady turnover", size, () => steady_turnover(size))
  timed("many labels", size, () => many_labels(size))

  // By default each of these is 200,000 stores, and has five seconds.
  timed("a load after each store", size / 5, () => load_after_each_store(size / 5))
  timed("an assumption after each store", size / 5, () => assume_after_each_store(size / 5))
  timed("one assumption that all missed", size / 5, () => assume_that_all_missed(size / 5))
  timed("turnover beside large writes", size / 5, () => turnover_beside_large_writes(size / 5))
}
