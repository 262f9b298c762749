// A discarded write's value is freed at once. These values report when they're dropped, and can't
// be copied, so the tests also show that no call but a read needs to copy one.

import uncertain { Placeholder, UncertainMap }

port Memory {
  free(number: Int)
}

unique type Tracked { number: Int } cleanup Memory.free(number)

type FakeMemory { freed: List<Int> = [] }

FakeMemory is Memory {
  fn free(edit self, number: Int) { @freed.push(number) }
}

with Memory = FakeMemory {}

test "each way of discarding a write frees its value in that call" {
  var map = UncertainMap<Text, Tracked>.new()
  p = map.placeholder(["x", "y", "z"])
  map.put("x", Tracked { number: 0 })
  map.put("x", Tracked { number: 1 })
  expect Memory.freed == [0]

  map.write(p, Tracked { number: 2 })
  map.write(p, Tracked { number: 3 })
  expect Memory.freed == [0, 2]

  // The write is hidden at one of its keys, and its others are ruled out.
  map.put("y", Tracked { number: 4 })
  map.rule_out(p, "z")
  expect Memory.freed == [0, 2]
  map.rule_out(p, "x")
  expect Memory.freed == [0, 2, 3]

  q = map.placeholder(["x", "z"])
  map.write(q, Tracked { number: 5 })
  map.settle(q, "x")
  expect Memory.freed == [0, 2, 3, 1] and map.write_count() == 2
}

type Name = a | b | c

// Which of three placeholders a step uses.
type Pick = Int where 0 <= it < 3

type Step =
  | put(Name)
  | write(Pick)
  | narrow(Pick, List<Name>)
  | settle(Pick, Name)
  | rule_out(Pick, Name)

type Run<V: Owned> {
  map: UncertainMap<Name, V> = UncertainMap.new(),
  placeholders: List<Placeholder> = [],
  written: Int = 0,
}

fn Run.start() -> Run<V> {
  var run = Run<V> {}
  for _ in 0..3 { run.placeholders.push(run.map.placeholder(Name.all)) }
  run
}

// Each write's value is made from its position.
fn Run.apply(edit self, step: Step, value_of: fn(Int) -> V) {
  {
    match step {
      :put(name) => @map.put(name, value_of(@written))
      :write(pick) => @map.write(@placeholders[pick], value_of(@written))
      :narrow(pick, names) => @map.narrow(@placeholders[pick], names)
      :settle(pick, name) => @map.settle(@placeholders[pick], name)
      :rule_out(pick, name) => @map.rule_out(@placeholders[pick], name)
    }
  } catch _ {}  // A refusal mustn't free anything either.

  if step is :put(_) | :write(_) { @written += 1 }
}

// A Tracked can't be read, so a twin with plain values says which writes can be seen.
test "a value is freed as soon as no read can return it, and no sooner" (steps: List<Step>) {
  var tracked = Run<Tracked>.start(), twin = Run<Int>.start()
  for step in [Step.write(1), :write(0), :write(2)] + steps {
    tracked.apply(step, number => Tracked { number })
    twin.apply(step, number => number)
    visible = Name.all.flat_map(name => twin.map.read(name).filter_map(it => it.value))
    written = List.filled_by(twin.written, number => number)
    expect Memory.freed.sorted() == written.filter(number => not visible.has(number))
  }

  drop(tracked)
  expect Memory.freed.size == twin.written
}

test "assuming a condition frees the values that it hides, in that call" {
  var tracked = Run<Tracked>.start(), twin = Run<Int>.start()
  for step in [Step.write(0), :write(1), :write(2), :put(:b), :put(:c)] {
    tracked.apply(step, number => Tracked { number })
    twin.apply(step, number => number)
  }

  expect Memory.freed.is_empty()
  assumed = twin.map.read(:a)[each(0..4)]
  tracked.map.assume(:a, assumed.condition)
  expect Memory.freed.sorted() == [0, 1, 2].filter(number => assumed.value != number)
}
