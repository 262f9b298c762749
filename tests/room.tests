// A map takes room for what it holds now, and not for what it once held.

import runtime
import sim
import tasks
import uncertain { NoKeyLeft, Placeholder, UncertainMap }

type Numbers = UncertainMap<Int, Int>

// What a copy allocates shows how much the map is holding on to.
fn bytes_to_copy(map: Numbers) -> Int {
  var other = Numbers.new()
  bytes = sim.bytes_allocated(() => { other = copy map })
  expect bytes > 0 and other.write_count() == map.write_count()
  bytes
}

test "a settled placeholder gives back the room that its other keys took" {
  var wide = Numbers.new(), narrow = Numbers.new()
  wide.settle(wide.placeholder(List.filled_by(1000, n => n)), 0)
  narrow.settle(narrow.placeholder([0, 1]), 0)
  expect bytes_to_copy(wide) == bytes_to_copy(narrow)
}

// An analyzer's pointer may be any variable at first, and is then found to be one of two.
fn with_pointer_narrowed_from(size: Size) -> Numbers {
  var map = Numbers.new()
  p = map.placeholder(List.filled_by(size, n => n))
  map.write(p, 1)
  map.narrow(p, [0, 1])
  map
}

test "a copy doesn't pay for the keys that a placeholder used to have" {
  expect bytes_to_copy(with_pointer_narrowed_from(10_000))
    <= 2 * bytes_to_copy(with_pointer_narrowed_from(10))
}

test "discarded writes leave nothing behind" {
  var map = Numbers.new()
  placeholders = List.filled_by(10, n => map.placeholder([n, n + 1, n + 2]))
  sizes = List.filled_by(8, _ => {
    for n in 0..1200 {
      map.write(placeholders[n % 10], n)
      map.put(n * 7 % 12, n)
    }

    bytes_to_copy(map)
  })

  expect sizes.all(size => size == sizes[0])
}

// Chooses one of the placeholders that have been made so far.
type Pick = u16
type Few = Int where 1 <= it <= 9

type Step =
  | make(u8)
  | write(Pick)
  | put(u8)
  | narrow(Pick, Few)
  | rule_out(Pick, Few)
  | settle(Pick)

const width = 600

type Run { map: Numbers = Numbers.new(), placeholders: List<Placeholder> = [] }

fn Run.picked(self, pick: Pick) -> Placeholder { @placeholders[Int(pick) % @placeholders.size] }

fn Run.apply(edit self, step: Step, value: Int) {
  match step {
    :make(low) => @placeholders.push(@map.placeholder(List.filled_by(width, n => Int(low) + n)))
    :write(pick) => @map.write(@picked(pick), value)
    :put(key) => @map.put(key, value)
    :narrow(pick, left) => {
      p = @picked(pick)
      keys = @map.possible_keys(p).keys()
      @map.narrow(p, keys.last_items(left))
    }
    :rule_out(pick, left) => {
      p = @picked(pick)
      keys = @map.possible_keys(p).keys()
      for key in keys[min(left, keys.size)..] { @map.rule_out(p, key) }
    }
    :settle(pick) => {
      p = @picked(pick)
      @map.settle(p, @map.possible_keys(p).key_at(0))
    }
  }
}

// A map that gets the same writes, but is told each placeholder's final keys from the start.
fn Run.twin(self, steps: [Step]) -> Numbers {
  var twin = Run {}
  for value, step in steps {
    match step {
      :make(_) => {
        keys = @map.possible_keys(@placeholders[twin.placeholders.size]).keys()
        twin.placeholders.push(twin.map.placeholder(keys))
      }
      :write(_) | :put(_) => twin.apply(step, value)
      :narrow(_, _) | :rule_out(_, _) | :settle(_) => {}
    }
  }

  twin.map
}

test "a map is about as small as if it had known the keys from the start" (
  drawn: List<Step>,
  left: Few,
) {
  var steps = [Step.make(0), :write(0)] + drawn

  // A placeholder that's still wide would hide any waste, so they're all narrowed in the end.
  for n in 0..steps.count(step => step is :make(_)) { steps.push(:narrow(Pick(n), left)) }

  var run = Run {}
  for value, step in steps { run.apply(step, value) }
  twin = run.twin(steps)
  expect run.map.keys() == twin.keys() and run.map.write_count() == twin.write_count()
  expect bytes_to_copy(run.map) <= 2 * bytes_to_copy(twin)
}

fn bytes_left() -> Int {
  runtime.read(:memory_left) else panic("the task has a memory limit")
}

// What a map is holding on to, spare slots included. Under a memory limit the runtime counts each
// byte, but the task's stack too, so this measures just the drop.
fn bytes_held<V: Owned>(build: concurrent fn() -> UncertainMap<Int, V> fails NoKeyLeft) -> Int {
  tasks.isolated(tasks.Limits { memory: 1_000_000_000 }, () => {
    map = build()
    before = bytes_left()
    drop(map)
    bytes_left() - before
  })
}

fn all_settled(placeholder_count: Size, write_count: Size) -> Numbers {
  var map = Numbers.new()
  placeholders = List.filled_by(placeholder_count, _ => map.placeholder([0, 1]))
  for p in placeholders.last_items(write_count) { map.write(p, 7) }
  for p in placeholders { map.settle(p, 0) }
  expect map.write_count() == 1
  map
}

test "a map that has discarded its writes is as small as if it had never had them" {
  expect bytes_held(() => all_settled(5000, 5000)) <= bytes_held(() => all_settled(5000, 1)) + 1000
}

type Key = Int where 0 <= it < 4
type Count = Int where 1 <= it <= 100

// Most are many calls, since it takes many writes to leave much room behind. Those that pick a
// placeholder go on to the ones after it.
type Burst =
  | write_through_new(Count, Key)
  | write_again(Pick, Count)
  | settle(Pick, Count, Key)
  | narrow(Pick, Count, Key)
  | rule_out(Pick, Count, Key)
  | put(Key)
  | assume(Key, Pick)
  | go_on_with_copy

type Bursts<V: Copy + Owned> {
  value: V,
  map: UncertainMap<Int, V> = UncertainMap.new(),
  placeholders: List<Placeholder> = [],
}

fn Bursts.picked(self, pick: Pick, count: Count) -> List<Placeholder> {
  List.filled_by(count, n => @placeholders[(Int(pick) + n) % @placeholders.size])
}

fn Bursts.apply(edit self, burst: Burst) {
  match burst {
    :write_through_new(count, key) => for n in 0..count {
      p = @map.placeholder([key, (key + 1) % 4, n % 4])
      @placeholders.push(p)
      @map.write(p, @value)
    }
    :write_again(pick, count) => for p in @picked(pick, count) { @map.write(p, @value) }
    :settle(pick, count, key) => for p in @picked(pick, count) {
      @map.settle(p, key) catch _ {}
    }
    :narrow(pick, count, key) => for p in @picked(pick, count) {
      @map.narrow(p, [key, key + 1]) catch _ {}
    }
    :rule_out(pick, count, key) => for p in @picked(pick, count) {
      @map.rule_out(p, key) catch _ {}
    }
    :put(key) => @map.put(key, @value)
    :assume(key, pick) => {
      answer = @map.read(key)
      @map.assume(key, answer[Int(pick) % answer.size].condition)
    }
    :go_on_with_copy => {
      other = copy @map
      @map = other
    }
  }
}

fn after_bursts<V: Copy + Owned>(bursts: [Burst], value: V) -> UncertainMap<Int, V> {
  var run = Bursts { value }
  for burst in bursts { run.apply(burst) }
  run.map
}

// The maps differ only in the size of a value, so the difference in their memory is room for
// values. The test stops after each of the last puts in turn, which hide all that's left.
test "the room for values follows the writes that are kept now" (first: Count, drawn: List<Burst>) {
  puts = List.filled_by(each(0..=4), key => Burst.put(key))
  bursts = [Burst.write_through_new(first, 0)] + drawn + puts
  kept = after_bursts(bursts, 0).write_count()
  extra_bytes = bytes_held(() => after_bursts(bursts, [u8(1); 8 + 4096]))
    - bytes_held(() => after_bursts(bursts, [u8(1); 8]))

  // The allocator rounds small blocks up, so this takes the nearest whole number of values.
  room = (extra_bytes + 2048) / 4096
  expect kept <= room <= 4 * kept
}
