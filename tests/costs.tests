// Holds the calls to the costs that README.md gives. It counts the test runner's steps and the
// bytes that are allocated, so a busy machine makes no difference.

import runtime
import sim
import uncertain { NoKeyLeft, Placeholder, UncertainMap }

type Numbers = UncertainMap<Int, Int>

data Cost { steps: Int, bytes: Int }

fn steps_so_far() -> Int {
  runtime.read(:test_steps) else panic("a test counts its steps")
}

fn cost_of<E>(work: fn() fails E) -> Cost fails E {
  start = steps_so_far()
  bytes = sim.bytes_allocated(() => work())
  Cost { steps: steps_so_far() - start, bytes }
}

const small = 1000
const growth = 8

// Work that's linear in the size costs 8 times as much in the larger case, and work that's
// quadratic 64 times. The line is drawn at 12, since some steps search.
fn expect_linear<E>(cost_at: fn(Size) -> Cost fails E) fails E {
  less = cost_at(small)
  more = cost_at(small * growth)
  expect less.steps >= small
  expect more.steps <= less.steps * 12 and more.bytes <= less.bytes * 12
}

// Each placeholder may be key 0, or one of two keys of its own, and has been written through.
fn crowded(size: Size) -> (Numbers, List<Placeholder>) {
  var map = Numbers.new()
  placeholders = List.filled_by(size, n => map.placeholder([0, 2 * n + 1, 2 * n + 2]))
  for placeholder in placeholders { map.write(placeholder, 1) }
  (map, placeholders)
}

type Call =
  | placeholder
  | put
  | write
  | read
  | narrow
  | settle_here
  | settle_elsewhere
  | rule_out
  | assume_hit
  | assume_miss
  | ask
  | set_label
  | owns

type Order = oldest_first | newest_first | scattered

fn Order.at(self, n: Int, size: Size) -> Int {
  match self {
    :oldest_first => n
    :newest_first => size - 1 - n
    :scattered => n * 7919 % size  // It's a prime, so each comes up once.
  }
}

test "a call about one placeholder or key doesn't pay for the rest of the map" {
  call = each(Call.all)
  order = each(Order.all)
  expect_linear(size => {
    (built, placeholders) = crowded(size)
    var map = built
    cost_of(() => {
      for n in 0..size {
        at = order.at(n, size)
        p = placeholders[at]
        own_key = 2 * at + 1
        match call {
          :placeholder => _ = map.placeholder([0, own_key])
          :put => map.put(own_key, 2)
          :write => map.write(p, 2)
          :read => expect map.read(own_key).size == 2
          :narrow => map.narrow(p, [own_key, own_key + 1])
          :settle_here => map.settle(p, 0)
          :settle_elsewhere => map.settle(p, own_key)
          :rule_out => map.rule_out(p, 0)
          :assume_hit => map.assume(own_key, map.read(own_key)[0].condition)
          :assume_miss => map.assume(own_key, map.read(own_key)[1].condition)
          :ask => expect map.settled_key(p) is none and map.write_count() == size
          :set_label => map.set_label(n)
          :owns => expect map.owns(p)
        }
      }
    })
  })
}

test "setting a label and asking what a map owns cost the same however many labels it has used" {
  costs = [small, small * growth].map(size => {
    var map = Numbers.new()
    placeholders = List.filled_by(size, n => {
      map.set_label(n)
      map.placeholder([0, 1])
    })

    var owned = 0
    cost = cost_of(() => {
      map.set_label(-1)
      owned = [0, size / 2, size - 1].count(at => map.owns(placeholders[at]))
    })

    expect owned == 3
    cost
  })

  expect costs[0] == costs[1] and costs[0].bytes == 0
}

type CrowdCall = read | put | keys | to_map

test "a call about a crowded key, or the whole map, takes a step for each write" {
  call = each(CrowdCall.all)
  expect_linear(size => {
    (built, placeholders) = crowded(size)
    var map = built
    if call is :to_map {
      for n, p in placeholders { map.settle(p, 2 * n + 1) }
    }

    cost_of(() => match call {
      :read => for n, it in map.read(0) { expect it.condition.misses().size == n }
      :put => map.put(0, 2)
      :keys => expect map.keys().size == 2 * size + 1
      :to_map => expect map.to_map()?.size == size
    })
  })
}

test "finding the condition that holds takes a step for each write" {
  expect_linear(size => {
    possibilities = crowded(size).0.read(0)
    cost_of(() => {
      // The newer half of the writes missed the key, and the older half hit it.
      expect possibilities.count(it => it.condition.holds(p => p.number < size / 2)) == 1
    })
  })
}

test "assuming a condition takes a step for each miss, and for each write that it hides" {
  halves = each(0, 1, 2)
  expect_linear(size => {
    var map = crowded(size).0
    condition = map.read(0)[size * halves / 2].condition
    cost_of(() => map.assume(0, condition))
  })
}

test "assuming a condition, or refusing it, doesn't pay for the rest of its read" {
  expect_linear(size => {
    var map = crowded(size).0
    answer = map.read(0)
    map.assume(0, answer[1].condition)
    cost_of(() => {
      for _ in 0..size {
        map.assume(0, answer[1].condition)
        expect map.assume(0, answer[0].condition) fails NoKeyLeft {}
        expect map.assume(0, answer[2].condition) fails NoKeyLeft {}
      }
    })
  })
}

test "reading through a placeholder doesn't pay for the writes that its own hides" {
  expect_linear(size => {
    (map, placeholders) = crowded(size)
    cost_of(() => {
      for _ in 0..size { expect map.read_through(placeholders[size - 2]).size == 2 }
    })
  })
}

test "reading through a placeholder doesn't pay for the rest of the map" {
  expect_linear(size => {
    var map = crowded(size).0
    for n in 0..size { map.put(-1 - n, n) }
    placeholders = List.filled_by(size, n => map.placeholder([2 * n + 1, -1 - n]))
    cost_of(() => {
      for p in placeholders { expect map.read_through(p).size == 3 }
    })
  })
}

// How an answer's conditions are spread over its outcomes and its keys.
type Spread = many_writes | many_keys | a_write_for_each_key

fn spread_out(spread: Spread, size: Size) -> (Numbers, Placeholder) {
  var map = Numbers.new()
  keys = List.filled_by(if spread is :many_writes { 2 } else { size }, n => n)
  p = map.placeholder(keys)
  match spread {
    :many_writes => for n in 0..size { map.write(map.placeholder(keys), n) }
    :many_keys => map.write(map.placeholder(keys), 1)
    :a_write_for_each_key => for key in keys { map.put(key * 7919 % size, key) }
  }

  (map, p)
}

test "reading through a placeholder takes a step for each condition" {
  spread = each(Spread.all)
  expect_linear(size => {
    (map, p) = spread_out(spread, size)
    cost_of(() => { expect map.read_through(p).sum(it => it.keys().size) >= size })
  })
}

test "finding the outcome that holds takes a step for each condition" {
  expect_linear(size => {
    (map, p) = spread_out(:many_writes, size)
    answer = map.read_through(p)
    cost_of(() => {
      // The newer half of the writes missed the placeholder's key, and the older half hit it.
      expect answer.count(it => it.holds(q => if q.number < size / 2 { 0 } else { 1 })) == 1
    })
  })
}

type Writer = same_placeholder | other_placeholder | known_key

test "an outcome's value is copied once, however many keys it has" {
  value_size = 1_000_000
  value = "v".repeat(value_size)
  var map = UncertainMap<Int, Text>.new()
  keys = List.filled_by(20, n => n)
  p = map.placeholder(keys)
  match each(Writer.all) {
    :same_placeholder => map.write(p, value)
    :other_placeholder => map.write(map.placeholder(keys), value)
    :known_key => map.put(0, value)
  }

  bytes = sim.bytes_allocated(() => { expect map.read_through(p)[0].value is not none })
  expect value_size <= bytes < 2 * value_size
}

test "a read's conditions share one copy of its key" {
  key_size = 100_000
  key = "k".repeat(key_size)
  var map = UncertainMap<Text, Int>.new()
  for n in 0..20 { map.write(map.placeholder([key, "other"]), n) }
  bytes = sim.bytes_allocated(() => { expect map.read(key).size == 21 })
  expect bytes < 2 * key_size
}

type WideCall =
  | placeholder
  | write
  | narrow
  | settle
  | put_each
  | read_each
  | rule_out_each
  | assume_hit
  | assume_each_miss
  | ask_each

test "a placeholder with many keys costs a step for each" {
  call = each(WideCall.all)
  expect_linear(size => {
    var map = Numbers.new()
    keys = List.filled_by(size, n => n)
    p = map.placeholder(keys)
    map.write(p, 1)
    cost_of(() => match call {
      :placeholder => _ = map.placeholder(keys)
      :write => map.write(p, 2)
      :narrow => map.narrow(p, keys[size / 2..])
      :settle => map.settle(p, size - 1)
      :put_each => for key in keys { map.put(key, 2) }
      :read_each => for key in keys { expect map.read(key).size == 2 }
      :rule_out_each => for key in keys[1..] { map.rule_out(p, key) }
      :assume_hit => map.assume(0, map.read(0)[0].condition)
      :assume_each_miss => for key in keys[1..] { map.assume(key, map.read(key)[1].condition) }
      :ask_each => for key in keys { expect map.possible_keys(p).has(key) }
    })
  })
}

test "a call doesn't pay for the keys that a placeholder used to have" {
  expect_linear(size => {
    var map = Numbers.new()
    p = map.placeholder(List.filled_by(size, n => n))
    map.write(p, 1)
    map.narrow(p, [0, 1])
    cost_of(() => {
      for _ in 0..size {
        map.write(p, 2)
        map.narrow(p, [0, 1])
        expect map.read_through(p).size == 1
      }
    })
  })
}

// It tries each size on the way up and on the way down, so it meets each one where a table changes.
test "a write that keeps coming and going doesn't move the others, however many there are" {
  value = [u8(1); 1000]
  var map = UncertainMap<Int, [u8; 1000]>.new()
  p = map.placeholder([-1, -2])
  others = List.filled_by(150, _ => map.placeholder([0, 1]))
  rounds = 20
  for n, other in others + others {
    if n < others.size { map.write(other, value) } else { map.settle(other, 0) }
    bytes = sim.bytes_allocated(() => {
      for _ in 0..rounds {
        map.write(p, value)
        map.put(-1, value)
        map.put(-2, value)
      }
    })

    // A table may have to shrink and then grow, but only once.
    expect bytes <= (4 * map.write_count() + 2 * rounds) * value.size
  }
}

// This counts the tables that were outgrown too, so it's more than the map ever holds.
test "a placeholder that contends for a key allocates under a kilobyte in all" {
  size = small * growth
  bytes = sim.bytes_allocated(() => {
    var map = Numbers.new()
    placeholders = List.filled_by(size, n => map.placeholder([0, n + 1]))
    for p in placeholders { map.write(p, 1) }
    expect map.read(0).size == size + 1
    for p in placeholders { map.settle(p, 0) }
  })

  expect bytes <= 1000 * size
}
