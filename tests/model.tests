// Compares the package with the spec's own words. The model keeps every write, and tries each way
// that the placeholders could turn out (each "world") by giving the writes to an ordinary map.

import uncertain { NoKeyLeft, Placeholder, UncertainMap }

// With so few keys, random steps often name the same one.
type Name = a | b | c | d

// A step's number picks one of the placeholders that have been made so far.
type Step =
  | make(List<Name>)
  | put(Name)
  | write(u8)
  | narrow(u8, List<Name>)
  | settle(u8, Name)
  | rule_out(u8, Name)

// There can be 4^5 worlds, and each is tried after every step.
const max_placeholders = 5

type Target = known(Name) | through(Int)

// Each write's value is its position, so that a value says which write left it.
type Model { allowed: List<List<Name>> = [], writes: List<Target> = [] }

fn Model.worlds(self) -> List<List<Name>> {
  var worlds: List<List<Name>> = [[]]
  for names in @allowed {
    worlds = worlds.flat_map(world => names.map(name => world + [name]))
  }

  worlds
}

fn Model.contents(self, world: [Name]) -> Map<Name, Int> {
  var contents = Map<Name, Int>()
  for value, target in @writes {
    match target {
      :known(name) => contents[name] = value
      :through(number) => contents[world[number]] = value
    }
  }

  contents
}

// Returns false, and changes nothing, if no name would be left.
fn Model.keep(edit self, number: Int, should_keep: fn(Name) -> Bool) -> Bool {
  left = @allowed[number].filter(name => should_keep(name))
  if left.is_empty() { return false }
  @allowed[number] = left
  true
}

type Trial {
  map: UncertainMap<Name, Int> = UncertainMap.new(),
  placeholders: List<Placeholder> = [],
  model: Model = Model {},
}

fn Trial.run(edit self, step: Step) {
  match step {
    :make(names) => @make(names)
    :put(name) => {
      @map.put(name, @model.writes.size)
      @model.writes.push(:known(name))
    }
    :write(pick) => if @picked(pick) is some(number) {
      @map.write(@placeholders[number], @model.writes.size)
      @model.writes.push(:through(number))
    }
    :narrow(pick, names) =>
      @narrow(pick, name => names.has(name), (edit map, p) => map.narrow(p, names))
    :settle(pick, only) => @narrow(pick, name => name == only, (edit map, p) => map.settle(p, only))
    :rule_out(pick, out) =>
      @narrow(pick, name => name != out, (edit map, p) => map.rule_out(p, out))
  }

  @compare()
}

fn Trial.picked(self, pick: u8) -> Int? {
  if @placeholders.is_empty() { none } else { Int(pick) % @placeholders.size }
}

fn Trial.make(edit self, names: [Name]) {
  if names.is_empty() {
    expect @map.placeholder(names) fails NoKeyLeft {}
  } else if @placeholders.size < max_placeholders {
    @placeholders.push(@map.placeholder(names))
    @model.allowed.push(Name.all.filter(name => names.has(name)))
  }
}

fn Trial.narrow(
  edit self,
  pick: u8,
  should_keep: fn(Name) -> Bool,
  call: fn(edit UncertainMap<Name, Int>, Placeholder) fails NoKeyLeft,
) {
  number = @picked(pick) else return
  before = Name.all.map(name => @map.read(name).map(it => it.value))
  if @model.keep(number, should_keep) {
    call(edit @map, @placeholders[number])
  } else {
    expect call(edit @map, @placeholders[number]) fails NoKeyLeft {}
  }

  // Narrowing never adds a possibility.
  for at, name in Name.all { expect @map.read(name).all(it => before[at].has(it.value)) }
}

fn Trial.compare(self) {
  for number, placeholder in @placeholders {
    allowed = @model.allowed[number]
    expect @map.possible_keys(placeholder) == Set.of(allowed)
    expect @map.settled_key(placeholder) == if allowed.size == 1 { allowed.first() } else { none }
  }

  worlds = @model.worlds()
  outcomes = worlds.map(world => @model.contents(world))
  for name in Name.all { @compare_read(name, worlds, outcomes) }
  expect @map.keys() == Set.of(outcomes.flat_map(contents => contents.keys()))

  // The writes that are kept are just those that some world shows.
  expect @map.write_count() == Set.of(outcomes.flat_map(contents => contents.values())).size

  is_decided = outcomes.all(contents => contents == outcomes[0])
  expect @map.to_map() == if is_decided { some(outcomes[0]) } else { none }
}

fn Trial.compare_read(self, name: Name, worlds: [List<Name>], outcomes: [Map<Name, Int>]) {
  possibilities = @map.read(name)

  // In each world exactly one condition holds, and it's the true value's.
  for at, world in worlds {
    holding = possibilities.filter(it => it.condition.holds(p => world[p.number] == name))
    expect holding.size == 1 and holding[0].value == outcomes[at].get(name)
  }

  // Nothing else is offered.
  expect possibilities.size == Set.of(outcomes.map(contents => contents.get(name) else -1)).size
}

// Settles what's left, which `compare` then holds to the one world's ordinary map.
fn Trial.settle_all(edit self, pick: u8) {
  for number in 0..@placeholders.size {
    allowed = @model.allowed[number]
    @run(:settle(u8(number), allowed[(Int(pick) + number) % allowed.size]))
  }

  expect @map.to_map() is not none
}

test "it agrees with an ordinary map in every world" (steps: List<Step>, pick: u8) {
  var trial = Trial {}
  for step in steps { trial.run(step) }
  trial.settle_all(pick)
}

// Generated steps seldom pile up writes before they narrow, so this starts with a pile.
test "it agrees when many writes contend for the same keys" (steps: List<Step>, pick: u8) {
  var trial = Trial {}
  for names in [[Name.a, :b, :c], [:a, :b, :d], [:a, :c, :d], [:b, :c, :a]] {
    trial.run(:make(names))
  }

  for number in [u8(2), 0, 3, 1] { trial.run(:write(number)) }
  for step in steps { trial.run(step) }
  trial.settle_all(pick)
}
