// Compares the package with the spec's own words. The model keeps every write, and tries each way
// that the placeholders could turn out (each "world") by giving the writes to an ordinary map.
// Where there are too many worlds, it searches back through the writes instead.

import random
import sim
import uncertain { Condition, NoKeyLeft, Outcome, Placeholder, UncertainMap }

import ./following
import ./helpers { panics }

// Chooses one of a trial's keys, or one of the placeholders that have been made so far.
type Pick = u16

type Step =
  | make(List<Pick>)
  | put(Pick)
  | write(Pick)
  | narrow(Pick, List<Pick>)
  | settle(Pick, Pick)
  | rule_out(Pick, Pick)
  | set_label(Int)

  // These pick a key, or a placeholder to read through, and then one of the answer's conditions.
  | assume_now(Pick, Pick)
  | note_read(Pick, Pick)
  | note_read_through(Pick, Pick)

  // This picks one of the conditions that have been noted, however stale it is.
  | assume_noted(Pick)

// With four keys, a small trial can have 4^5 worlds, and each is tried after every step.
table Scale | max_placeholders: Int {
  small     | 5
  large     | 2000
}

// Reading through each of a thousand placeholders after every step would take too long.
const max_read_through = 6

type Target<K: Key + Copy + Owned> = known(K) | through(Int)

// It knows a write by its position, so that two writes of an equal value can be told apart.
type Model<K: Key + Copy + Owned> { allowed: List<List<K>> = [], writes: List<Target<K>> = [] }

fn Model.worlds(self) -> List<List<K>> {
  var worlds: List<List<K>> = [[]]
  for keys in @allowed {
    worlds = worlds.flat_map(world => keys.map(key => world + [key]))
  }

  worlds
}

// The position of each key's last write.
fn Model.outcome(self, world: [K]) -> Map<K, Int> {
  var outcome = Map<K, Int>()
  for position, target in @writes {
    match target {
      :known(key) => outcome[key] = position
      :through(number) => outcome[world[number]] = position
    }
  }

  outcome
}

// The positions of the writes that can be a key's last, newest first. The list ends with one that
// certainly went there, or else with -1.
fn Model.search_back(self, key: K) -> List<Int> {
  var found = List<Int>(), has_missed = List.filled(@allowed.size, false)
  for position, target in reverse @writes {
    match target {
      :known(known) => if known == key { return found + [position] }
      :through(number) => if not has_missed[number] and @allowed[number].has(key) {
        if @allowed[number].size == 1 { return found + [position] }
        found.push(position)

        // An older write can only show if this one went elsewhere.
        has_missed[number] = true
      }
    }
  }

  found + [-1]
}

// Returns false, and changes nothing, if no key would be left.
fn Model.keep(edit self, number: Int, should_keep: fn(K) -> Bool) -> Bool {
  left = @allowed[number].filter(key => should_keep(key))
  if left.is_empty() { return false }
  @allowed[number] = left
  true
}

// Takes the steps that a condition stands for. Returns false, and changes nothing, if one of them
// would leave no key.
fn Model.assume(edit self, key: K, condition: Condition<K>) -> Bool {
  var tried = copy self
  if condition.hit() is some(hit) and not tried.keep(hit.number, k => k == key) { return false }
  for miss in condition.misses() {
    if not tried.keep(miss.number, k => k != key) { return false }
  }

  @allowed = tried.allowed
  true
}

type Trial<K: Key + Copy + Owned, V: Equal + Copy + Owned> {
  keys: List<K>,

  // The writes store these in turn, and start again if they run out.
  values: List<V>,
  scale: Scale = :small,
  map: UncertainMap<K, V> = UncertainMap.new(),
  placeholders: List<Placeholder> = [],
  noted: List<(K, Condition<K>)> = [],
  model: Model<K> = Model {},
}

fn Trial.key(self, pick: Pick) -> K { @keys[Int(pick) % @keys.size] }
fn Trial.value(self, position: Int) -> V { @values[position % @values.size] }

fn Trial.value_or_none(self, position: Int) -> V? {
  if position < 0 { none } else { some(@value(position)) }
}

fn Trial.picked(self, pick: Pick) -> Int? {
  if @placeholders.is_empty() { none } else { Int(pick) % @placeholders.size }
}

fn Trial.run(edit self, step: Step) {
  before = @keys.map(key => @map.read(key).map(it => it.value))
  before_through = @placeholders.map(p => @map.read_through(p))
  @apply(step)
  @compare()

  // Narrowing never adds a possibility, not even one whose value was there already.
  if step is :narrow(_, _)
      | :settle(_, _)
      | :rule_out(_, _)
      | :assume_now(_, _)
      | :assume_noted(_) {
    for at, key in @keys {
      after = @map.read(key)
      expect after.size <= before[at].size and after.all(it => before[at].has(it.value))
    }

    for number, p in @placeholders {
      expect is_pruned_from(before_through[number], @map.read_through(p))
    }
  }
}

// Whether dropping some outcomes, and some keys of the others, can turn one answer into the other.
fn is_pruned_from<K: Key + Copy + Owned, V: Equal + Copy + Owned>(
  before: [Outcome<K, V>],
  after: [Outcome<K, V>],
) -> Bool {
  var matched = 0
  for earlier in before {
    now = after.get(matched) else break
    if now.value == earlier.value and earlier.keys().has_all(now.keys()) { matched += 1 }
  }

  matched == after.size
}

fn Trial.apply(edit self, step: Step) {
  match step {
    :make(picks) => @make(picks.map(pick => @key(pick)))
    :put(pick) => {
      @map.put(@key(pick), @value(@model.writes.size))
      @model.writes.push(:known(@key(pick)))
    }
    :write(pick) => if @picked(pick) is some(number) {
      @map.write(@placeholders[number], @value(@model.writes.size))
      @model.writes.push(:through(number))
    }
    :narrow(pick, key_picks) => {
      keys = key_picks.map(key_pick => @key(key_pick))
      @narrow(pick, key => keys.has(key), (edit map, p) => map.narrow(p, keys))
    }
    :settle(pick, key_pick) => {
      only = @key(key_pick)
      @narrow(pick, key => key == only, (edit map, p) => map.settle(p, only))
    }
    :rule_out(pick, key_pick) => {
      out = @key(key_pick)
      @narrow(pick, key => key != out, (edit map, p) => map.rule_out(p, out))
    }

    // The model has no labels, since they mustn't change any answer.
    :set_label(label) => @map.set_label(label)
    :assume_now(key_pick, pick) => {
      key = @key(key_pick)
      possibility = one_of(@map.read(key), pick)
      @assume(key, possibility.condition)
      expect @map.read(key).map(it => (it.value, "{it.condition}"))
        == [(possibility.value, "always")]
    }
    :note_read(key_pick, pick) => {
      key = @key(key_pick)
      @noted.push((key, one_of(@map.read(key), pick).condition))
    }
    :note_read_through(through, pick) => if @picked(through) is some(number) {
      answer = @map.read_through(@placeholders[number])
      conditions = answer.flat_map(outcome => {
        @keys.filter_map(key => outcome.condition(key).map(condition => (key, condition)))
      })

      @noted.push(one_of(conditions, pick))
    }
    :assume_noted(pick) => if not @noted.is_empty() {
      (key, condition) = one_of(@noted, pick)
      @assume(key, condition)
    }
  }
}

fn one_of<T: Copy>(items: [T], pick: Pick) -> T { items[Int(pick) % items.size] }

fn Trial.assume(edit self, key: K, condition: Condition<K>) {
  before = if @scale is :small { some(@model.worlds()) } else { none }
  is_accepted = @model.assume(key, condition)
  if is_accepted {
    @map.assume(key, condition)
  } else {
    expect @map.assume(key, condition) fails NoKeyLeft {}
  }

  // The steps leave just the worlds that meet the condition, and are refused only if none does.
  worlds = before else return
  meeting = worlds.filter(world => condition.holds(p => world[p.number] == key))
  expect is_accepted == not meeting.is_empty()
  if is_accepted { expect @model.worlds() == meeting }
}

fn Trial.make(edit self, keys: [K]) {
  if keys.is_empty() {
    expect @map.placeholder(keys) fails NoKeyLeft {}
  } else if @placeholders.size < @scale.max_placeholders {
    @placeholders.push(@map.placeholder(keys))
    @model.allowed.push(@keys.filter(key => keys.has(key)))
  }
}

fn Trial.narrow(
  edit self,
  pick: Pick,
  should_keep: fn(K) -> Bool,
  call: fn(edit UncertainMap<K, V>, Placeholder) fails NoKeyLeft,
) {
  number = @picked(pick) else return
  if @model.keep(number, should_keep) {
    call(edit @map, @placeholders[number])
  } else {
    expect call(edit @map, @placeholders[number]) fails NoKeyLeft {}
  }
}

fn Trial.compare(self) {
  for number, placeholder in @placeholders {
    allowed = @model.allowed[number]
    expect @map.owns(placeholder)
    expect @map.possible_keys(placeholder) == Set.of(allowed)
    expect @map.settled_key(placeholder) == if allowed.size == 1 { allowed.first() } else { none }
  }

  // A small trial does both, which shows that the search agrees with the worlds.
  @compare_with_search()
  for p in @placeholders.first_items(max_read_through) { @compare_through_with_search(p) }
  if @scale is :small { @compare_in_every_world() }
}

fn Trial.compare_with_search(self) {
  var held = Set<K>(), kept = Set<Int>(), is_decided = true
  for key in @keys {
    offered = @model.search_back(key)
    possibilities = @map.read(key)
    expect possibilities.map(it => it.value) == offered.map(position => @value_or_none(position))

    contenders = possibilities[offered.size - 1].condition.misses()
    expect contenders.map(p => Target<K>.through(p.number))
      == offered[..offered.size - 1].map(position => @model.writes[position])

    expect contenders.all(p => p == @placeholders[p.number])
    expect possibilities.filter_map(it => it.condition.hit()) == contenders

    kept.extend(offered.filter(position => position >= 0))
    if offered[0] >= 0 { held.add(key) }
    if offered.size > 1 { is_decided = false }
  }

  expect @map.keys() == held and @map.write_count() == kept.size
  expect (@map.to_map() is not none) == is_decided
}

// Under each key, the outcomes are what a search finds if the placeholder is settled to that key.
fn Trial.compare_through_with_search(self, placeholder: Placeholder) {
  var supposed = copy @model, offered_under = Map<K, List<Int>>(), keys_of = Map<Int, Set<K>>()
  for key in @model.allowed[placeholder.number] {
    supposed.allowed[placeholder.number] = [key]
    offered_under[key] = supposed.search_back(key)
    for position in offered_under[key] { keys_of.get_or_insert(position, Set()).add(key) }
  }

  positions = keys_of.keys().sorted().reversed()
  answer = @map.read_through(placeholder)
  expect answer.map(it => it.value) == positions.map(position => @value_or_none(position))
  expect answer.map(it => it.keys()) == positions.map(position => keys_of[position])
  for key in @keys {
    conditions = answer.filter_map(it => it.condition(key))
    offered = offered_under.get(key) else {
      expect conditions.is_empty()
      continue
    }

    expect answer.all(it => it.keys().has(key) == (it.condition(key) is not none))
    contenders = offered[..offered.size - 1].map(position => @written_through(position))
    for i, condition in conditions {
      expect condition.hit() == contenders.get(i) and condition.misses().size == i

      // Comparing all of a crowded key's misses would be quadratic.
      if i < 20 or i == contenders.size { expect condition.misses() == contenders[..i] }
    }
  }
}

fn Trial.written_through(self, position: Int) -> Placeholder {
  :through(number) = @model.writes[position] else panic("it went through a placeholder")
  @placeholders[number]
}

fn Trial.compare_in_every_world(self) {
  worlds = @model.worlds()
  outcomes = worlds.map(world => @model.outcome(world))
  for key in @keys { @compare_read(key, worlds, outcomes) }
  for p in @placeholders { @compare_read_through(p, worlds, outcomes) }
  expect @map.keys() == Set.of(outcomes.flat_map(outcome => outcome.keys()))

  // The writes that are kept are just those that some world shows.
  expect @map.write_count() == Set.of(outcomes.flat_map(outcome => outcome.values())).size

  is_decided = outcomes.all(outcome => outcome == outcomes[0])
  contents = Map.of_pairs(outcomes[0].map((key, position) => (key, @value(position))))
  expect @map.to_map() == if is_decided { some(contents) } else { none }
}

fn Trial.compare_read(self, key: K, worlds: [List<K>], outcomes: [Map<K, Int>]) {
  possibilities = @map.read(key)

  // There's one for each write that can be the key's last, newest first, and nothing else.
  last_writes = outcomes.map(outcome => outcome.get(key) else -1)
  offered = Set.of(last_writes).keys().sorted().reversed()
  expect possibilities.map(it => it.value) == offered.map(position => @value_or_none(position))

  // In each world exactly one condition holds, and it's that of the true last write.
  for at, world in worlds {
    for i, possibility in possibilities {
      holds = possibility.condition.holds(p => world[p.number] == key)
      expect holds == (offered[i] == last_writes[at])
    }
  }
}

fn Trial.compare_read_through(
  self,
  placeholder: Placeholder,
  worlds: [List<K>],
  contents: [Map<K, Int>],
) {
  answer = @map.read_through(placeholder)

  // There's one for each write that can be the last at the placeholder's key, newest first.
  last_writes =
    List.filled_by(worlds.size, at => { contents[at].get(worlds[at][placeholder.number]) else -1 })

  offered = Set.of(last_writes).keys().sorted().reversed()
  expect answer.map(it => it.value) == offered.map(position => @value_or_none(position))

  // Each holds in just the worlds where its write is that one, and its keys are those worlds'.
  for i, outcome in answer {
    var keys = Set<K>()
    for at, world in worlds {
      expect outcome.holds(p => world[p.number]) == (offered[i] == last_writes[at])
      if offered[i] == last_writes[at] { keys.add(world[placeholder.number]) }
    }

    expect outcome.keys() == keys
  }
}

// Settles what's left, and holds the contents to the one world's ordinary map.
fn Trial.settle_all(edit self, pick: Pick) {
  for number in 0..@placeholders.size {
    allowed = @model.allowed[number]
    key = allowed[(Int(pick) + number) % allowed.size]
    @run(:settle(Pick(number), Pick(@keys.find(key) else panic("it's one of the trial's keys"))))
  }

  expect @map.to_map() is not none
  @compare_in_every_world()
}

fn Trial.play(take self, steps: [Step], pick: Pick) {
  for step in steps { @run(step) }
  @settle_all(pick)
}

// Generated steps seldom pile up writes before they narrow, so most tests start with this pile.
const pile: List<Step> = [
  :make([0, 1, 2]),
  :make([0, 1, 3]),
  :set_label(-1),
  :make([0, 2, 3]),
  :set_label(2),
  :make([1, 2, 0]),
  :write(2),
  :write(0),
  :write(3),
  :write(1),
]

// With so few keys, random steps often name the same one.
const four_keys: List<Int> = [0, 1, 2, 3]

fn distinct_values(steps: [Step]) -> List<Int> { List.filled_by(pile.size + steps.size, n => n) }

test "it agrees with an ordinary map in every world" (steps: List<Step>, pick: Pick) {
  Trial { keys: four_keys, values: distinct_values(steps) }.play(steps, pick)
}

test "it agrees when many writes contend for the same keys" (steps: List<Step>, pick: Pick) {
  Trial { keys: four_keys, values: distinct_values(steps) }.play(pile + steps, pick)
}

// Generated steps seldom note a condition, make it stale and then assume it.
test "it agrees when a condition is assumed after the map has changed" (
  key: Pick,
  pick: Pick,
  since: [Step; 4],
) {
  note: Step = each(:note_read(key, pick), :note_read_through(key, pick))
  steps = [note] + since[..] + [:assume_noted(0)]
  Trial { keys: four_keys, values: distinct_values(steps) }.play(pile + steps, pick)
}

test "a condition is taken for its own key and no other, whatever has happened since" (
  before: List<Step>,
  key: Pick,
  pick: Pick,
  since: List<Step>,
) {
  note: Step = each(:note_read(key, pick), :note_read_through(key, pick))
  var trial = Trial<Text, Int> { keys: ["", "x", "X", "xy"], values: [0] }
  for step in pile + before + [note] { trial.apply(step) }
  (own_key, condition) = copy trial.noted[trial.noted.size - 1]
  for step in since { trial.apply(step) }
  sim.allow_panics(trial.keys.size - 1)
  for passed in trial.keys {
    expect panics(trial.map, (edit mine) => mine.assume(passed, condition)) == (passed != own_key)
  }
}

test "it agrees when writes store equal values" (steps: List<Step>, pick: Pick, values: [Bool; 5]) {
  Trial { keys: four_keys, values: copy values[..] }.play(pile + steps, pick)
}

test "it agrees with Text keys and values" (steps: List<Step>, pick: Pick, values: [Text; 5]) {
  long = "x".repeat(100)
  keys: List<Text> = ["", "é", "{long}1", "{long}2"]
  Trial { keys, values: copy values[..] }.play(pile + steps, pick)
}

data Field { variable: Text, path: List<Int> }

test "it agrees with record keys, and values that are lists or none" (
  steps: List<Step>,
  pick: Pick,
  values: [List<Text>?; 5],
) {
  // Each key differs from two others in just one field.
  keys: List<Field> = [
    Field { variable: "a", path: [1] },
    Field { variable: "a", path: [1, 2] },
    Field { variable: "b", path: [1] },
    Field { variable: "b", path: [1, 2] },
  ]

  Trial { keys, values: copy values[..] }.play(pile + steps, pick)
}

// An analyzer copies its map at each branch, and then goes on with both.
type Move = fork(Pick) | step(Pick, Step)

const max_branches = 4

test "a map and its copies each go their own way" (moves: List<Move>, pick: Pick) {
  var first = Trial<Text, Text> {
    keys: ["w", "x", "y", "z"],
    values: List.filled_by(pile.size + moves.size, n => "value {n}"),
  }

  for step in pile { first.run(step) }
  var branches: List<Trial<Text, Text>> = [copy first, first]
  for move in moves {
    match move {
      :fork(from) => {
        branches.push(copy branches[Int(from) % branches.size])

        // The others have to outlive the map that they were copied from.
        if branches.size > max_branches { _ = branches.remove(0) }
      }
      :step(on, step) => branches[Int(on) % branches.size].run(step)
    }

    for branch in branches { branch.compare() }
  }

  for at, edit branch in branches { branch.settle_all(pick +% Pick(at)) }
}

// With so few values, several writes often store the one that's tested for.
type Value = Int where 0 <= it < 3

fn trial_to_follow(steps: [Step], values: [Value; 5]) -> Trial<Text, Int> {
  var trial = Trial<Text, Int> { keys: ["w", "x", "y", "z"], values: values.map(it => Int(it)) }
  for step in pile + steps { trial.apply(step) }
  trial
}

fn Trial.holds_value(self, world: [K], key: K, value: V) -> Bool {
  @value_or_none(@model.outcome(world).get(key) else -1) == value
}

// Each world in which the test is true is allowed by one of the branches, and no other world is.
fn Trial.expect_split(self, branches: [UncertainMap<K, V>], is_true: fn([K]) -> Bool) {
  allowed = branches.flat_map(branch => {
    Model { allowed: @placeholders.map(p => branch.possible_keys(p).keys()) }.worlds()
  })

  expect Set.of(allowed) == Set.of(@model.worlds().filter(world => is_true(world)))
  expect Set.of(allowed).size == allowed.size
}

test "following a test of a key leaves just the worlds in which it's true" (
  steps: List<Step>,
  values: [Value; 5],
  value: Value,
) {
  trial = trial_to_follow(steps, values)
  var last_label = 0
  for key in trial.keys {
    branches = following.where_key_holds(trial.map, key, value, edit last_label)
    trial.expect_split(branches, world => trial.holds_value(world, key, value))
  }
}

test "following a test through a placeholder leaves just the worlds in which it's true" (
  steps: List<Step>,
  values: [Value; 5],
  value: Value,
) {
  trial = trial_to_follow(steps, values)
  var last_label = 0
  for p in trial.placeholders {
    branches = following.where_pointee_holds(trial.map, p, value, edit last_label)
    trial.expect_split(branches, world => trial.holds_value(world, world[p.number], value))
  }
}

// Generated lists of steps are short, so the large trials draw theirs from a seed.

fn any_pick(edit rng: random.Rng) -> Pick { Pick(rng.below(1 << 16)) }

fn any_picks(edit rng: random.Rng, count: Size) -> List<Pick> {
  List.filled_by(count, _ => any_pick(edit rng))
}

// Certain writes are rare, since each empties a key. A narrowing names `width` keys.
fn any_step(edit rng: random.Rng, width: Size) -> Step {
  pick = any_pick(edit rng)
  match rng.below(100) {
    0 => :put(pick)
    1..=2 => :settle(pick, any_pick(edit rng))
    3..=9 => :narrow(pick, any_picks(edit rng, width))
    10..=49 => :rule_out(pick, any_pick(edit rng))
    else => :write(pick)
  }
}

fn large_trial(key_count: Size) -> Trial<Int, Int> {
  Trial {
    keys: List.filled_by(key_count, n => n),
    values: List.filled_by(2000, n => n),
    scale: :large,
  }
}

// The index's SortedMap holds up to 512 writes in a block, so this takes several.
test "it agrees when over a thousand writes contend for one key" (seed: u64) {
  set_time_limit(120s)
  var rng = random.new(seed), trial = large_trial(4)
  var order = List.filled_by(1200, n => Pick(n))
  for _ in order { trial.apply(:make([0, 1] + any_picks(edit rng, 3))) }
  rng.shuffle(edit order)
  for pick in order { trial.apply(:write(pick)) }
  expect trial.map.read(0).size == 1201
  for _ in 0..10 {
    for _ in 0..40 { trial.apply(any_step(edit rng, 4)) }
    trial.compare()
  }

  trial.apply(:assume_now(0, any_pick(edit rng)))
  trial.compare()
}

test "it agrees when placeholders have dozens of keys" (seed: u64) {
  set_time_limit(120s)
  var rng = random.new(seed), trial = large_trial(64)
  for _ in 0..6 { trial.run(:make(any_picks(edit rng, 100))) }
  trial.play(List.filled_by(100, _ => any_step(edit rng, 60)), any_pick(edit rng))
}
