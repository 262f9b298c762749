// A trial takes the same steps in a map and in the model, and compares all of their answers.

import uncertain { Condition, NoKeyLeft, Outcome, Placeholder, UncertainMap }

import ./model { Model, Target }

// Chooses one of a trial's keys, or one of the placeholders that have been made so far.
pub type Pick = u16

pub type Step =
  | make(List<Pick>)
  | put(Pick)
  | write(Pick)
  | narrow(Pick, List<Pick>)
  | settle(Pick, Pick)
  | rule_out(Pick, Pick)
  | set_label(Int)

  // These pick a key, or a placeholder to read through, and then one of the answer's conditions.
  | assume_now(Pick, Pick)
  | note_read(Pick, Pick)
  | note_read_through(Pick, Pick)

  // This picks one of the conditions that have been noted, however stale it is.
  | assume_noted(Pick)

// With four keys, a small trial can have 4^5 choices, and each is tried after every step.
pub table Scale | max_placeholders: Int {
  small         | 5
  large         | 2000
}

// Reading through each of a thousand placeholders after every step would take too long.
const max_read_through = 6

pub data Trial<K: Key + Copy + Owned, V: Equal + Copy + Owned> {
  keys: List<K>,

  // The writes store these in turn, and start again if they run out.
  values: List<V>,
  scale: Scale = :small,
  map: UncertainMap<K, V> = UncertainMap.new(),
  placeholders: List<Placeholder> = [],
  noted: List<(K, Condition<K>)> = [],
  model: Model<K> = Model {},
}

fn Trial.key(self, pick: Pick) -> K { @keys[Int(pick) % @keys.size] }
fn Trial.value(self, position: Int) -> V { @values[position % @values.size] }

pub fn Trial.value_or_none(self, position: Int) -> V? {
  if position < 0 { none } else { some(@value(position)) }
}

fn Trial.picked(self, pick: Pick) -> Int? {
  if @placeholders.is_empty() { none } else { Int(pick) % @placeholders.size }
}

pub fn Trial.run(edit self, step: Step) {
  before = @keys.map(key => @map.read(key).map(it => it.value))
  before_through = @placeholders.map(p => @map.read_through(p))
  @apply(step)
  @compare()

  // Narrowing never adds a possibility, not even one whose value was there already.
  if step is :narrow(_, _)
      | :settle(_, _)
      | :rule_out(_, _)
      | :assume_now(_, _)
      | :assume_noted(_) {
    for at, key in @keys {
      after = @map.read(key)
      expect after.size <= before[at].size and after.all(it => before[at].has(it.value))
    }

    for number, p in @placeholders {
      expect is_pruned_from(before_through[number], @map.read_through(p))
    }
  }
}

// Whether dropping some outcomes, and some keys of the others, can turn one answer into the other.
fn is_pruned_from<K: Key + Copy + Owned, V: Equal + Copy + Owned>(
  before: [Outcome<K, V>],
  after: [Outcome<K, V>],
) -> Bool {
  var matched = 0
  for earlier in before {
    now = after.get(matched) else break
    if now.value == earlier.value and earlier.keys().has_all(now.keys()) { matched += 1 }
  }

  matched == after.size
}

pub fn Trial.apply(edit self, step: Step) {
  match step {
    :make(picks) => @make(picks.map(pick => @key(pick)))
    :put(pick) => {
      @map.put(@key(pick), @value(@model.writes.size))
      @model.writes.push(:known(@key(pick)))
    }
    :write(pick) => if @picked(pick) is some(number) {
      @map.write(@placeholders[number], @value(@model.writes.size))
      @model.writes.push(:through(number))
    }
    :narrow(pick, key_picks) => {
      keys = key_picks.map(key_pick => @key(key_pick))
      @narrow(pick, key => keys.has(key), (edit map, p) => map.narrow(p, keys))
    }
    :settle(pick, key_pick) => {
      only = @key(key_pick)
      @narrow(pick, key => key == only, (edit map, p) => map.settle(p, only))
    }
    :rule_out(pick, key_pick) => {
      out = @key(key_pick)
      @narrow(pick, key => key != out, (edit map, p) => map.rule_out(p, out))
    }

    // The model has no labels, since they mustn't change any answer.
    :set_label(label) => @map.set_label(label)
    :assume_now(key_pick, pick) => {
      key = @key(key_pick)
      possibility = one_of(@map.read(key), pick)
      @assume(key, possibility.condition)
      expect @map.read(key).map(it => (it.value, "{it.condition}"))
        == [(possibility.value, "always")]
    }
    :note_read(key_pick, pick) => {
      key = @key(key_pick)
      @noted.push((key, one_of(@map.read(key), pick).condition))
    }
    :note_read_through(through, pick) => if @picked(through) is some(number) {
      answer = @map.read_through(@placeholders[number])
      conditions = answer.flat_map(outcome => {
        @keys.filter_map(key => outcome.condition(key).map(condition => (key, condition)))
      })

      @noted.push(one_of(conditions, pick))
    }
    :assume_noted(pick) => if not @noted.is_empty() {
      (key, condition) = one_of(@noted, pick)
      @assume(key, condition)
    }
  }
}

fn one_of<T: Copy>(items: [T], pick: Pick) -> T { items[Int(pick) % items.size] }

fn Trial.assume(edit self, key: K, condition: Condition<K>) {
  before = if @scale is :small { some(@model.choices()) } else { none }
  is_accepted = @model.assume(key, condition)
  if is_accepted {
    @map.assume(key, condition)
  } else {
    expect @map.assume(key, condition) fails NoKeyLeft {}
  }

  // The steps leave just the choices that meet the condition, and are refused only if none does.
  choices = before else return
  meeting = choices.filter(choice => condition.holds(p => choice[p.number] == key))
  expect is_accepted == not meeting.is_empty()
  if is_accepted { expect @model.choices() == meeting }
}

fn Trial.make(edit self, keys: [K]) {
  if keys.is_empty() {
    expect @map.placeholder(keys) fails NoKeyLeft {}
  } else if @placeholders.size < @scale.max_placeholders {
    @placeholders.push(@map.placeholder(keys))
    @model.allowed.push(@keys.filter(key => keys.has(key)))
  }
}

fn Trial.narrow(
  edit self,
  pick: Pick,
  should_keep: fn(K) -> Bool,
  call: fn(edit UncertainMap<K, V>, Placeholder) fails NoKeyLeft,
) {
  number = @picked(pick) else return
  if @model.keep(number, should_keep) {
    call(edit @map, @placeholders[number])
  } else {
    expect call(edit @map, @placeholders[number]) fails NoKeyLeft {}
  }
}

pub fn Trial.compare(self) {
  for number, placeholder in @placeholders {
    allowed = @model.allowed[number]
    expect @map.owns(placeholder)
    expect @map.possible_keys(placeholder) == Set.of(allowed)
    expect @map.settled_key(placeholder) == if allowed.size == 1 { allowed.first() } else { none }
  }

  // A small trial does both, which shows that the search agrees with the choices.
  @compare_with_search()
  for p in @placeholders.first_items(max_read_through) { @compare_through_with_search(p) }
  if @scale is :small { @compare_under_every_choice() }
}

fn Trial.compare_with_search(self) {
  var held = Set<K>(), kept = Set<Int>(), is_decided = true
  for key in @keys {
    offered = @model.search_back(key)
    possibilities = @map.read(key)
    expect possibilities.map(it => it.value) == offered.map(position => @value_or_none(position))

    contenders = possibilities[offered.size - 1].condition.misses()
    expect contenders.map(p => Target<K>.through(p.number))
      == offered[..offered.size - 1].map(position => @model.writes[position])

    expect contenders.all(p => p == @placeholders[p.number])
    expect possibilities.filter_map(it => it.condition.hit()) == contenders

    kept.extend(offered.filter(position => position >= 0))
    if offered[0] >= 0 { held.add(key) }
    if offered.size > 1 { is_decided = false }
  }

  expect @map.keys() == held and @map.write_count() == kept.size
  expect (@map.to_map() is not none) == is_decided
}

// Under each key, the outcomes are what a search finds if the placeholder is settled to that key.
fn Trial.compare_through_with_search(self, placeholder: Placeholder) {
  var supposed = copy @model, offered_under = Map<K, List<Int>>(), keys_of = Map<Int, Set<K>>()
  for key in @model.allowed[placeholder.number] {
    supposed.allowed[placeholder.number] = [key]
    offered_under[key] = supposed.search_back(key)
    for position in offered_under[key] { keys_of.get_or_insert(position, Set()).add(key) }
  }

  positions = keys_of.keys().sorted().reversed()
  answer = @map.read_through(placeholder)
  expect answer.map(it => it.value) == positions.map(position => @value_or_none(position))
  expect answer.map(it => it.keys()) == positions.map(position => keys_of[position])
  for key in @keys {
    conditions = answer.filter_map(it => it.condition(key))
    offered = offered_under.get(key) else {
      expect conditions.is_empty()
      continue
    }

    expect answer.all(it => it.keys().has(key) == (it.condition(key) is not none))
    contenders = offered[..offered.size - 1].map(position => @written_through(position))
    for i, condition in conditions {
      expect condition.hit() == contenders.get(i) and condition.misses().size == i

      // Comparing all of a crowded key's misses would be quadratic.
      if i < 20 or i == contenders.size { expect condition.misses() == contenders[..i] }
    }
  }
}

fn Trial.written_through(self, position: Int) -> Placeholder {
  :through(number) = @model.writes[position] else panic("it went through a placeholder")
  @placeholders[number]
}

fn Trial.compare_under_every_choice(self) {
  choices = @model.choices()
  last_writes = choices.map(choice => @model.last_writes(choice))
  for key in @keys { @compare_read(key, choices, last_writes) }
  for p in @placeholders { @compare_read_through(p, choices, last_writes) }
  expect @map.keys() == Set.of(last_writes.flat_map(it => it.keys()))

  // The writes that are kept are just those that some choice shows.
  expect @map.write_count() == Set.of(last_writes.flat_map(it => it.values())).size

  is_decided = last_writes.all(it => it == last_writes[0])
  contents = Map.of_pairs(last_writes[0].map((key, position) => (key, @value(position))))
  expect @map.to_map() == if is_decided { some(contents) } else { none }
}

fn Trial.compare_read(self, key: K, choices: [List<K>], last_writes: [Map<K, Int>]) {
  possibilities = @map.read(key)

  // There's one for each write that can be the key's last, newest first, and nothing else.
  last_at_key = last_writes.map(it => it.get(key) else -1)
  offered = Set.of(last_at_key).keys().sorted().reversed()
  expect possibilities.map(it => it.value) == offered.map(position => @value_or_none(position))

  // Under each choice exactly one condition holds, and it's that of the true last write.
  for at, choice in choices {
    for i, possibility in possibilities {
      holds = possibility.condition.holds(p => choice[p.number] == key)
      expect holds == (offered[i] == last_at_key[at])
    }
  }
}

fn Trial.compare_read_through(
  self,
  placeholder: Placeholder,
  choices: [List<K>],
  last_writes: [Map<K, Int>],
) {
  answer = @map.read_through(placeholder)

  // There's one for each write that can be the last at the placeholder's key, newest first.
  last_at_key = List.filled_by(choices.size, at => {
    last_writes[at].get(choices[at][placeholder.number]) else -1
  })

  offered = Set.of(last_at_key).keys().sorted().reversed()
  expect answer.map(it => it.value) == offered.map(position => @value_or_none(position))

  // Each holds for just the choices that make its write the last, and has those choices' keys.
  for i, outcome in answer {
    var keys = Set<K>()
    for at, choice in choices {
      expect outcome.holds(p => choice[p.number]) == (offered[i] == last_at_key[at])
      if offered[i] == last_at_key[at] { keys.add(choice[placeholder.number]) }
    }

    expect outcome.keys() == keys
  }
}

// Settles what's left, and holds the contents to the one choice's ordinary map.
pub fn Trial.settle_all(edit self, pick: Pick) {
  for number in 0..@placeholders.size {
    allowed = @model.allowed[number]
    key = allowed[(Int(pick) + number) % allowed.size]
    @run(:settle(Pick(number), Pick(@keys.find(key) else panic("it's one of the trial's keys"))))
  }

  expect @map.to_map() is not none
  @compare_under_every_choice()
}

pub fn Trial.play(take self, steps: [Step], pick: Pick) {
  for step in steps { @run(step) }
  @settle_all(pick)
}

// Generated steps seldom pile up writes before they narrow, so most tests start with this pile.
pub const pile: List<Step> = [
  :make([0, 1, 2]),
  :make([0, 1, 3]),
  :set_label(-1),
  :make([0, 2, 3]),
  :set_label(2),
  :make([1, 2, 0]),
  :write(2),
  :write(0),
  :write(3),
  :write(1),
]
