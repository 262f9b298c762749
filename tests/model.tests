// A slow model of the map, in the spec's own words. It keeps every write, and tries each choice of
// keys for the placeholders by giving the writes to an ordinary map. Where there are too many
// choices, it searches back through the writes instead.

import uncertain { Condition }

pub type Target<K: Key + Copy + Owned> = known(K) | through(Int)

// It knows a write by its position, so that two writes of an equal value can be told apart.
pub data Model<K: Key + Copy + Owned> { allowed: List<List<K>> = [], writes: List<Target<K>> = [] }

pub fn Model.choices(self) -> List<List<K>> {
  var choices: List<List<K>> = [[]]
  for keys in @allowed {
    choices = choices.flat_map(choice => keys.map(key => choice + [key]))
  }

  choices
}

// The position of each key's last write.
pub fn Model.last_writes(self, choice: [K]) -> Map<K, Int> {
  var last_writes = Map<K, Int>()
  for position, target in @writes {
    match target {
      :known(key) => last_writes[key] = position
      :through(number) => last_writes[choice[number]] = position
    }
  }

  last_writes
}

// The positions of the writes that can be a key's last, newest first. The list ends with one that
// certainly went there, or else with -1.
pub fn Model.search_back(self, key: K) -> List<Int> {
  var found = List<Int>(), has_missed = List.filled(@allowed.size, false)
  for position, target in reverse @writes {
    match target {
      :known(known) => if known == key { return found + [position] }
      :through(number) => if not has_missed[number] and @allowed[number].has(key) {
        if @allowed[number].size == 1 { return found + [position] }
        found.push(position)

        // An older write can only show if this one went elsewhere.
        has_missed[number] = true
      }
    }
  }

  found + [-1]
}

// Returns false, and changes nothing, if no key would be left.
pub fn Model.keep(edit self, number: Int, should_keep: fn(K) -> Bool) -> Bool {
  left = @allowed[number].filter(key => should_keep(key))
  if left.is_empty() { return false }
  @allowed[number] = left
  true
}

// Takes the steps that a condition stands for. Returns false, and changes nothing, if one of them
// would leave no key.
pub fn Model.assume(edit self, key: K, condition: Condition<K>) -> Bool {
  var tried = copy self
  if condition.hit() is some(hit) and not tried.keep(hit.number, k => k == key) { return false }
  for miss in condition.misses() {
    if not tried.keep(miss.number, k => k != key) { return false }
  }

  @allowed = tried.allowed
  true
}
