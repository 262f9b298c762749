// What a read returns: the values that a key might hold, and the condition for each.

// Stands for a key that's only known to be one of several. A map numbers its placeholders from 0,
// in the order that it made them, and gives each the label that the map had at the time. Two are
// equal when both of those are.
pub type Placeholder { pub readonly number: Size, pub readonly label: Int }

pub Placeholder is Equal

Placeholder is Shown {
  fn text(self) -> Text { "#{@number}" }
}

internal fn Placeholder.new(number: Size, label: Int) -> Placeholder {
  Placeholder { number, label }
}

// Within one map, a placeholder's number is enough to identify it, and is quicker to look up.
internal type Number = Size

// One thing that a key might hold. The value is none if nothing would have been written there.
pub data Possibility<K: Key + Copy + Owned, V: Owned> { value: V?, condition: Condition<K> }

// A key that was read, and all the placeholders whose writes it might hold, newest first.
internal type Contest<K: Key + Copy + Owned> {
  internal readonly key: K,
  internal readonly contenders: List<Placeholder>,
}
  claim has_no_repeats(@contenders)

internal spec fn has_no_repeats(placeholders: [Placeholder]) -> Bool {
  every i, p in placeholders {
    every j in 0..i { placeholders[j].number != p.number }
  }
}

internal fn Contest.new(key: K, take contenders: List<Placeholder>) -> Contest<K> {
  proved require has_no_repeats(contenders)

  Contest { key, contenders }
}

// Says which placeholders have to be the key that was read, and which have to be some other key.
//
// The write at `position` wins if it hit the key and all the newer ones missed. One read's
// conditions share the contest, since a copy for each would take quadratic space.
pub type Condition<K: Key + Copy + Owned> { contest: Frozen<Contest<K>>, position: Size }
  where position <= contest.contenders.size

// There's a position for each contender, and then one more for when they all miss.
internal fn Condition.new(contest: Frozen<Contest<K>>, position: Size) -> Condition<K> {
  require position <= contest.contenders.size

  Condition { contest, position }
}

// The key that was read, or that an outcome was asked about. `assume` takes no other.
pub fn Condition.key(self) -> read K { @contest.key }

// The placeholder that has to be the key. It's none for the last possibility of a read, which is
// what the key holds if every uncertain write missed it.
pub fn Condition.hit(self) -> Placeholder? { @contest.contenders.get(@position) }

// The placeholders that have to be some other key, starting with the one that wrote last.
pub fn Condition.misses(self) -> [Placeholder] { @contest.contenders[..@position] }

// Whether the condition holds, given a test of whether a placeholder is the key that was read.
pub fn Condition.holds(self, is_the_key: fn(Placeholder) -> Bool) -> Bool {
  claim result
    == ((if @hit() is some(hit) { is_the_key(hit) } else { true })
      and every miss in @misses() { not is_the_key(miss) })

  if @hit() is some(hit) and not is_the_key(hit) { return false }

  // From the end, the search stops at the nearest one that hit the key. So no two conditions of a
  // read search the same stretch, and testing them all takes linear time.
  @misses().find_last_where(miss => is_the_key(miss)) is none
}

// Puts the condition in words, as in "if #0 is the key and #2 isn't".
Condition<K: Key + Copy + Owned> is Shown {
  fn text(self) -> Text {
    var parts = List<Text>()
    if @hit() is some(hit) { parts.push("{hit} is the key") }
    for miss in @misses() {
      parts.push(if parts.is_empty() { "{miss} isn't the key" } else { "{miss} isn't" })
    }

    if parts.is_empty() { "always" } else { "if {parts.join(" and ")}" }
  }
}
