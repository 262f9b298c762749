// The placeholders that a map has made or inherited.

import ./answers { Number, Placeholder }
import ./room

internal type Placeholders<K: Key + Copy + Owned> {
  // The keys that each placeholder may still be, by its number.
  internal readonly candidates: List<Set<K>>,

  // The label that each was made under. They're kept apart from the keys because a read looks up
  // many labels and no keys. With both in one list, a large read took about a tenth longer.
  labels: List<Int>,
}
  claim @labels.size == @candidates.size
  claim every keys in @candidates { not keys.is_empty() }

internal fn Placeholders.new() -> Placeholders<K> { Placeholders { candidates: [], labels: [] } }

internal fn Placeholders.add(edit self, keys: [K], label: Int) -> Placeholder {
  proved require not keys.is_empty()

  @candidates.push(Set.of(keys))
  @labels.push(label)
  Placeholder.new(@candidates.size - 1, label)
}

internal fn Placeholders.has(self, placeholder: Placeholder) -> Bool {
  @labels.get(placeholder.number) == placeholder.label
}

// The placeholder that has this number, with the label that it was made under.
internal fn Placeholders.numbered(self, number: Number) -> Placeholder {
  proved require number < @candidates.size

  Placeholder.new(number, @labels[number])
}

internal fn Placeholders.remove_key(edit self, number: Number, key: K) {
  require number < @candidates.size and @candidates[number].size > 1

  edit keys = @candidates[number]
  keys.swap_remove(key)
  room.trim(edit keys)
}
