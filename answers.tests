// Pairs each value with its condition. There's one for each contender, and then one more.
fn possibilities(contenders: List<Placeholder>, values: [Int?]) -> List<Possibility<Text, Int>> {
  contest = Frozen.of(Contest<Text>.new("x", contenders))
  List.filled_by(values.size, position => {
    Possibility { value: values[position], condition: Condition.new(contest, position) }
  })
}

// Three uncertain writes, of which #2's is the newest, to a key that held nothing.
fn three_contenders() -> List<Possibility<Text, Int>> {
  contenders: List<Placeholder> = [2, 0, 1].map(number => Placeholder { number, label: 0 })
  possibilities(contenders, [30, 20, 10, none])
}

test "a write wins if it hit the key and the newer ones missed" {
  expect three_contenders().map(each => "{each.value else 0} {each.condition}") == [
    "30 if #2 is the key",
    "20 if #0 is the key and #2 isn't",
    "10 if #1 is the key and #2 isn't and #0 isn't",
    "0 if #2 isn't the key and #0 isn't and #1 isn't",
  ]
}

test "with no contenders, the one value always holds" {
  condition = possibilities([], [7])[0].condition
  expect condition.hit() is none and condition.misses().is_empty()
  expect condition.holds(_ => true) and "{condition}" == "always"
}

test "exactly one condition holds, whichever placeholders are the key" {
  is_key = [each(false, true), each(false, true), each(false, true)]
  holding = three_contenders().filter(it => it.condition.holds(p => is_key[p.number]))
  expected: Int? = if is_key[2] {
    30
  } else if is_key[0] {
    20
  } else if is_key[1] {
    10
  } else {
    none
  }

  expect holding.size == 1 and holding[0].value == expected
}

test "testing all of a read's conditions asks about each placeholder at most twice" (
  is_key: List<Bool>,
) {
  contenders = List.filled_by(is_key.size, number => Placeholder { number, label: 0 })
  answer = possibilities(contenders, List.filled_by(is_key.size + 1, position => some(position)))
  var times_asked = List.filled(is_key.size, 0)
  holding = answer.filter(it => it.condition.holds(p => {
    times_asked[p.number] += 1
    is_key[p.number]
  }))

  expect holding.size == 1 and holding[0].value == (is_key.find(true) else is_key.size)
  expect times_asked.all(times => times <= 2)
}
