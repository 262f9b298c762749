# uncertain
A map that accepts writes through placeholders whose key is only known to be one of several, and sharpens its answers as those keys are pinned down. It suits an analyzer that sees a write through a pointer to either of two variables, or a clerk with a smudged identifier.

Add it to a Stet program with `stet add PATH/TO/THIS/FOLDER local/uncertain`.

```stet
import local/uncertain { UncertainMap }

fn main() {
  var variables = UncertainMap<Text, Int>.new()
  variables.put("x", 1)
  pointer = variables.placeholder(["x", "y"])
  variables.write(pointer, 2)

  // Prints "2 if #0 is the key", and then "1 if #0 isn't the key".
  for possibility in variables.read("x") {
    if possibility.value is some(value) { Console.print("{value} {possibility.condition}") }
  }

  // Prints "x=1 y=2".
  variables.settle(pointer, "y")
  if variables.to_map() is some(contents) { Console.print("x={contents["x"]} y={contents["y"]}") }
}
```

demo/main.stet is a longer example. Build it with `stet build demo/main.stet -o tmp/demo`, and run `tmp/demo`.

## Calls
| Call | What it does |
|-|-|
| `placeholder(keys)` | Makes a placeholder that may be any of the keys. |
| `put(key, value)` | Writes to a known key. |
| `write(placeholder, value)` | Writes to whichever key the placeholder turns out to be. |
| `read(key)` | Lists what the key might hold, newest write first. |
| `read_through(placeholder)` | Lists what the placeholder's key might hold, whichever key it is, newest write first. |
| `narrow(placeholder, keys)` | Keeps only those of the placeholder's keys that are in the list. |
| `rule_out(placeholder, key)` | Says that it isn't this key. |
| `settle(placeholder, key)` | Says that it is this key. |
| `assume(key, condition)` | Says that a condition from a read of this key holds. It stands for one write, and not for its value. |
| `possible_keys(placeholder)`, `settled_key(placeholder)` | Give the keys that it may still be, and its key if only one is left. |
| `keys()` | Gives the keys that might hold a value. |
| `to_map()` | Gives the contents as an ordinary Map, or none while a write to an unknown key is being kept. |
| `write_count()` | Counts the writes that are being kept. |
| `label`, `set_label(label)` | Give and set the map's label, which is any Int, and 0 at first. |
| `owns(placeholder)` | Says whether the placeholder equals one that the map made, or inherited by being copied. |

A call that would leave a placeholder with no key fails with `NoKeyLeft`, and changes nothing. Every call that takes a placeholder, but `owns`, panics if the map doesn't own it, and so does `assume` for each one that its condition names. `assume` also panics if it isn't given the condition's own key.

Each possibility from `read` has a `value`, which is none if nothing would have been written to the key, and a `condition`. Their types are `Possibility<K, V>` and `Condition<K>`. A condition's `key()` is the key that was read, its `hit()` is the placeholder that has to be the key, if there is one, and its `misses()` are those that have to be some other key. `holds(is_the_key)` evaluates it. A placeholder's `number` counts from 0, so a list can hold your own names for them.

## Reading through a placeholder
For a load such as `z = *p`, use `read_through`. Reading each of the placeholder's keys and joining the answers would offer values that can't happen, such as the 1 and the 5 below.

```stet
import local/uncertain { UncertainMap }

fn main() {
  var variables = UncertainMap<Text, Int>.new()
  variables.put("x", 1)
  variables.put("y", 5)
  p = variables.placeholder(["x", "y"])
  variables.write(p, 2)
  q = variables.placeholder(["y", "z"])
  variables.write(q, 3)

  // Prints "3 under y if #1 is the key", "2 under x always" and "2 under y if #1 isn't the key".
  answer = variables.read_through(p)
  for outcome in answer {
    for key in outcome.keys().keys().sorted() {
      if outcome.value is some(value) and outcome.condition(key) is some(condition) {
        Console.print("{value} under {key} {condition}")
      }
    }
  }

  // Suppose that p is x and q is y.
  holding = answer.map(outcome => outcome.holds(other => if other == p { "x" } else { "y" }))
  Console.print("{holding}")  // [false, true]
}
```

There's one outcome for each write that the key might hold, however many keys it may be under. If the key might hold nothing, one last outcome has no value. The answer stays as it is when the map changes.

| An outcome's | Gives |
|-|-|
| `value` | The value, or none if nothing would have been written. |
| `keys()` | Those of the placeholder's keys under which it can happen, in no promised order. |
| `condition(key)` | What the other placeholders have to be, supposing that this one is that key. It's none for a key that isn't the outcome's. |
| `holds(key_of)` | Whether the whole outcome holds, given a function from a placeholder to its key. |

A condition is of the kind that `read` gives, and never names the placeholder that was read through. So it has no hit if the write went through that one, through a settled one, or to a known key.

## Assuming a condition
When you learn which write a key holds, give that possibility's condition back to the map. `assume` settles its hit to the key, if it has one, and then rules the key out for each of its misses.

**A condition stands for one write, and not for its value.** Values are never compared, so a read lists 2 twice if two writes stored it. Assuming one of those loses the cases where the other is the key's last write, and assuming both is refused. If all that you know is the value, as in `if (x == 2)`, follow the test as shown below.

```stet
import local/uncertain { UncertainMap }

fn main() {
  var variables = UncertainMap<Text, Int>.new()
  variables.put("x", 1)
  variables.write(variables.placeholder(["x", "y"]), 2)
  variables.write(variables.placeholder(["x", "z"]), 3)

  // x may hold 3, 2 or 1. It holds 2 "if #0 is the key and #1 isn't".
  answer = variables.read("x")
  variables.assume("x", answer[1].condition)

  // Prints "x=2 z=3".
  if variables.to_map() is some(contents) { Console.print("x={contents["x"]} z={contents["z"]}") }
}
```

- Pass the key that was read, or that the outcome's condition was asked for. Any other key panics, even if the condition is "always" or would have been refused.
- The condition may come from an earlier read, or from a copy of the map. It speaks only of placeholders, so writes that were made since still count, and the key may hold one of those.
- A step that says what's already known does nothing, and so does assuming "always". If any step would leave a placeholder with no key, the call fails with `NoKeyLeft` and takes none of them.
- **An outcome's `condition(key)` is safe to assume only where the placeholder that was read through is that key,** so `settle` it to that key first. The condition doesn't name that placeholder, and would otherwise narrow the others in the cases where it's some other key too.

### Following `if (x == 2)`
Make one copy of the map for each possibility with that value, and assume its condition there. Between them, the copies allow just the choices of keys under which the test is true, so go on with them all. If there are none, the branch can't happen. For the `else` branch, do the same with the other possibilities, including one with no value.

```stet
import local/uncertain { UncertainMap }

type Variables = UncertainMap<Text, Int>

// Each copy gets a label of its own, as "Branching and going back" explains.
fn where_key_holds(
  map: Variables,
  key: Text,
  value: Int,
  edit last_label: Int,
) -> List<Variables> {
  var branches = List<Variables>()
  for possibility in map.read(key) {
    if possibility.value != value { continue }
    var branch = copy map
    last_label += 1
    branch.set_label(last_label)
    branch.assume(key, possibility.condition)
    branches.push(branch)
  }

  branches
}

fn main() {
  var variables = Variables.new(), last_label = 0
  variables.put("x", 2)
  variables.write(variables.placeholder(["x", "y"]), 2)

  // Prints "x=2", and then "x=2 y=2".
  for branch in where_key_holds(variables, "x", 2, edit last_label) {
    if branch.to_map() is some(contents) {
      Console.print(contents.map((key, value) => "{key}={value}").sorted().join(" "))
    }
  }
}
```

### Following `if (*p == 2)`
Make a copy for each key of each outcome with that value. In it, settle the placeholder to that key, and assume the outcome's condition for that key. Again the copies between them allow just the choices under which the test is true. Below, assuming the 2's condition for y in the map itself would settle q to z, although p = x with q = y gives 2 as well.

```stet
import local/uncertain { Placeholder, UncertainMap }

type Variables = UncertainMap<Text, Int>

fn where_pointee_holds(
  map: Variables,
  pointer: Placeholder,
  value: Int,
  edit last_label: Int,
) -> List<Variables> {
  var branches = List<Variables>()
  for outcome in map.read_through(pointer) {
    if outcome.value != value { continue }
    for key in outcome.keys() {
      condition = outcome.condition(key) else panic("each of its keys has a condition")
      var branch = copy map
      last_label += 1
      branch.set_label(last_label)
      branch.settle(pointer, key)
      branch.assume(key, condition)
      branches.push(branch)
    }
  }

  branches
}

fn keys_of(map: Variables, placeholder: Placeholder) -> Text {
  map.possible_keys(placeholder).keys().sorted().join(" or ")
}

fn main() {
  var variables = Variables.new(), last_label = 0
  variables.put("x", 1)
  p = variables.placeholder(["x", "y"])
  q = variables.placeholder(["y", "z"])
  variables.write(p, 2)
  variables.write(q, 3)

  // Prints "p is x, and q is y or z", and then "p is y, and q is z".
  branches = where_pointee_holds(variables, p, 2, edit last_label)
  lines = branches.map(branch => "p is {keys_of(branch, p)}, and q is {keys_of(branch, q)}")
  for line in lines.sorted() { Console.print(line) }
}
```

## Branching and going back
A placeholder keeps the `label` that its map had when it was made, and two are equal exactly when their numbers and their labels both are. So one that was made before a copy works on both sides, whatever their labels become.

**Two maps that make a placeholder of the same number under the same label can't be told apart.** Each silently takes the other's for its own, and gives wrong answers. A copy starts with its source's label, and every new map with 0, so that's what happens unless you set one.

Give a map a label that no other has used each time that you branch, go back to a saved copy or start another map. Count the labels outside the maps, since `map.label + 1` would repeat whenever you went back.

```stet
import local/uncertain { UncertainMap }

fn main() {
  var last_label = 0
  var map = UncertainMap<Text, Int>.new()
  early = map.placeholder(["x", "y"])
  saved = copy map

  // Branch. The original keeps its label, and the copy gets a new one.
  var branch = copy map
  last_label += 1
  branch.set_label(last_label)
  p = map.placeholder(["x", "y"])
  q = branch.placeholder(["u", "v"])
  Console.print("{branch.owns(early)} {branch.owns(p)} {branch.owns(q)}")  // true false true

  // Go back. The saved copy has the label that p was made under, so it needs a new one too.
  map = saved
  last_label += 1
  map.set_label(last_label)
  r = map.placeholder(["x", "z"])
  Console.print("{map.owns(early)} {map.owns(p)} {map.owns(r)}")  // true false true
}
```

## Costs
No call but `keys` and `to_map` looks at the whole map. `write`, `narrow` and `settle` take a step for each of the placeholder's keys, `placeholder` and `narrow` one for each key in their list, `read` one for each possibility, and `put` and `rule_out` just one. A call also takes a step for each older write that it hides, and a step may search the writes to one key. These are averages, since a table sometimes has to grow or shrink. `set_label` and `owns` take constant time. `read` and `to_map` copy the values that they return, and a read's conditions share one copy of the key. Calling `holds` on all of a read's conditions takes a step or two for each, but listing or printing them all is quadratic, since each names the placeholders before it. A million placeholders that contend for one key are made, written, read and settled in about a second, and take about 600 MB (test/scale.stet).

`read_through` takes a step for each of the placeholder's keys and for each condition that it returns, and then sorts the outcomes. It doesn't look at the writes that the placeholder's own write hides, and it copies each outcome's value once. Calling `holds` on all of an answer's outcomes takes time in proportion to its conditions, and an outcome's `keys` takes a step for each. Storing and loading through each of 200,000 placeholders, and then reading all of those writes through one more, takes about a quarter of a second (test/scale.stet).

`assume` costs what its `settle` and its `rule_out`s would: a step for each of the hit's keys, one for each miss, and one for each older write that it hides. A refusal takes at most a step for each placeholder that the condition names. Making 200,000 placeholders, writing through each and assuming a condition for each, or one condition for them all, takes about a quarter of a second or less (test/scale.stet).

A discarded write's value is dropped at once, which frees whatever it owns, such as a Text's bytes. Its slot in the map, which is where a number or an array is stored, is reused, or given back once over half of the uncertain writes have gone. So a map has room for at most four times as many values as the writes that it keeps now, however many it once had. Of 200,000 writes of 4 KB arrays, which take over a gigabyte, about 20 MB stays in use once all but one are discarded, and that's for their placeholders (test/memory.stet).

A placeholder's remaining keys are kept for as long as the map is, even if nothing uses it any more, and the room for its other keys is given back as it's narrowed. So a copy of a map costs about as much as if its placeholders had started with the keys that they have now. A key that many writes once contended for can keep some kilobytes until they're all gone, which a copy doesn't pay for.

## What's proved
These hold after any sequence of calls with the map's own placeholders. A *choice* gives each placeholder one of the keys that it has left. Under a choice, a key's *true value* is what an ordinary map would hold there after the same writes in order.

**Reading a key**
- Under every choice, exactly one possibility's condition holds, and it has the true value. So the true value is always among those returned.
- Every possibility can really happen. They come newest write first, and no write comes twice.
- A condition's `key()` is the key that was read. It names only the map's own placeholders, and only those that may or may not be that key.
- Only the last possibility has no hit. Each one's misses are the hits of those before it.

**Reading through a placeholder**
- Under every choice, exactly one outcome holds, and it has the true value of the placeholder's key.
- Every outcome has at least one key, and can really happen under each of them.
- An outcome holds just when its write is the last to the placeholder's key. The outcome with no value holds just when nothing was written there.
- Outcomes come newest write first, with that one last, and no write comes twice.
- An outcome's condition for a key has that `key()`. It names only the map's other placeholders, and only those that may or may not be that key.

**Narrowing,** by `narrow`, `settle`, `rule_out` or `assume`
- It never adds a value to any read, an outcome to any read through a placeholder, or a key to an outcome.
- `narrow`, `settle` and `rule_out` drop just the keys that they're told to. `assume` drops just the choices that don't meet its condition.
- It's refused exactly when no choice would be left, and then changes nothing. It never adds or reorders a write.
- Assuming a possibility that you've just read is never refused. A read of that key then gives just its value, with no hit and no misses.

**The whole map**
- `keys` gives just the keys that hold a value under some choice.
- A write is kept only while some choice makes it a key's last write. `write_count` counts just those writes.
- Whenever `to_map` gives the contents, they're the true values. It gives none exactly when a kept write went through a placeholder that isn't settled, so never once they're all settled.
- No index or lookup in the package's own code can fail.

**Placeholders and labels**
- A placeholder starts with just the keys in its list. `possible_keys` gives those that it has left, and `settled_key` gives its key exactly when one is left.
- A placeholder gets the next number and its map's label. Two are equal exactly when their numbers and labels are, whichever maps made them.
- A new map owns nothing. Making a placeholder adds just that one, which it didn't own before, and no other call changes what it owns. `owns` never panics.
- The label starts at 0, and only `set_label` changes it. That changes no answer from `read`, `read_through`, `keys`, `to_map`, `write_count`, `owns`, `possible_keys` or `settled_key`.

The `holds` of a condition or an outcome, and an outcome's `keys`, are proved to agree with the hits and misses that the rules above speak of.

### Where the proofs stop
- They cover three kinds of map: from Int to Int, from Text to Text, and from a record with two fields to a list of Text (proved.stet). Other types run the same code.
- They trust Stet's own libraries, parts of which aren't proved.
- They're about calls that return, and say nothing about time or memory.
- They can't know what you meant. Another map's placeholder counts as this map's own if it has the same number and label as one, and `assume` can't tell whether you've settled the placeholder that an outcome was read through.

## What's checked at run time
A call that takes a placeholder, other than `owns`, panics if the map doesn't own it. `assume` panics unless it's given its condition's `key()`, and checks that and all of the condition's placeholders before it changes or refuses anything. The count of writes panics if it passes 63 bits.

## What's only tested
- **Other types, and copies.** tests/model.tests compares every call with a model that keeps every write and tries every choice of keys. It has equal values, Text and record keys, values that own memory, labels that change, conditions that have gone stale or are given the wrong key, and maps that go on changing beside their copies. With over a thousand writes to one key, or placeholders with dozens of keys, the model searches back through its writes instead.
- **The form of an outcome's conditions.** What they mean is proved. That their misses come newest first and once each, and that through a settled placeholder they're the ones that `read` gives, is only tested (tests/model.tests and tests/read_through.tests).
- **Whole families of maps.** The proofs are about one or two maps at a time. tests/branches.tests copies, replaces and labels maps at random, and offers every placeholder to every map. So long as no two make placeholders under the same label, each has to accept just those that it made or inherited, and panic at the rest.
- **Freeing.** tests/freeing.tests checks that a value is dropped in the very call after which no read could return it, with values that can't be copied. tests/room.tests draws bursts of calls, and checks that the room for values is at most four times the writes that are kept. test/memory.stet discards nearly all of 200,000 arrays in each of four ways, and fails if 100 MB is still in use.
- **Costs.** tests/costs.tests counts each call's steps and allocated bytes at two sizes, and fails if they grow much faster than Costs says, if a contending placeholder allocates over 1,000 bytes, if an outcome's value or a read's key is copied twice, or if a write that keeps coming and going moves the others. tests/room.tests compares a copy of a narrowed map with a copy of one that knew its keys from the start. test/scale.stet runs a million, or 200,000 for `read_through`, `assume` and a write that comes and goes beside large ones, and fails at about twenty times the usual CPU time. The 600 MB was measured by hand.
- **Following a test.** tests/model.tests runs both of the functions that are shown above on drawn maps. Each choice of keys under which the test is true has to be allowed by exactly one of the copies, and no other choice by any.
- **This page's examples.** test/readme.stet runs each in a program that has added the package, and fails if one draws a warning from `stet check` or doesn't print what its comments say. A program that makes every call mustn't draw one either.
- **The wording** of conditions and of `NoKeyLeft` has example tests.
