# uncertain
This package is a map that you can write to before you know the key. A program analyzer may see a write through a pointer that could mean either of two variables, and a clerk may see an update with a smudged identifier. The map records such a write against a *placeholder*, which stands for one of several keys. A read lists the values that a key might hold, with the condition for each, and the list gets shorter as you learn which keys the placeholders are.

Add it to a Stet program with `stet add PATH/TO/THIS/FOLDER local/uncertain`. It needs no permissions. This program writes through a placeholder, reads a key, and then settles the placeholder.

```stet
import local/uncertain { UncertainMap }

fn main() {
  var variables = UncertainMap<Text, Int>.new()
  variables.put("x", 1)
  pointer = variables.placeholder(["x", "y"])
  variables.write(pointer, 2)

  // Prints "2 if #0 is the key", and then "1 if #0 isn't the key".
  for possibility in variables.read("x") {
    if possibility.value is some(value) { Console.print("{value} {possibility.condition}") }
  }

  // Prints "x=1 y=2".
  variables.settle(pointer, "y")
  if variables.to_map() is some(contents) { Console.print("x={contents["x"]} y={contents["y"]}") }
}
```

demo/main.stet is a longer example. Build it with `stet build demo/main.stet -o tmp/demo`, and run `tmp/demo`.

## Calls
| Call | What it does |
|-|-|
| `placeholder(keys)` | Makes a placeholder that may be any of the keys. |
| `put(key, value)` | Writes to a known key. |
| `write(placeholder, value)` | Writes to whichever key the placeholder turns out to be. |
| `read(key)` | Lists what the key might hold, newest write first. |
| `read_through(placeholder)` | Lists what the placeholder's key might hold, whichever key it is, newest write first. |
| `narrow(placeholder, keys)` | Keeps only those of the placeholder's keys that are in the list. |
| `rule_out(placeholder, key)` | Says that it isn't this key. |
| `settle(placeholder, key)` | Says that it is this key. |
| `assume(key, condition)` | Says that a condition from a read of this key holds. It stands for one write, and not for its value. |
| `possible_keys(placeholder)`, `settled_key(placeholder)` | Give the keys that it may still be, and its key if only one is left. |
| `keys()` | Gives the keys that might hold a value. |
| `to_map()` | Gives the contents as an ordinary Map, or none while a write to an unknown key is being kept. |
| `write_count()` | Counts the writes that are being kept. |
| `label`, `set_label(label)` | Give and set the map's label, which is any Int, and 0 at first. |
| `owns(placeholder)` | Says whether the placeholder equals one that the map made, or inherited by being copied. |

A call that would leave a placeholder with no key fails with `NoKeyLeft`, and changes nothing. Every call that takes a placeholder, but `owns`, panics if the map doesn't own it. `assume` panics if its condition names such a placeholder, or was read for another key, and it checks both before it changes or refuses anything.

A read gives a list of `Possibility<K, V>`. Each has a `value`, which is none if nothing would have been written to the key, and a `condition`, which is a `Condition<K>`.

| A condition's | Gives |
|-|-|
| `key()` | The key that was read. |
| `hit()` | The placeholder that has to be that key. A read's last possibility has none. |
| `misses()` | The placeholders that have to be some other key. In a read, they're the hits of the possibilities before it, in order. |
| `holds(is_the_key)` | Whether it holds, given a function that says whether a placeholder is that key. |

A placeholder's `number` counts from 0 with no gaps, so a list can hold your own names for them.

A *choice*, on this page and in the code, is one way that the placeholders could turn out: it gives each of them one of the keys that it has left.

## Reading through a placeholder
For a load such as `z = *p`, use `read_through`. Reading each of the placeholder's keys and joining the answers would offer values that can't happen, such as the 1 and the 5 below.

```stet
import local/uncertain { UncertainMap }

fn main() {
  var variables = UncertainMap<Text, Int>.new()
  variables.put("x", 1)
  variables.put("y", 5)
  p = variables.placeholder(["x", "y"])
  variables.write(p, 2)
  q = variables.placeholder(["y", "z"])
  variables.write(q, 3)

  // Prints "3 under y if #1 is the key", "2 under x always" and "2 under y if #1 isn't the key".
  answer = variables.read_through(p)
  for outcome in answer {
    for key in outcome.keys().keys().sorted() {
      if outcome.value is some(value) and outcome.condition(key) is some(condition) {
        Console.print("{value} under {key} {condition}")
      }
    }
  }

  // Suppose that p is x and q is y.
  holding = answer.map(outcome => outcome.holds(other => if other == p { "x" } else { "y" }))
  Console.print("{holding}")  // [false, true]
}
```

There's one outcome for each write that the key might hold, however many keys it may be under. If the key might hold nothing, one last outcome has no value. The answer stays as it is when the map changes.

| An outcome's | Gives |
|-|-|
| `value` | The value, or none if nothing would have been written. |
| `keys()` | Those of the placeholder's keys under which it can happen, in no promised order. |
| `condition(key)` | What the other placeholders have to be, supposing that this one is that key. It's none for a key that isn't the outcome's. |
| `holds(key_of)` | Whether the whole outcome holds, given a function from a placeholder to its key. |

A condition is of the kind that `read` gives, and never names the placeholder that was read through. So it has no hit if the write went through that one, through a settled one, or to a known key.

## Assuming a condition
When you learn which write a key holds, give that possibility's condition back to the map. `assume` settles its hit to the key, if it has one, and then rules the key out for each of its misses.

**A condition stands for one write, and not for its value.** Values are never compared, so a read lists 2 twice if two writes stored it. Assuming one of those loses the cases where the other is the key's last write, and assuming both is refused. If all that you know is the value, as in `if (x == 2)`, follow the test as shown below.

```stet
import local/uncertain { UncertainMap }

fn main() {
  var variables = UncertainMap<Text, Int>.new()
  variables.put("x", 1)
  variables.write(variables.placeholder(["x", "y"]), 2)
  variables.write(variables.placeholder(["x", "z"]), 3)

  // x may hold 3, 2 or 1. It holds 2 "if #0 is the key and #1 isn't".
  answer = variables.read("x")
  variables.assume("x", answer[1].condition)

  // Prints "x=2 z=3".
  if variables.to_map() is some(contents) { Console.print("x={contents["x"]} z={contents["z"]}") }
}
```

- Pass the key that was read, or that the outcome's condition was asked for. Any other key panics, even if the condition is "always" or would have been refused.
- The condition may come from an earlier read, or from a copy of the map. It speaks only of placeholders, so writes that were made since still count, and the key may hold one of those.
- A step that says what's already known does nothing, and so does assuming "always". If any step would leave a placeholder with no key, the call fails with `NoKeyLeft` and takes none of them.
- **An outcome's `condition(key)` is safe to assume only where the placeholder that was read through is that key,** so `settle` it to that key first. The condition doesn't name that placeholder, and would otherwise narrow the others in the cases where it's some other key too.

### Following `if (x == 2)`
Make one copy of the map for each possibility with that value, and assume its condition there. Between them, the copies allow just the choices of keys under which the test is true, so go on with them all. If there are none, the branch can't happen. For the `else` branch, do the same with the other possibilities, including one with no value.

```stet
import local/uncertain { UncertainMap }

type Variables = UncertainMap<Text, Int>

// Each copy gets a label of its own, as "Branching and going back" explains.
fn where_key_holds(
  map: Variables,
  key: Text,
  value: Int,
  edit last_label: Int,
) -> List<Variables> {
  var branches = List<Variables>()
  for possibility in map.read(key) {
    if possibility.value != value { continue }
    var branch = copy map
    last_label += 1
    branch.set_label(last_label)
    branch.assume(key, possibility.condition)
    branches.push(branch)
  }

  branches
}

fn main() {
  var variables = Variables.new(), last_label = 0
  variables.put("x", 2)
  variables.write(variables.placeholder(["x", "y"]), 2)

  // Prints "x=2", and then "x=2 y=2".
  for branch in where_key_holds(variables, "x", 2, edit last_label) {
    if branch.to_map() is some(contents) {
      Console.print(contents.map((key, value) => "{key}={value}").sorted().join(" "))
    }
  }
}
```

### Following `if (*p == 2)`
Make a copy for each key of each outcome with that value. In it, settle the placeholder to that key, and assume the outcome's condition for that key. Again the copies between them allow just the choices under which the test is true. Below, assuming the 2's condition for y in the map itself would settle q to z, although p = x with q = y gives 2 as well.

```stet
import local/uncertain { Placeholder, UncertainMap }

type Variables = UncertainMap<Text, Int>

fn where_pointee_holds(
  map: Variables,
  pointer: Placeholder,
  value: Int,
  edit last_label: Int,
) -> List<Variables> {
  var branches = List<Variables>()
  for outcome in map.read_through(pointer) {
    if outcome.value != value { continue }
    for key in outcome.keys() {
      condition = outcome.condition(key) else panic("each of its keys has a condition")
      var branch = copy map
      last_label += 1
      branch.set_label(last_label)
      branch.settle(pointer, key)
      branch.assume(key, condition)
      branches.push(branch)
    }
  }

  branches
}

fn keys_of(map: Variables, placeholder: Placeholder) -> Text {
  map.possible_keys(placeholder).keys().sorted().join(" or ")
}

fn main() {
  var variables = Variables.new(), last_label = 0
  variables.put("x", 1)
  p = variables.placeholder(["x", "y"])
  q = variables.placeholder(["y", "z"])
  variables.write(p, 2)
  variables.write(q, 3)

  // Prints "p is x, and q is y or z", and then "p is y, and q is z".
  branches = where_pointee_holds(variables, p, 2, edit last_label)
  lines = branches.map(branch => "p is {keys_of(branch, p)}, and q is {keys_of(branch, q)}")
  for line in lines.sorted() { Console.print(line) }
}
```

## Branching and going back
A placeholder keeps the `label` that its map had when it was made, and two are equal exactly when their numbers and their labels both are. So one that was made before a copy works on both sides, whatever their labels become.

**Two maps that make a placeholder of the same number under the same label can't be told apart.** Each silently takes the other's for its own, and gives wrong answers. A copy starts with its source's label, and every new map with 0, so that's what happens unless you set one.

Give a map a label that no other has used each time that you branch, go back to a saved copy or start another map. Count the labels outside the maps, since `map.label + 1` would repeat whenever you went back.

```stet
import local/uncertain { UncertainMap }

fn main() {
  var last_label = 0
  var map = UncertainMap<Text, Int>.new()
  early = map.placeholder(["x", "y"])
  saved = copy map

  // Branch. The original keeps its label, and the copy gets a new one.
  var branch = copy map
  last_label += 1
  branch.set_label(last_label)
  p = map.placeholder(["x", "y"])
  q = branch.placeholder(["u", "v"])
  Console.print("{branch.owns(early)} {branch.owns(p)} {branch.owns(q)}")  // true false true

  // Go back. The saved copy has the label that p was made under, so it needs a new one too.
  map = saved
  last_label += 1
  map.set_label(last_label)
  r = map.placeholder(["x", "z"])
  Console.print("{map.owns(early)} {map.owns(p)} {map.owns(r)}")  // true false true
}
```

## Limits
- **A key can't be removed.** If you need that, store optional values, and write none.
- **Placeholders are independent.** Each may be any of its keys, whatever the others are. You can't say that two are the same key, or that they differ.
- **A placeholder can't be released.** It takes memory for as long as the map lasts, even if nothing uses it, and adds about 100 bytes or more to every copy.
- **Values are never compared.** A read, of a key or through a placeholder, lists a value once for each write that could have left it. So `to_map` can give none although the contents are certain.
- **Keys come in no promised order,** from `keys`, `possible_keys`, `to_map` or an outcome. The settled contents are `==` to an ordinary Map's, but a loop may visit them in another order.
- **Only your labels tell maps apart,** as "Branching and going back" explains.
- **A map panics if its count of writes passes 63 bits.**

## Costs
### Time
No call but `keys` and `to_map` looks at the whole map. A step may search the writes to one key. The costs are averages, since a table sometimes has to grow or shrink.

| Call | What it costs |
|-|-|
| `placeholder` | A step for each key in its list. |
| `put`, `rule_out` | One step, and one for each older write that it hides. |
| `write`, `settle` | A step for each of the placeholder's keys, and for each older write that it hides. |
| `narrow` | The same as `settle`, and a step for each key in its list. |
| `assume` | A step for each of the hit's keys, for each miss, and for each older write that it hides. A refusal takes at most a step for each placeholder that the condition names. |
| `read` | A step for each possibility. It copies each value, and the conditions share one copy of the key. |
| `read_through` | A step for each of the placeholder's keys and for each condition that it returns, and then a sort of the outcomes. It copies each outcome's value once, and doesn't look at the writes that the placeholder's own write hides. |
| `keys` | A step for each key of each write that's kept. |
| `to_map` | A copy of the contents, if it gives them. |
| `possible_keys`, `settled_key`, `write_count`, `set_label`, `owns` | Constant time. |
| `holds`, on everything in one answer | A step or two for each condition. |
| An outcome's `keys` | A step for each key. |
| Listing or printing all of a read's conditions | Quadratic time, since each names the placeholders before it. |

test/scale.stet runs these large cases, among others.
- A million placeholders that contend for one key are made, written, read and settled in about a second, and take about 600 MB. That's for settling them oldest first. In a random order it takes about twice as long.
- Storing and loading through each of 200,000 placeholders, and then reading all of those writes through one more, takes about a quarter of a second.
- Writing through each of 200,000 placeholders, and assuming a condition for each or one for them all, takes about a quarter of a second or less.

### Memory
- A discarded write's value is dropped at once, which frees whatever it owns, such as a Text's bytes.
- A map has room for at most four times as many values as the writes that it keeps now, however many it once had. For example, 200,000 writes of 4 KB arrays take over a gigabyte. Once all but one are discarded, about 20 MB stays in use, and that's for their placeholders.
- A placeholder gives back the room for the keys that it loses. So a copy of a map costs about as much as if its placeholders had started with the keys that they have now.
- A key that many writes once contended for can keep some kilobytes until they're all gone. A copy doesn't pay for those.

## What's proved
These hold after any sequence of calls with the map's own placeholders. A key's *true value*, under a choice, is what an ordinary map would hold there after the same writes in order.

- **A read has the true value.** Under every choice, exactly one of its possibilities or outcomes holds, and that one has the true value.
- **A read offers nothing that can't happen.** Every possibility can happen, and so can every outcome under each of its keys. They come newest write first, and no write comes twice.
- **A condition asks only what's unknown.** It belongs to the key that was read, and names only those of the map's placeholders that could be that key and could be another.
- **Narrowing never adds anything.** `narrow`, `settle`, `rule_out` and `assume` add no value to a read, no outcome, and no key to an outcome.
- **Narrowing drops just the choices that it's told to.** It's refused exactly when none would be left, and then it changes nothing.
- **You can assume a possibility that you've just read.** A read of that key then gives just its value, "always".
- **The contents are true.** `keys` gives just the keys that hold a value under some choice. `to_map` gives the true values, unless a kept write went through a placeholder that isn't settled.
- **A write is kept only while some key could still hold it,** and `write_count` counts just those writes.
- **A map owns just the placeholders that equal one it made or inherited.** Two are equal exactly when their numbers and labels are. Setting a label changes no other answer.
- **No index or lookup in the package's own code can fail.** The panics that "Calls" lists are checks that run on every call.

The proofs cover maps from Int to Int, from Text to Text, and from a record to a list of Text. Other types run the same code. They trust Stet's own libraries, they're about calls that return, and they say nothing about time or memory. Nor can they know what you meant, so the warnings above still apply. `stet prove --list-claims` gives every claim in full.

## What's only tested
- **Other types, and copies.** Random calls on maps and their copies are compared with a slow model, which keeps every write and tries every choice. That also checks the order of an outcome's misses.
- **Whole families of maps.** Maps are copied, replaced and labeled at random. So long as no two make placeholders under the same label, each has to accept just its own.
- **Following a test.** Both of the functions above are run on random maps. Exactly one copy has to allow each choice under which the test is true, and none may allow any other.
- **Costs.** Tests count steps and bytes at two sizes, check when values are freed and how much room is kept, and run the large cases. The 600 MB and the time for a random order were measured by hand.
- **This page's examples.** Each is run in a program that has added the package. It has to draw no warning, and print what its comments say.
- **The wording** of conditions and of `NoKeyLeft` has example tests.

## Where the code is
- uncertain.stet has the calls and their claims. answers.stet and outcomes.stet have the types that reads return, and reads.stet builds those answers.
- placeholders.stet keeps each placeholder's keys and label. writes.stet keeps the writes, with help from certain.stet, index.stet, times.stet and room.stet.
- history.stet, proved.stet and proofs/ are only for the proofs, which `stet prove` checks.
- tests/ has the tests that `stet test` runs, along with each x.tests beside its x.stet. The slow model is tests/model.tests, and tests/trial.tests compares a map with it.
- test/ has whole programs that are built and run for real, to check time, memory and this page. `stet test --scripts` runs those too.
- slow/release.stet takes too long for that. It checks that a user's program can be released, so run it with `stet run` after you change a claim or a `require`.
