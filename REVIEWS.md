# Reviews

## 2027-01-09, at efe5c3e
**No bug was found.**

### What was tried
All of it ran from programs that had added the package with `stet add`, except the demo and test/scale.stet.
- README.md's four examples print what they say. The demo runs, and so does the release of a program with variant keys and float values.
- Random calls were compared with a new model that lists every choice of keys: 3,000 runs of 40 calls for each of 12 pairs of types. The keys included the largest and smallest Int, optionals with none as a key, an empty record, tuples, bytes, a recursive variant and placeholders themselves. The runs had equal values, repeated keys, copies, new labels, stale conditions and refusals.
- A key that was borrowed from the map's own `possible_keys` was passed back to `put`, `rule_out`, `settle` and `assume`. The contents were right.
- Each of the eight calls that should panic at another label's placeholder did.
- Times were compared at 100,000 and a million, for keys that differ only in their high bits, long keys with a common prefix, a crowded key that's thinned or emptied and then read, repeated refusals and copies. None was quadratic. The slowest was a million placeholders of three keys, each written three times and then settled, in random order. That took 11 s, and two million took 25 s.
- test/scale.stet peaked at 567 MB. Memory stayed at 13 MB over five million rounds of writing and reading, and for wide placeholders that were narrowed or had many repeated keys.

### Known gaps that could hurt a user, for the owner to decide
Each does what README.md says, so none is counted as a bug. Each can give a wrong answer with no warning.
1. **Going back without a new label.** Save a copy of a new map, make p of x or y, go back to the copy, and make q of u or x. Writing 9 through p is accepted, and u, which p could never be, may then hold 9. A condition about p that was read before going back is accepted too, and settles q. This is what happens unless the caller sets a label. Should it stay the default?
2. **Assuming with the wrong key.** Put x = 1, and write 2 through a placeholder of x or y. Read x, and assume the condition of the 2, but pass y. The call succeeds, and x then holds 1 "always", the opposite of what was meant. Should a condition remember its key, so that this panics?
3. **Assuming an outcome's condition isn't assuming the outcome.** Put x = 1, make p of x or y and q of y or z, and write 2 through p and then 3 through q. Read through p, and assume the condition of the 2, for y. That settles q to z, though p = x with q = y gives 2 as well. So an analyzer that does this for `if (*p == 2)` loses a case that can happen. Assuming the condition of the 3 instead leaves both 3 and 2 on offer. The ticket asks for this. Should README.md warn that it's only safe on a branch where p is that key?

## 2027-01-09, at 3670d00
**One small bug was found, about memory.** No wrong answer was found. This review looked where the one above didn't.

### Bug: the memory of discarded arrays isn't freed
- **Input.** In an `UncertainMap<Int, [u8; 4096]>`, make 200,000 placeholders of 0 or 1, and write `[u8(1); 4096]` through each. Then settle them all to 0. `write_count()` is now 1.
- **Right answer.** Memory in use falls to some tens of MB. README.md says under Costs that "a discarded write's value is freed at once", and this isn't among the things that it says are kept. With the same bytes in a `List<u8>`, it does fall, from 960 MB to 58 MB.
- **What it did.** Memory in use went from 1,164 MB to 1,134 MB, by `runtime.read(:memory)` in an optimized build, and was 1,130 MB after two million more writes. Replacing the map with a copy of itself brought that down to 20 MB. Hiding the writes by a `put` to each key left 1,145 MB. With values of 32 Ints, 129 MB stayed, where the copy took 21 MB.

### What was tried
All of it ran from a program that had added the package with `stet add`.
- Long runs were compared with a new model that searches back through every write: 1,108 runs of 24 bursts of calls, with up to 300,000 writes contending for a key. The bursts rewrote and ruled out in order, in reverse and in strides, and assumed conditions from the middle of long reads. Saved copies were resumed, and then settled in full.
- Smaller runs of the same passed in a development build, and as JavaScript under node.
- Seventeen kinds of key gave the right contents in about linear time, natively and as JavaScript. They included i128, Decimal, Moment, arrays, nested optionals, and pairs that a weak hash would confuse.
- Values that were empty records, nested optionals, NaN, 64 KB arrays, Frozen or uncertain maps themselves came back as they were written.
- Four cores shared one map and one read's conditions, and each assumed conditions in its own copies. All 10,005 answers were right.
- The same calls were repeated at 784 sizes around those where a table might grow or shrink. No size was more than about four times as slow as the median.
- A thousand keys that 5,000 writes had contended for gave back their memory when just one write was left on most of them, from 418 MB to 8 MB.
- The compiler refuses a caller that forges or edits a placeholder, decodes one from JSON, sets `label` directly or edits what `possible_keys` returns. A caller that says `must only panic explicitly` can be released.

### Known gaps that could hurt a user, for the owner to decide
This follows from the decision in NOTES.md that values are never compared, and adds to the three above.

4. **`if (x == 2)` when two writes stored 2.** Put x = 2, and write 2 through p of x or y. A read of x gives 2 twice, so the test says nothing about p. Assuming the first 2's condition settles p to x, and y then has no value "always", though it could really hold 2. Assuming both conditions fails with `NoKeyLeft`, as if the branch couldn't happen. README.md offers `assume` for just this test, and doesn't say that a value can be listed twice. Should it say to assume each such possibility in its own copy?

### Also noticed
`stet check` gave a `slow-guard` warning at each call of `assume` in the calling program. The check that it warns of is within the cost that README.md gives.
