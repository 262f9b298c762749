# Reviews

## 2027-01-09, at efe5c3e
**No bug was found.**

### What was tried
All of it ran from programs that had added the package with `stet add`, except the demo and test/scale.stet.
- README.md's four examples print what they say. The demo runs, and so does the release of a program with variant keys and float values.
- Random calls were compared with a new model that lists every choice of keys: 3,000 runs of 40 calls for each of 12 pairs of types. The keys included the largest and smallest Int, optionals with none as a key, an empty record, tuples, bytes, a recursive variant and placeholders themselves. The runs had equal values, repeated keys, copies, new labels, stale conditions and refusals.
- A key that was borrowed from the map's own `possible_keys` was passed back to `put`, `rule_out`, `settle` and `assume`. The contents were right.
- Each of the eight calls that should panic at another label's placeholder did.
- Times were compared at 100,000 and a million, for keys that differ only in their high bits, long keys with a common prefix, a crowded key that's thinned or emptied and then read, repeated refusals and copies. None was quadratic. The slowest was a million placeholders of three keys, each written three times and then settled, in random order. That took 11 s, and two million took 25 s.
- test/scale.stet peaked at 567 MB. Memory stayed at 13 MB over five million rounds of writing and reading, and for wide placeholders that were narrowed or had many repeated keys.

### Known gaps that could hurt a user, for the owner to decide
Each does what README.md says, so none is counted as a bug. Each can give a wrong answer with no warning.
1. **Going back without a new label.** Save a copy of a new map, make p of x or y, go back to the copy, and make q of u or x. Writing 9 through p is accepted, and u, which p could never be, may then hold 9. A condition about p that was read before going back is accepted too, and settles q. This is what happens unless the caller sets a label. Should it stay the default?
2. **Assuming with the wrong key.** Put x = 1, and write 2 through a placeholder of x or y. Read x, and assume the condition of the 2, but pass y. The call succeeds, and x then holds 1 "always", the opposite of what was meant. Should a condition remember its key, so that this panics?
3. **Assuming an outcome's condition isn't assuming the outcome.** Put x = 1, make p of x or y and q of y or z, and write 2 through p and then 3 through q. Read through p, and assume the condition of the 2, for y. That settles q to z, though p = x with q = y gives 2 as well. So an analyzer that does this for `if (*p == 2)` loses a case that can happen. Assuming the condition of the 3 instead leaves both 3 and 2 on offer. The ticket asks for this. Should README.md warn that it's only safe on a branch where p is that key?
