# Notes

## Open questions about the spec
None.

## Rules that must always hold
1. The true value is always among those that a read returns, whichever allowed keys the placeholders turn out to be.
2. The conditions tell me which value it is: exactly one of them holds, and it's the true value's.
3. A read never offers me something that can't happen.
4. Narrowing never adds a possibility.
5. Once every placeholder is settled, the contents equal those of an ordinary map given the same writes in order.
6. A write is kept only while some key could still hold it.
7. A narrowing that would leave a placeholder with no key is refused, and changes nothing.
8. So long as no two maps make placeholders under the same label, a map accepts just the placeholders that it made or inherited.
9. Setting a label never changes what a map says about its keys, its writes or the placeholders that it already has.
10. When I read through a placeholder, exactly one outcome holds, whichever allowed keys the placeholders turn out to be. Its value is what an ordinary map, given the same writes, would hold at that placeholder's key.
11. Every outcome can really happen under each of its keys.
12. Narrowing any placeholder never adds an outcome, or a key to one.
13. If I assume a possibility that I've just read, a read of that key then gives just its value, "always".
14. Once I've assumed a condition, the choices of keys that are left are just those that were allowed before and that meet it.
15. If I follow a test as README.md shows, my copies between them allow just the choices of keys under which the test is true.
16. A condition is only ever assumed for the key that it was read for.
17. The room that a map takes for values follows the writes that it keeps now, and not the most that it ever kept.

## Other rules
- A key that's repeated in a placeholder's list counts once, and a placeholder with one key is settled from the start.
- Ruling out a key that the placeholder already couldn't be does nothing.
- A placeholder can be written through any number of times, before or after it's settled.
- A write keeps its place in the order when its placeholder is settled. It doesn't become the newest.
- Assuming a condition is a narrowing, so rules 4, 7 and 12 hold of the whole call.
- A condition that names a placeholder that the map doesn't own panics, even if it would also have been refused.

The owner has decided these:
- The caller names the branches with labels, so that importers needn't grant the package anything, not even random numbers.
- A copy starts with its source's label, and going back to a saved copy doesn't change that label.
- A refused assumption keeps none of its steps.
- Values are never compared, so a write of an equal value is kept like any other. A read, of a key or through a placeholder, lists the value once for each write that could have left it, and `to_map` can give none although the contents are certain.
- Keys and contents come in no promised order, from `keys`, `possible_keys`, `to_map` or an outcome. So the settled contents are `==` to an ordinary Map's, but a loop may visit them in another order.
- For now a key can't be removed. A caller who needs that can store optional values, and write none.
- For now a placeholder can't be released. Each costs memory, and about 100 bytes or more in every copy, for as long as the map lasts.
- For now placeholders are independent. Each may be any of its keys, whatever the others are.
