# Notes

## Open questions about the spec
None.

## Rules that must always hold
1. Whichever allowed keys the placeholders turn out to be, exactly one of a read's answers holds, and it has the true value: what an ordinary map would hold at that key after the same writes in order. That goes for a read of a key and for a read through a placeholder.
2. A read never offers me something that can't happen. Every possibility can, and so can every outcome under each of its keys.
3. Narrowing any placeholder never adds a possibility, an outcome or a key to an outcome. Assuming a condition counts as one narrowing, here and in the next rule.
4. A narrowing that would leave a placeholder with no key is refused, and changes nothing.
5. Once every placeholder is settled, the contents equal those of an ordinary map given the same writes in order.
6. A write is kept only while some key could still hold it. The room that a map takes for values follows the writes that it keeps now, and not the most that it ever kept.
7. So long as no two maps make placeholders under the same label, a map accepts just the placeholders that it made or inherited.
8. Setting a label never changes what a map says about its keys, its writes or the placeholders that it already has.
9. Once I've assumed a condition, the choices of keys that are left are just those that were allowed before and that meet it. So if I assume a possibility that I've just read, a read of that key then gives just its value, "always".
10. A condition is only ever assumed for the key that it was read for.
11. If I follow a test as README.md shows, my copies between them allow just the choices of keys under which the test is true.

## Other rules
- A key that's repeated in a placeholder's list counts once, and a placeholder with one key is settled from the start.
- Ruling out a key that the placeholder already couldn't be does nothing.
- A placeholder can be written through any number of times, before or after it's settled.
- A write keeps its place in the order when its placeholder is settled. It doesn't become the newest.
- A condition that names a placeholder that the map doesn't own panics, even if it would also have been refused.

The owner has decided these:
- The caller names the branches with labels, so that importers needn't grant the package anything, not even random numbers.
- A copy starts with its source's label, and going back to a saved copy doesn't change that label.
- A refused assumption keeps none of its steps.
- Values are never compared, so a write of an equal value is kept like any other. A read, of a key or through a placeholder, lists the value once for each write that could have left it, and `to_map` can give none although the contents are certain.
- Keys and contents come in no promised order, from `keys`, `possible_keys`, `to_map` or an outcome. So the settled contents are `==` to an ordinary Map's, but a loop may visit them in another order.
- For now a key can't be removed. A caller who needs that can store optional values, and write none.
- For now a placeholder can't be released. Each costs memory, and about 100 bytes or more in every copy, for as long as the map lasts.
- For now placeholders are independent. Each may be any of its keys, whatever the others are.
