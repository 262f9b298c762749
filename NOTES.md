# Notes

## Open questions about the spec
None.

## Rules that must always hold
1. Whichever allowed keys the placeholders turn out to be, exactly one of a read's answers holds, and it has the true value: what an ordinary map would hold at that key after the same writes in order. That goes for a read of a key and for a read through a placeholder.
2. A read never offers me something that can't happen. Every possibility can, and so can every outcome under each of its keys.
3. Narrowing any placeholder never adds a possibility, an outcome or a key to an outcome. Assuming a condition counts as one narrowing, here and in the next rule.
4. A narrowing that would leave a placeholder with no key is refused, and changes nothing.
5. Once every placeholder is settled, the contents equal those of an ordinary map given the same writes in order.
6. A write is kept only while some key could still hold it. The room that a map takes for values follows the writes that it keeps now, and not the most that it ever kept.
7. So long as no two maps make placeholders under the same label, a map accepts just the placeholders that it made or inherited.
8. Setting a label never changes what a map says about its keys, its writes or the placeholders that it already has.
9. Once I've assumed a condition, the choices of keys that are left are just those that were allowed before and that meet it. So if I assume a possibility that I've just read, a read of that key then gives just its value, "always".
10. A condition is only ever assumed for the key that it was read for.
11. If I follow a test as README.md shows, my copies between them allow just the choices of keys under which the test is true.

## Other rules
- A key that's repeated in a placeholder's list counts once, and a placeholder with one key is settled from the start.
- Ruling out a key that the placeholder already couldn't be does nothing.
- A placeholder can be written through any number of times, before or after it's settled.
- A write keeps its place in the order when its placeholder is settled. It doesn't become the newest.
