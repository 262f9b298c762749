# Notes

## Open questions about the spec
- **Must a map notice a placeholder that isn't its own?** We say no. A placeholder is just a number, so if two copies of a map each make one, the two are equal, and a write through the wrong one silently goes to the other's keys. Noticing would take an id from outside the map, such as a random number or one from the caller.
- **Should a caller be able to release a placeholder?** We say no, since the spec only discards writes. So each one costs memory, and about 100 bytes or more in every copy, for as long as the map lasts.
- **Is removing a key a write?** The spec doesn't mention removal, so there is none. A caller who needs it can store optional values, and write none.
- **Can a write matter if it stores the value that was there anyway?** We say yes. The map never compares values, so it keeps such a write, a read lists the value once for each write that could have left it, and `to_map` can give none although the contents are certain.
- **Can placeholders depend on each other,** as in "these two are different keys"? We say no. Each may be any of its keys, whatever the others are.

## Rules that must always hold
1. The true value is always among those that a read returns, whichever allowed keys the placeholders turn out to be.
2. The conditions tell me which value it is: exactly one of them holds, and it's the true value's.
3. A read never offers me something that can't happen.
4. Narrowing never adds a possibility.
5. Once every placeholder is settled, the contents equal those of an ordinary map given the same writes in order.
6. A write is kept only while some key could still hold it.
7. A narrowing that would leave a placeholder with no key is refused, and changes nothing.

## Other rules
- A key that's repeated in a placeholder's list counts once, and a placeholder with one key is settled from the start.
- Ruling out a key that the placeholder already couldn't be does nothing.
- A placeholder can be written through any number of times, before or after it's settled.
- A write keeps its place in the order when its placeholder is settled. It doesn't become the newest.
- `keys`, `possible_keys` and `to_map` promise no order. So the settled contents are `==` to an ordinary Map's, but a loop may visit them in another order.
