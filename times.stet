// Writes are ordered by when they were made.

// Stands for a write that was never made. It's before every real one, so times can be compared
// without first asking whether there was a write.
internal const no_write = -1

// A map's first write is made at time 0, its next at 1, and so on.
internal type Time = Int where it >= no_write
