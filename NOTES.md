# Notes

## Open questions
- The spec doesn't say whether the levels of one map may have different key types. Here they share one, since levels are moved by name at run time. A variant serves for a mix.
- It says that levels can be "removed", and also collapsed with a combining function. Here those are two calls. Removing a level is refused, like a graft, if entries would collide.
- It doesn't say what lining up does with an entry that has no partner. Here every entry of the deeper map is kept, and a second call finds the shallow entries that nothing matched.
- It says that a refusal "lists the collisions", but not whether keys may reach a log. Here the message shows them. If keys can be private, it could give just their number.
- It doesn't say what a combining function that fails should leave. Here `graft_with` leaves the map as it was, for which it copies each value that it combines. So growing one list by many grafts takes quadratic time. Combining in place would be linear, but a failure would leave the graft half done.

## Rules that must always hold
1. I never find an empty branch, whatever I did to the map.
2. A branch's count is the number of entries below it.
3. If I reorder the levels and put them back, I have the same entries.
4. A graft never overwrites my entries unless I give it a combining function. It's refused, and lists every collision.
5. A call that's refused leaves my map as it was.
6. A change touches only the entries that I named, and a slice that I cut out and graft back loses nothing.
7. Every key has exactly one part for each level, and levels are matched by name, never by position.

## Other rules
- Two entries with the same key collide even if their values are equal.
- A graft or a move lists its collisions as the whole keys of the map that it would change. Removing a level lists the shorter keys.
- A `Collisions` message lists the first ten keys, and says how many there are if that isn't all. Its `keys` has every one. If the key type can't be printed, there's no message.
- Reading with a key of the wrong size is refused, and isn't treated as a missing entry. A prefix may have any size up to a whole key's.
- A selection that matches nothing gives an empty slice, and grafting an empty slice adds no branch.
- Level names are checked even if a map is empty or a selection matches nothing. A move's source and target have to fix the same levels, and a level that only one of them fixes is `:missing`.
- Moving a slice to where it is, swapping a level with itself and renaming a level to its own name all succeed, and change nothing.
- Level names are compared exactly, so "Store" isn't "store".
- If the function that's passed to `update` fails, a new entry isn't added, but what it did to an existing value stays.
