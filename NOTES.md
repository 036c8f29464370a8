# Notes

## Open questions
- Should a `Sibling` with an optional summary print? The ticket asks for printing when the summary can be printed on its own, and an optional can't, so for now it doesn't, and nor does a report. But one that held only numbers, such as a `Sibling<Int, Int?>`, used to print by Stet's default, which a type loses once it says how it prints. Such a program now has to print the fields.

## Rules that must always hold
1. I never find an empty branch, whatever I did to the map.
2. A branch's count is the number of entries below it.
3. If I reorder the levels and put them back, I have the same entries.
4. A graft never overwrites my entries unless I give it a combining function. It's refused, and lists every collision.
5. A call that's refused leaves my map as it was.
6. A change touches only the entries that I named, and a slice that I cut out and graft back loses nothing.
7. Every key has exactly one part for each level, and levels are matched by name, never by position.
8. Every entry is counted exactly once in each total, row and cell that covers it, and in no other.
9. Whatever the order and limits, a report's grand total counts the whole map, and a row's count is the sum of those directly beneath it, if any, and of its cells', if any.
10. Unless a limit drops it, each part that I list is a column, once, in my order, whether or not it has entries.
11. Listing the columns changes no row's parts, count, summary or place.
12. Taking entries out never changes the order of those that are left.

## Other rules
- A branch keeps its place if a move only changes what's under it. Moving jan to apr leaves a store where it was, even if jan was its only month.
- The levels of one map share one key type. A variant serves for a mix.
- Removing a level and collapsing one are two calls. Removing is refused, like a graft, if entries would collide.
- Lining up keeps every entry of the deeper map, with a partner or without. A second call finds the shallow entries that nothing matched.
- A text that's a value, a summary or a sibling's part prints without quotes. The parts of an entry's key have them.
- Keys may reach a log: a refusal's message shows the ones that collide.
- If its combining function fails, `graft_with` leaves the map as it was, even though that takes a copy of each value that it combines.
- Two entries with the same key collide even if their values are equal.
- A graft or a move lists its collisions as the whole keys of the map that it would change. Removing a level lists the shorter keys.
- A `Collisions` message lists the first ten keys, and says how many there are if that isn't all. Its `keys` has every one. If the key type can't be printed, there's no message.
- Reading with a key of the wrong size is refused, and isn't treated as a missing entry. A prefix may have any size up to a whole key's.
- A selection that matches nothing gives an empty slice, and grafting an empty slice adds no branch.
- Level names are checked even if a map is empty or a selection matches nothing. A move's source and target have to fix the same levels, and a level that only one of them fixes is `:missing`.
- Moving a slice to where it is, swapping a level with itself and renaming a level to its own name all succeed, and change nothing.
- Level names are compared exactly, so "Store" isn't "store".
- If the function that's passed to `update` fails, a new entry isn't added, but what it did to an existing value stays.
- If the names given to `totals` or `report` have several mistakes, an unknown name is reported before a repeated one, and that before a missing one. So a limit on a name that the map lacks is `:unknown`.
- A level that `totals` is told to keep twice is `:repeated`.
- A report summarizes every sibling, even one that a limit drops, unless they're columns and there's a list. So a step can fail on a summary that the report wouldn't have shown.
- A row has a cell in the "others" column for the parts that the whole report left out, however they rank in that row. An "others" row has cells like any other.
- A part that's listed twice counts once toward a limit on the level across.
- An empty list of columns is still a list, so all of the entries are in the "others" column.
- Entries whose part across isn't listed go in the "others" column, even with no limit.
