# Notes

## Rules that must always hold
1. I never find an empty branch, whatever I did to the map, and a branch's count is the number of entries below it.
2. Every key has exactly one part for each level, and levels are matched by name, never by position.
3. If I reorder the levels and put them back, I have the same entries.
4. A graft never overwrites my entries unless I give it a combining function. It's refused, and lists every collision.
5. A call that's refused leaves my map as it was.
6. A change touches only the entries that I named, and never changes the order of those that it leaves.
7. A slice that I cut out and graft back loses nothing.
8. Every entry is counted exactly once in each total, row and cell that covers it, and in no other. So whatever the order and limits, a report's grand total counts the whole map, and a row's count is the sum of those directly beneath it, if any, and of its cells', if any.
9. Unless a limit drops it, each part that I list is a column, once, in my order, whether or not it has entries. The list changes no row's parts, count, summary or place.

## Other rules
### Keys and names
- A prefix may have any size up to a whole key's.
- Level names are compared exactly, so "Store" isn't "store".
- Moving a slice to where it is, swapping a level with itself and renaming a level to its own name all succeed, and change nothing.

### Slices
- A selection that matches nothing gives an empty slice, but its level names are still checked, even in an empty map.
- A level that only one of a move's two selections fixes is `:missing`.
- A branch keeps its place if a move only changes what's under it. Moving jan to apr leaves a store where it was, even if jan was its only month.
- Two entries with the same key collide even if their values are equal. A graft or a move lists its collisions as the whole keys of the map that it would change.

### Reports
- If the names given to `totals` or `report` have several mistakes, an unknown name is reported before a repeated one, and that before a missing one. So a limit on a name that the map lacks is `:unknown`.
- A report summarizes every sibling, even one that a limit drops, unless they're columns and there's a list. So a step can fail on a summary that the report wouldn't have shown.
- A row has a cell in the "others" column for the parts that the whole report left out, however they rank in that row. An "others" row has cells like any other.
- A part that's listed twice as a column counts once toward a limit. An empty list is still a list, so all of the entries are then in the "others" column.

### Printing
- A text that's a value, a summary or a sibling's part prints without quotes. The parts of an entry's key have them.
- A `Collisions` message lists the first ten keys, and says how many there are if that isn't all. If the key type can't be printed, there's no message.
