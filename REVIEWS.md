# Reviews

## 2027-01-08, at 3b8d4a4
No bug found.

### What I tried
All but test/large.stet ran in programs that had added the package, as a user's would.
- 90,000 random puts, removals, cuts, moves, combining grafts and reports, with up to 90 parts at a level, against a model written apart from the tests. The reports had many ties, limits, and lists with repeated or absent parts. Everything agreed, including the order of entries, collisions, rows and columns.
- Variant and optional keys; optional, float and Decimal values; maps as another map's values; a map with no levels, and one with 100,000; and empty names, line breaks and very long keys in messages.
- Functions that print, change an outside variable, or fail with the package's own failures, and orders that contradict themselves. Programs that pass the first three kinds still pass `stet release`.
- test/large.stet, where nothing took over half a second, and small calls repeated 25,000 and 100,000 times on maps that large. Joining texts with `a + b` in a step or a combining function takes quadratic time, but it does so without this package too, and `a += b` doesn't.

### For the owner to decide
Each of these does what README.md or NOTES.md allows, but could hurt a user.
1. **A refused graft loses a slice that was cut in the same line.** Map `a` has york/tea 7 and york/jam 2, and `b` has york/tea 5. `b.graft([("store", "york")], a.cut([("store", "york")]))` is refused, and leaves both of `a`'s entries in neither map. `move` avoids this within one map. Between two, the caller has to keep the slice in a variable, and README.md doesn't say so.
2. **A part that isn't listed goes into "others", even with no limit.** With sales under jan, Feb and mar, and `columns: ["jan", "feb"]`, the columns are jan, an empty feb, and others. So a misspelled month looks like one with no sales, and two tables with the same list can still differ by a column, which the ticket set out to prevent. This is the open question in NOTES.md.
3. **One NaN can make a limit keep the wrong rows.** With leeds 1.0, york NaN and hull 5.0, put in that order, README.md's `a.summary > b.summary` and a limit of 1 keep leeds, and put hull in "others". Counts still add up. The order is the caller's, but a ratio of 0 to 0 is enough to cause this, and README.md warns only of `<=` and `>=`.
4. **Growing one value by many `graft_with` calls takes quadratic time.** Adding one number to a list each time took 0.8 s for 100,000 calls, and 21 s for 400,000. NOTES.md records the copy as settled, and README.md points to `update`.
5. **A failure can come from a summary that isn't shown, or leave an update half done.** A step that refuses a negative sum fails a report on stores with 9, 5 and -3, though a limit of 1 would show only 11, 9 and 2. An `update` whose function sets 99 and then fails leaves 99. NOTES.md records both.
