# Reviews

## 2027-01-08, at 3b8d4a4
No bug found.

### What I tried
All but test/large.stet ran in programs that had added the package, as a user's would.
- 90,000 random puts, removals, cuts, moves, combining grafts and reports, with up to 90 parts at a level, against a model written apart from the tests. The reports had many ties, limits, and lists with repeated or absent parts. Everything agreed, including the order of entries, collisions, rows and columns.
- Variant and optional keys; optional, float and Decimal values; maps as another map's values; a map with no levels, and one with 100,000; and empty names, line breaks and very long keys in messages.
- Functions that print, change an outside variable, or fail with the package's own failures, and orders that contradict themselves. Programs that pass the first three kinds still pass `stet release`.
- test/large.stet, where nothing took over half a second, and small calls repeated 25,000 and 100,000 times on maps that large. Joining texts with `a + b` in a step or a combining function takes quadratic time, but it does so without this package too, and `a += b` doesn't.

### For the owner to decide
Each of these does what README.md or NOTES.md allows, but could hurt a user.
1. **A refused graft loses a slice that was cut in the same line.** Map `a` has york/tea 7 and york/jam 2, and `b` has york/tea 5. `b.graft([("store", "york")], a.cut([("store", "york")]))` is refused, and leaves both of `a`'s entries in neither map. `move` avoids this within one map. Between two, the caller has to keep the slice in a variable, and README.md doesn't say so.
2. **A part that isn't listed goes into "others", even with no limit.** With sales under jan, Feb and mar, and `columns: ["jan", "feb"]`, the columns are jan, an empty feb, and others. So a misspelled month looks like one with no sales, and two tables with the same list can still differ by a column, which the ticket set out to prevent. This is the open question in NOTES.md.
3. **One NaN can make a limit keep the wrong rows.** With leeds 1.0, york NaN and hull 5.0, put in that order, README.md's `a.summary > b.summary` and a limit of 1 keep leeds, and put hull in "others". Counts still add up. The order is the caller's, but a ratio of 0 to 0 is enough to cause this, and README.md warns only of `<=` and `>=`.
4. **Growing one value by many `graft_with` calls takes quadratic time.** Adding one number to a list each time took 0.8 s for 100,000 calls, and 21 s for 400,000. NOTES.md records the copy as settled, and README.md points to `update`.
5. **A failure can come from a summary that isn't shown, or leave an update half done.** A step that refuses a negative sum fails a report on stores with 9, 5 and -3, though a limit of 1 would show only 11, 9 and 2. An `update` whose function sets 99 and then fails leaves 99. NOTES.md records both.

## 2027-01-08, second review, at 8f874e5
No bug found. I looked where the review above didn't.

### What I tried
All but the last line ran in programs that had added the package.
- The same 4,000 random calls with 23 choices of key and value type, such as extreme integers, tuples, lists, records, recursive variants, `Heading` itself and Frozen values. Each gave the same answers, in the same order, as Int keys and values.
- Keys that might hash badly, such as multiples of 2^42 and long texts that differ only in the middle, and calls that are given their own map or a part of it. Adding and removing 200,000 branches in turn stayed fast.
- 786,000 calls that failed partway, and 10,000 reports whose step panicked in an isolated task. The map was unchanged, and peak memory was the same as in a run a hundredth the size. I also tried reports in several tasks at once, 3,000 levels inside a task, a map as a constant, and a step and an order with different failures.
- A move, a cut, a combining graft and a report on a million entries, built for JavaScript (7 s) and WebAssembly (2 s). What I compared of the reports matched a native build's.
- `stet prove deps`, and a release of a program that has record keys, float values, `must only panic explicitly` and its own claim about a report. Both pass.
- The demo, and `stet release` of the package, which passes.

### For the owner to decide
These are in addition to the five above. None breaks a rule in SPEC.md, README.md or NOTES.md.
1. **Removing one entry can change which of the others comes last.** Put leeds/jan 5, leeds/feb 3 and leeds/mar 9, in that order. `collapsed("month", (_, b) => b)`, which a user might write for the latest figure, gives 9. Remove leeds/jan, and it gives 3, and a report's columns are now mar, feb. README.md says that the last sibling takes a vanished branch's place, but dropping the oldest month is an ordinary thing to do, and nothing warns of the changed answer.
2. **A slice or a move at an inner level takes time in the number of branches above it, however little it selects.** With 100,000 stores and as many products, and ten entries for each, slicing 20,000 of the products one by one took 75 s. Swapping the levels first, and then slicing all 100,000, took 0.5 s. Moving 300 products took 4.6 s. That's natural for nested maps, but README.md's costs say only that `slice` and `move` "copy the entries that they select".
3. **Slices of a branch that was once large can use up memory.** Put 100,000 products under one store, remove all but ten, and graft a slice of that store onto 1,000 others. The 10,010 entries take 1 GB. With a `filter` first, the same run peaks at 13 MB. README.md gives this cost and that cure.
4. **A limit doesn't limit a report's memory, even with no order.** A report on 300,000 stores, with a list of 1,000 counts as its summary and a limit of 5, has seven rows and peaked at 2.4 GB. NOTES.md records that every sibling is summarized, but not that those summaries are all held at once.
5. **Some results can't be printed or encoded by a program that has added the package.** The compiler refuses to print `entries()`, a `Sibling`, or a report whose summary is optional, as a maximum often is. It also refuses `is Json` for a record that holds a `Report`. README.md promises none of these, and the caller can read the fields.
