# levelmap
This Stet package keeps a map of maps to any fixed depth, such as sales by region, then store, then product. Each level has a name, each branch knows how many entries are below it, and a branch vanishes with its last entry. You can slice a map at any level, rearrange its levels, and sum it up in a report, without writing nested loops.

Add it to a program with `stet add DIR local/levelmap`, where DIR is this folder. Then name the levels, and give each value a key that has one part for each of them:

```stet
import local/levelmap { LevelMap }

fn main() {
  var sales = LevelMap<Text, Int>.new(["store", "product"])
  sales.put(["leeds", "tea"], 5)
  sales.put(["leeds", "jam"], 2)
  sales.put(["york", "tea"], 7)
  Console.print("{sales.count(["leeds"])}")  // 2

  // A slice picks out entries by a level's name.
  tea = sales.slice([("product", "tea")])
  Console.print("{tea.get(["york"]) else 0}")  // 7

  // York vanishes with its last entry.
  sales.remove(["york", "tea"])
  Console.print("{sales.children([])}")  // [("leeds", 2)]
}
```

Each example on this page is a whole program, and the comment after a `Console.print` is what it prints. demo/main.stet is a longer one, which ends with a table that has subtotals and months across. `stet build demo/main.stet -o tmp/demo` builds it.

The rules that keep your entries and counts right are proved, and the rest are tested. [What's proved](#whats-proved) says which are which.

## Calls
A `LevelMap<K, V>` has values of type V, under keys that have one K for each level. For levels of different types, make K a variant, such as `year(Int) | name(Text)`. A map with no levels holds one value at most, under the key `[]`.

### Entries
| Call | What it does |
|-|-|
| `new(levels)` | Makes an empty map. `levels`, `size()` and `is_empty()` describe one. |
| `get(key)`, `has(key)`, `put(key, value)`, `remove(key)` | Work as a Map's do. |
| `update(key, initial, change)` | Edits a value in place, starting from `initial` if there's none. |
| `count(prefix)` | Returns the number of entries under a branch, without visiting them. |
| `children(prefix)` | Lists the parts under a branch, each with its count. |
| `entries()`, `each(visit)` | Lists or visits every key and value. |
| `map(f)`, `filter(f)`, `filter_map(f)` | Make a new map. `f` gets each key and value. |

### Slices
A *selection*, such as `[("product", "tea")]`, fixes the part at any of the levels. Its *slice* is a map of the other levels.

| Call | What it does |
|-|-|
| `slice(selection)`, `cut(selection)` | Returns the slice. `cut` also removes it. |
| `graft(selection, slice)` | Adds a slice, whose levels may be in any order. It's refused if a key is taken. |
| `graft_with(selection, slice, combine)` | Adds a slice too, but a key that's taken gets `combine(existing, incoming)`. With the selection `[]`, it merges two maps. |
| `move(source, target)` | Cuts and grafts in one call, so that a refusal removes nothing. |

**Warning: `second.graft(york, first.cut(york))` can lose entries.** The cut has already happened by the time that the graft is refused, so its entries are then in neither map. The same goes for a `graft_with` that fails. Within one map, use `move`. Between two, graft a copy, and only cut once that has succeeded:

```stet
import local/levelmap { Collisions, LevelMap }

type Stock = LevelMap<Text, Int>

fn take_york(edit first: Stock, edit second: Stock) {
  york: List<(Text, Text)> = [("store", "york")]
  second.graft(york, first.slice(york))  // If this is refused, both maps are as they were.
  _ = first.cut(york)
}

fn main() {
  var first = Stock.new(["store", "product"]), second = Stock.new(["store", "product"])
  first.put(["york", "tea"], 7)
  first.put(["york", "jam"], 2)
  second.put(["york", "tea"], 5)

  // Both maps have tea in york, so nothing is taken.
  take_york(edit first, edit second) catch Collisions { keys } {
    Console.print("{keys}")  // [["york", "tea"]]
  }

  Console.print("{lines(first)} {lines(second)}")  // ["york tea 7", "york jam 2"] ["york tea 5"]

  // Once the second map's tea is out of the way, everything is taken.
  second.move([("product", "tea")], [("product", "milk")])
  take_york(edit first, edit second)
  Console.print("{lines(first)} {lines(second)}")  // [] ["york milk 5", "york tea 7", "york jam 2"]
}

fn lines(stock: Stock) -> List<Text> {
  stock.entries().map(entry => "{entry.key.join(" ")} {entry.value}")
}
```

### Levels
| Call | What it does |
|-|-|
| `reordered(levels)`, `swapped(a, b)` | Returns a new map with the levels in another order. |
| `with_level(name, part_of, above: level)` | Returns a new map with one more level. `part_of` gets each key and value. Without `above`, the level goes at the bottom. |
| `without_level(name)` | Returns a new map with one level fewer. It's refused if entries would collide. |
| `collapsed(name, combine)` | Returns a new map with one level fewer, where the values that collide are combined. |
| `rename(level, new_name)` | Renames a level in place. |
| `deep.line_up(shallow, pair)` | Returns a new map with `pair(value, partner)` at each of `deep`'s keys. The partner is the shallow value whose key agrees by level name, or none. |
| `shallow.unmatched_in(deep)` | Returns the shallow entries that are nobody's partner. |

This turns the number of each product that was sold into takings by product and region:

```stet
import local/levelmap { LevelMap }

data NoPrice {}

fn main() {
  var sales = LevelMap<Text, Int>.new(["region", "store", "product"])
  sales.put(["north", "leeds", "tea"], 5)
  sales.update(["north", "york", "tea"], 0, sold => sold += 7)

  var prices = LevelMap<Text, Int>.new(["product"])
  prices.put(["tea"], 300)

  takings = sales.line_up(prices, (sold, price) => sold * (price else fail NoPrice {}))
  by_product = takings.collapsed("store", (a, b) => a + b).swapped("region", "product")
  by_product.each((key, total) => Console.print("{key} {total}"))  // ["tea", "north"] 3600
}
```

### Refusals
A call that's refused changes nothing. It fails with `WrongKeySize`, with a `LevelError` for a name that's `:unknown`, `:repeated` or `:missing`, or with `Collisions { keys }`. That one's message shows keys, so catch it if yours mustn't reach a log. Your own functions may fail too, and their failures pass through.

### The order of entries
Entries come a branch at a time. Siblings stay in the order that they were added, whichever of them vanish. A part that's new goes last, even if it was there once before, or arrives by a graft or a move. Listing, visiting, copies, slices, `collapsed`, totals and reports all follow that order, and `==` ignores it.

## Totals and reports
A *summary* begins as `start`, and `step(so_far, key, value)` returns it with one more entry added. It may have any type, such as a sum or a list. Each summary is made from the entries that it covers, with their whole keys, in the order of `entries`. A step may see an entry more than once.

This reports each region's best store, and the rest of its stores together:

```stet
import local/levelmap { LevelMap }

fn main() {
  var sales = LevelMap<Text, Int>.new(["region", "store"])
  sales.put(["north", "leeds"], 5)
  sales.put(["north", "york"], 7)
  sales.put(["north", "hull"], 5)

  report = sales.report(
    ["region", "store"],
    0,
    (sum, _, sold) => sum + sold,
    limits: [("store", 1)],
    order: (_, a, b) => a.summary > b.summary,
  )

  // The rows are the grand total, the north, york, and the others in the north.
  Console.print("{report.rows.map(row => row.summary)}")  // [17, 17, 7, 10]
  Console.print("{report.rows[3].parts}")  // [part(north), others]
}
```

| Call | What it does |
|-|-|
| `totals(levels, start, step)` | Returns a map with just those levels, in that order, and a summary wherever there are entries. With `[]`, it holds the grand total under the key `[]`, unless the map is empty. |
| `report(down, start, step)` | Returns a `Report { columns, rows }`, with the levels in `down` going down the page. |

A `Row { parts, count, summary, cells }` says how many entries it covers, and their summary. The grand total has no parts and comes first, and each row is followed at once by those beneath it. Only an empty map's grand total covers nothing. Each part and column is a `Heading`, which is `:part(k)` or `:others`.

| A report's option | What it does |
|-|-|
| `across: "month"` | That level's parts are the `columns`. A row has a `Cell { column, count, summary }` for each one where it has entries, in the columns' order. |
| `order: (level, a, b) => …` | Says whether `a` goes before `b`, among the sibling rows or the columns at the level of that name. Each is a `Sibling { part, count, summary }`, and a column's is of the whole map. Compare with `<` or `>`, and not `<=` or `>=`, so that ties stay in the order of their first entries. The default is `all_tied`. |
| `limits: [("store", 5)]` | Keeps that many of the first siblings under each row, or of the columns. Any that are left become one `:others`, which comes last and has no rows beneath it. A limit is a `Size`, so it can be 0 but not less. |
| `columns: ["jan", "feb"]` | Makes these parts the columns, in this order, even if they have no entries. One that's listed twice keeps its first place, and `order` isn't asked about them. A limit keeps that many of the first, empty or not. Entries whose part is dropped or isn't listed go in an `:others` column, which is only there if there are any. Without `across`, the list has no effect. |

**An order has to place a NaN itself, or a limit can keep the wrong rows.** A NaN is neither more nor less than any number, so `a.summary > b.summary` ties it with all of them. To put the largest first and a NaN last, write `a.summary > b.summary or (b.summary.is_nan() and not a.summary.is_nan())`.

Names are checked before your functions run. One that the map lacks is `:unknown`, a level that's kept, shown or limited twice is `:repeated`, and one that's limited but not shown is `:missing`.

## Printing and JSON
An `Entry`, a `Sibling`, and a `Report` and all that it holds can be printed, if their parts, values and summaries can be printed on their own. An optional can't, so a sibling or a report with an optional summary doesn't print. They can all be written as JSON, or in any other format, if what they hold can. In JSON a heading is `{"part":"jan"}` or `"others"`.

## Costs
- A call on one key takes a hash lookup for each level. On average that's so for `remove` too, however many siblings there are.
- Cutting at the outermost levels moves whole branches without visiting them. So does grafting there, where there's no branch yet, if the slice's levels are in the map's order. `slice` and `move` copy the entries that they select, and changing the levels copies every entry.
- A slice, a cut or a move at an inner level takes time in the number of branches above it, however little it selects. For many of them, swap that level to the top first.
- `graft_with` copies each existing value that it combines, so that a failure can leave the map as it was. To grow one large value a little at a time, use `update`.
- `totals` and `report` copy each entry once, and `start` for each summary. `totals` steps through each entry once. `report` does so once for each row and cell that covers it, and once more at each level where it's put in order. A cell that's left out costs nothing.
- The number of summaries that a report holds at once goes by what it shows. While it chooses among siblings, it holds about twice as many as their limit, however many it leaves out.
- A branch gives back room as it shrinks, so a slice or a copy takes room and time in line with what it holds now.
- Visiting a branch is slower once it has lost children: up to four times, for a million that were all replaced in a random order.
- Checking level names takes time in the square of their number, which shows at thousands of levels.

On 100 × 100 × 100 entries, no call took more than about a second, and nor did a report of a million entries with 100,000 rows and 100,000 columns, listed or not (test/large.stet).

## What's proved
Stet proves that no branch is ever empty, and that every count is right. It proves that a call changes only the entries that it should and leaves the rest in their order, and that one that's refused changes nothing. A graft never overwrites an entry unless you give it a combining function, and reordering the levels and putting them back restores the same entries. Each total, row and cell counts and summarizes just the entries that it covers.

Where a new part goes among its siblings, which rows a report's order and limits choose, and how results print are only tested. Speed and memory are only measured. The rest of this section has the details.

### The rules that are proved
These hold for every map:
- No call leaves an empty branch, or a key with the wrong number of parts. No call but `rename` changes the levels of the map that it's called on.
- `entries` has each entry exactly once. `size`, `is_empty` and `count` agree with it, and `children` lists each part that has entries under it once, with their true number.
- No call changes the order in which `entries` lists the entries that it leaves in a map, whatever it removes, cuts, moves or adds.
- `==` is true just when two maps have the same levels in the same order, and the same entries.

These hold for the calls on entries:
- `get` and `has` find an entry just when it's there. `put`, `remove` and `update` change the entry that they name, and no other. All five refuse a key just when it's the wrong size, and then change nothing.
- `update` stores what `change` makes of the value, or of `initial`. If `change` fails, no entry is lost or added.
- `map`, `filter` and `filter_map` give what their function says for each entry, and nothing else.

These hold for slices:
- `slice` and `cut` return just the selected entries, and `cut` removes just those. Grafting a cut back always succeeds, and restores the same entries.
- `graft` never overwrites an entry. If the levels fit, it either adds all of the slice, or changes nothing and lists each colliding key once.
- `graft_with` combines the values that collide and keeps the rest. It's only refused if the levels don't fit. If it's refused or `combine` fails, the map is unchanged.
- `move` loses and overwrites nothing. If both selections fix the same levels, it either takes each selected entry to its new key and leaves the rest, or changes nothing and lists each colliding key once. Otherwise it's refused, and changes nothing.
- Between two maps with the same levels in the same order, grafting a slice and then cutting it either takes just the selected entries across and overwrites none, or leaves both maps as they were.

These hold for the calls on levels:
- `reordered` accepts any order of the levels and `swapped` any two, and both keep each value under the same named parts. Putting the levels back restores the same entries.
- `with_level` puts the level where it's asked to, and each value under its old key with the part that `part_of` gave.
- `without_level` either keeps every entry, or lists once each shorter key that entries would share.
- `collapsed` gives each shorter key the values that meet there, combined in the order of `entries`, and has no other keys.
- `rename` gives exactly the new name to the level that's named, and changes nothing else.
- `line_up` gives each of the deep map's keys `pair` of its value and its partner by level name, and has no other keys. `unmatched_in` gives just the shallow entries that are nobody's partner.
- Each of these is refused with a `LevelError` just when a name is unknown, repeated or missing, even if a map is empty.

These hold for totals and reports, whatever the order, limits and list of columns:
- `totals` has the levels that were named, and a key just where there are entries. Its value is what the step makes of just those entries, in the order of `entries`.
- Each row and cell counts and summarizes just the entries that it covers, in the order of `entries`. An `:others` covers the entries that its sibling rows, or the other columns, leave over.
- The grand total comes first, and counts the whole map. No row, column or cell comes twice, and none is empty but the grand total or a column that you listed.
- A row's count is the sum of those directly beneath it, unless it's an `:others` or at the last level.
- With a level across, a row's cells add up to its count. Each is in one of the report's columns, and they come in the columns' order. With no level across, there are no columns or cells.
- With a level across and a list, each part that you list is a column, once and in your order, up to any limit. The only other column is a last `:others`, which is there just when some entry's part has no column of its own.
- If a report succeeds both with a list and without, the two have the same rows in the same order, with the same parts, counts and summaries.
- Both calls are refused with a `LevelError` just when a name is unknown, repeated or missing, even if the map is empty.

### Where the proofs stop
- Each rule is proved for Int values and summaries, and for Int keys or Text keys, though not always both. The same code runs for every type. The calls in test/other_types.stet are also proved for variant keys and list values.
- They hold for any function that you pass, as long as it has no effects, changes no variable outside it, and doesn't itself fail with one of this package's failures.
- They don't rule out a panic. For example, a call recurses for each level, so enough levels could use up the stack.

### What's only tested
The tests check these things, and no proof does:
- `each` visits every entry once.
- A new part goes last. `children`, `each`, and the entries of a slice or any other new map come in the order that's described above.
- A report's rows follow your order and limits, and so do its columns when there's no list. The proofs say that the numbers shown are right, but not which parts are shown and which go in `:others`, even with no limit.
- Each row is followed at once by those beneath it, and an `:others` row comes last and has none beneath it.
- Names are checked before a step or an order runs, and the order isn't asked about listed columns.
- Results print, and are written as JSON, as they should be.
- A `LevelError` holds the right name and reason, a `WrongKeySize` holds the right numbers, and each failure has the right message.
- A call stops at your function's first failure and passes it on, and a failed `update` keeps what it did to an existing value.

tests/ has examples, and compares generated runs of calls with a plain list of rows, order included. Those runs include bad level names, keys of the wrong size and functions that fail. Totals and reports are compared with plain versions too, under generated orders, limits and lists of columns. test/installed.sh runs the examples above, and the programs in installed/, in a project that has added the package. Speed and memory are only measured, by test/large.stet and test/memory.stet.
