# levelmap
A Stet package for a map of maps to any fixed depth, such as sales by region, then store, then product. Each level has a name, each branch knows how many entries are below it, and a branch vanishes with its last entry.

Add it to a program with `stet add DIR local/levelmap`, where DIR is this folder.

```stet
import local/levelmap { LevelMap }

data NoPrice {}

fn main() {
  var sales = LevelMap<Text, Int>.new(["region", "store", "product"])
  sales.put(["north", "leeds", "tea"], 5)
  sales.put(["north", "york", "tea"], 7)
  sales.update(["south", "bath", "jam"], 0, sold => sold += 4)
  Console.print("{sales.count(["north"])}")  // 2

  // Copy one store's sales to another, and close the south.
  sales.graft([("store", "hull")], sales.slice([("store", "leeds")]))
  sales.remove(["south", "bath", "jam"])
  Console.print("{sales.children([])}")  // [("north", 3)]

  var prices = LevelMap<Text, Int>.new(["product"])
  prices.put(["tea"], 300)
  takings = sales.line_up(prices, (sold, price) => sold * (price else fail NoPrice {}))
  by_product = takings.collapsed("store", (a, b) => a + b).swapped("region", "product")
  by_product.each((key, total) => Console.print("{key} {total}"))  // ["tea", "north"] 5100
}
```

demo/main.stet is a longer example, which `stet build demo/main.stet -o tmp/demo` builds.

## Calls
A `LevelMap<K, V>` has values of type V, under keys that have one K for each level. For levels of different types, make K a variant, such as `year(Int) | name(Text)`. A map with no levels holds one value at most, under the key `[]`.

| Entries | |
|-|-|
| `new(levels)` | Makes an empty map. `levels`, `size()` and `is_empty()` describe one. |
| `get(key)`, `has(key)`, `put(key, value)`, `remove(key)` | Work as a Map's do. |
| `update(key, initial, change)` | Edits a value in place, starting from `initial` if there's none. |
| `count(prefix)` | The number of entries under a branch, without visiting them. |
| `children(prefix)` | The parts under a branch, each with its count. |
| `entries()`, `each(visit)` | Lists or visits every key and value. |
| `map(f)`, `filter(f)`, `filter_map(f)` | Make a new map. `f` gets each key and value. |

A *selection*, such as `[("product", "tea")]`, fixes the part at any of the levels. Its *slice* is a map of the other levels.

| Slices | |
|-|-|
| `slice(selection)`, `cut(selection)` | Returns the slice. `cut` also removes it. |
| `graft(selection, slice)` | Adds a slice, whose levels may be in any order. It's refused if a key is taken. |
| `graft_with(selection, slice, combine)` | The same, but a key that's taken gets `combine(existing, incoming)`. With the selection `[]`, it merges two maps. |
| `move(source, target)` | Cuts and grafts in one call, so that a refusal removes nothing. |

| Levels | |
|-|-|
| `reordered(levels)`, `swapped(a, b)` | A new map with the levels in another order. |
| `with_level(name, part_of, above: level)` | A new map with one more level. `part_of` gets each key and value. Without `above`, the level goes at the bottom. |
| `without_level(name)` | A new map with one level fewer. It's refused if entries would collide. |
| `collapsed(name, combine)` | The same, but values that collide are combined. |
| `rename(level, new_name)` | Renames a level in place. |
| `deep.line_up(shallow, pair)` | A new map with `pair(value, partner)` at each of `deep`'s keys. The partner is the shallow value whose key agrees by level name, or none. |
| `shallow.unmatched_in(deep)` | The shallow entries that are nobody's partner. |

A call that's refused changes nothing. It fails with `WrongKeySize`, with a `LevelError` for a name that's `:unknown`, `:repeated` or `:missing`, or with `Collisions { keys }`. Your own functions may fail too, and their failures pass through.

Entries come a branch at a time. Branches are in the order that they were added, except that when one vanishes, its last sibling takes its place. `collapsed` combines in that order, and `==` ignores it.

A call on one key takes a hash lookup for each level. Cutting at the outermost levels, and grafting where there's no branch yet, move whole branches without visiting them. Changing the levels copies every entry. On a million entries in three levels, no call took more than about a second (test/large.stet).

## What's proved
- No call leaves an empty branch, or a key with the wrong number of parts.
- `count` is the number of `entries` under its prefix, and `entries` has each entry exactly once.
- `put` and `remove` change the entry that they name, and no other.
- `reordered` accepts any order of the levels, and keeps each value under the same named parts. Putting the levels back restores the same entries.
- `graft` never overwrites an entry. If the levels fit, it either adds all of the slice, or changes nothing and lists each colliding key once.
- `slice` and `cut` return just the selected entries, and `cut` removes just those. Grafting a cut back always succeeds, and restores the same entries.
- If `graft_with` succeeds, it has combined the values that collided and kept the rest. If it or `move` fails, the map is unchanged.
- If `without_level` succeeds, it has kept every entry.

The proofs are checked for Int values under Text or Int keys, and for the functions that this project passes in. They cover calls that return, and so don't rule out a panic, such as running out of stack with tens of thousands of levels.

The rest is only tested: what `update`, `children`, `each`, `map`, `filter`, `filter_map`, `move`, `swapped`, `with_level`, `collapsed`, `rename`, `line_up` and `unmatched_in` give, and when `graft_with` and `without_level` are refused. tests/ has examples, and compares generated runs of calls with a plain list of rows.
