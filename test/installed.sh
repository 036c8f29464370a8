#!/bin/sh
# Adds the package to a new program, as a user does. The other tests can't show what that's like,
# since a failure that holds a text or a list prints by its parts only until it's installed.
set -eu

package=$PWD
program=$(mktemp -d)
trap 'rm -rf "$program"' EXIT
cd "$program"
mkdir src
cp "$package/package.stet" .

expect_output() {
  stet run src/main.stet > actual < /dev/null
  diff - actual
}

readme_example() {
  awk -v wanted="$1" '/^```/ { inside = /stet/ && ++seen == wanted; next } inside' "$package/README.md"
}

# The README's first example prints what its comments say.
readme_example 1 > src/main.stet
stet add "$package" local/levelmap
sed -n 's|.*Console.print.*  // ||p' src/main.stet | expect_output

# Its second takes york from one map to another, and loses nothing if that's refused.
cat > src/main.stet <<END
import local/levelmap { Collisions, LevelMap }

type Stock = LevelMap<Text, Int>

fn take_york(edit first: Stock, edit second: Stock) {
$(readme_example 2 | sed 's/^/  /')
}

fn lines(stock: Stock) -> List<Text> {
  stock.entries().map(entry => "{entry.key.join(" ")} {entry.value}")
}

fn main() {
  for (product, count) in [("tea", 5), ("milk", 1)] {
    var first = Stock.new(["store", "product"]), second = Stock.new(["store", "product"])
    first.put(["york", "tea"], 7)
    first.put(["york", "jam"], 2)
    second.put(["york", product], count)
    take_york(edit first, edit second) catch Collisions { keys } { Console.print("{keys}") }
    Console.print("{lines(first)} {lines(second)}")
  }
}
END
expect_output <<'END'
[["york", "tea"]]
["york tea 7", "york jam 2"] ["york tea 5"]
[] ["york milk 1", "york tea 7", "york jam 2"]
END

# Each call that can be refused is here, and it only compiles if all of its failures can be printed.
cat > src/main.stet <<'END'
import local/levelmap { LevelMap }

fn print_refusal<E: Shown>(call: fn() fails E) {
  call() catch e { Console.print("{e}") }
}

fn main() {
  print_refusal(() => {
    var map = LevelMap<Text, Int>.new(["store"])
    map.put(["york"], 1)
    map.update(["york"], 0, sold => sold = 2)
    map.remove(["leeds"])
    _ = (map.get(["york"]), map.has(["york"]), map.count([]), map.children([]))
    map.graft_with([], map.slice([]), max)
    _ = map.cut([("store", "leeds")])
    map.move([], [])
    _ = map.reordered(["store"]).swapped("store", "store").collapsed("store", max)
    _ = map.with_level("year", (_, _) => "2026").without_level("year")
    _ = map.line_up(map, (sold, _) => sold).unmatched_in(map)
    _ = map.totals([], 0, (_, _, sold) => sold).report([], 0, (_, _, sold) => sold)
    map.rename("store", "shop")
    map.graft([], map.slice([]))
  })
}
END
echo 'entries would be overwritten at [["york"]]' | expect_output

# All that a report holds can be read and printed, even with keys that have no order.
cat > src/main.stet <<'END'
import local/levelmap { Cell, Heading, LevelMap, Report, Row }

data Name { word: Text }

Name is Shown {
  fn text(self) -> Text { @word }
}

fn main() {
  var sales = LevelMap<Name, Int>.new(["store", "month"])
  sales.put([Name { word: "others" }, Name { word: "jan" }], 5)
  report: Report<Name, F64> = sales.report(
    ["store"],
    0.5,
    (sum, _, sold) => sum + F64(sold),
    across: "month",
    limits: [("month", 0)],
  )
  row: Row<Name, F64> = report.rows[1]
  cell: Cell<Name, F64> = row.cells[0]
  heading: Heading<Name> = row.parts[0]
  if heading is :part(name) { Console.print("{name.word} {row.count} {row.summary}") }
  Console.print("{heading} {cell.column} {heading == report.columns[0]} {cell.count} {cell.summary}")
  Console.print("{report}")

  months = [Name { word: "feb" }, Name { word: "jan" }]
  listed = sales.report([], 0, (sum, _, sold) => sum + sold, across: "month", columns: months)
  Console.print("{listed.columns}")
}
END
cells='count: 1, summary: 5.5, cells: [Cell { column: others, count: 1, summary: 5.5 }]'
expect_output <<END
others 1 5.5
part(others) others false 1 5.5
Report { columns: [others], rows: [Row { parts: [], $cells }, Row { parts: [part(others)], $cells }] }
[part(feb), part(jan)]
END

# Entries and siblings print, and entries and reports can be sent as JSON.
cat > src/main.stet <<'END'
import json { Json }
import local/levelmap { Entry, Heading, LevelMap, Report }

data Listing is Json { entries: List<Entry<Text, Int>> }
data Reply is Json { report: Report<Text, Int> }

fn add(take sum: Int, _key: [Text], sold: Int) -> Int { sum + sold }

fn main() {
  var sales = LevelMap<Text, Int>.new(["store", "month"])
  for (store, month, sold) in [
    ("leeds", "jan", 5), ("leeds", "feb", 3), ("leeds", "mar", 9), ("york", "jan", 7),
    ("hull", "jan", 1), ("hull", "feb", 8), ("bath", "feb", 4), ("bath", "mar", 6),
  ] {
    sales.put([store, month], sold)
  }

  york = sales.slice([("store", "york")])
  Console.print("{york.entries()}")
  Console.print(json.encode(york.entries()))
  Console.print(json.encode(Listing { entries: york.entries() }))

  var leeds = ""
  _ = sales.report(["store"], 0, add, order: (_, a, b) => {
    if a.part == "leeds" { leeds = "{a}" }
    if b.part == "leeds" { leeds = "{b}" }
    false
  })
  Console.print(leeds)

  Console.print(json.encode(Reply { report: york.report([], 0, add, across: "month") }))
  Console.print(json.encode(Heading<Text>.others))
  Console.print(json.encode(sales.report(["store"], 0, add, limits: [("store", 1)])))

  var total = LevelMap<Text, Int>.new([])
  total.put([], 4)
  Console.print("{total.entries()}")
  Console.print(json.encode(total.entries()))
}
END
expect_output <<'END'
[Entry { key: ["jan"], value: 7 }]
[{"key":["jan"],"value":7}]
{"entries":[{"key":["jan"],"value":7}]}
Sibling { part: leeds, count: 3, summary: 17 }
{"report":{"columns":[{"part":"jan"}],"rows":[{"parts":[],"count":1,"summary":7,"cells":[{"column":{"part":"jan"},"count":1,"summary":7}]}]}}
"others"
{"columns":[],"rows":[{"parts":[],"count":8,"summary":43,"cells":[]},{"parts":[{"part":"leeds"}],"count":3,"summary":17,"cells":[]},{"parts":["others"],"count":5,"summary":26,"cells":[]}]}
[Entry { key: [], value: 4 }]
[{"key":[],"value":4}]
END

# Every type of result prints if its parts do, and reads back from JSON and from bytes.
cat > src/main.stet <<'END'
import bytes { Bytes }
import json { Json }
import local/levelmap { Cell, Entry, Heading, LevelMap, Report, Row, Sibling }

data Name { word: Text }
type Part = year(Int) | name(Text)

data Results<K, S> {
  entry: Entry<K, S>,
  sibling: Sibling<K, S>,
  report: Report<K, S>,
  row: Row<K, S>,
  cell: Cell<K, S>,
  heading: Heading<K>,
}

Results<K: Json, S: Json> is Json

data Saved is Bytes { results: Results<Text, Int> }

fn results_of<K: Key + Copy + Owned, S: Copy + Owned>(part: K, value: S) -> Results<K, S> {
  var map = LevelMap<K, S>.new(["down", "across"])
  map.put([part, part], value)
  report = map.report(["down"], value, (_, _, last) => last, across: "across", limits: [("down", 0)])
  Results {
    entry: map.entries()[0],
    sibling: Sibling { part, count: 1, summary: value },
    row: report.rows[1],
    cell: report.rows[1].cells[0],
    heading: report.columns[0],
    report,
  }
}

fn reads_back<K: Key + Copy + Owned + Json, S: Equal + Copy + Owned + Json>(
  part: K,
  value: S,
) -> Bool {
  results = results_of(part, value)
  json.try_decode<Results<K, S>>(json.encode(results)) == results
}

fn prints<K: Key + Copy + Owned + Shown, S: Copy + Owned + Shown>(part: K, value: S) -> Bool {
  results = results_of(part, value)
  "{results.entry}".ends_with("value: {value} }")
    and "{results.sibling}" == "Sibling \{ part: {part}, count: 1, summary: {value} }"
    and "{results}".count("summary: {value}") == 8
}

fn check<K: Key + Copy + Owned + Shown + Json, S: Equal + Copy + Owned + Shown + Json>(
  part: K,
  value: S,
) {
  Console.print("{prints(part, value)} {reads_back(part, value)}")
}

fn main() {
  check<Text, Text>("york", "tea")
  check<u8, F64>(1, 0.5)
  check<Name, List<Int>>(Name { word: "york" }, [1, 2])
  check<Part, Name>(:year(2026), Name { word: "tea" })
  check<(Int, Text), Map<Text, Int>>((1, "a"), Map.of_pairs([("tea", 1)]))

  // An optional can't be printed on its own, but it can be written.
  Console.print("{reads_back<Int, Int?>(1, none)} {reads_back<Int, Int?>(1, 2)}")

  saved = Saved { results: results_of<Text, Int>("york", 7) }
  Console.print("{bytes.try_decode<Saved>(bytes.encode(saved)) == saved}")
}
END
expect_output <<'END'
true true
true true
true true
true true
true true
true true
true
END
