#!/bin/sh
# Adds the package to a new program, as a user does. The other tests can't show what that's like,
# since a failure that holds a text or a list prints by its parts only until it's installed.
set -eu

package=$PWD
program=$(mktemp -d)
trap 'rm -rf "$program"' EXIT
cd "$program"
mkdir src
cp "$package/package.stet" .

expect_output() {
  stet run src/main.stet > actual < /dev/null
  diff - actual
}

# The README's example prints what its comments say.
awk '/^```/ { inside = /stet/; next } inside' "$package/README.md" > src/main.stet
stet add "$package" local/levelmap
sed -n 's|.*Console.print.*  // ||p' src/main.stet | expect_output

# Each call that can be refused is here, and it only compiles if all of its failures can be printed.
cat > src/main.stet <<'END'
import local/levelmap { LevelMap }

fn print_refusal<E: Shown>(call: fn() fails E) {
  call() catch e { Console.print("{e}") }
}

fn main() {
  print_refusal(() => {
    var map = LevelMap<Text, Int>.new(["store"])
    map.put(["york"], 1)
    map.update(["york"], 0, sold => sold = 2)
    map.remove(["leeds"])
    _ = (map.get(["york"]), map.has(["york"]), map.count([]), map.children([]))
    map.graft_with([], map.slice([]), max)
    _ = map.cut([("store", "leeds")])
    map.move([], [])
    _ = map.reordered(["store"]).swapped("store", "store").collapsed("store", max)
    _ = map.with_level("year", (_, _) => "2026").without_level("year")
    _ = map.line_up(map, (sold, _) => sold).unmatched_in(map)
    _ = map.totals([], 0, (_, _, sold) => sold).report([], 0, (_, _, sold) => sold)
    map.rename("store", "shop")
    map.graft([], map.slice([]))
  })
}
END
echo 'entries would be overwritten at [["york"]]' | expect_output

# All that a report holds can be read and printed, even with keys that have no order.
cat > src/main.stet <<'END'
import local/levelmap { Cell, Heading, LevelMap, Report, Row }

data Name { word: Text }

Name is Shown {
  fn text(self) -> Text { @word }
}

fn main() {
  var sales = LevelMap<Name, Int>.new(["store", "month"])
  sales.put([Name { word: "others" }, Name { word: "jan" }], 5)
  report: Report<Name, F64> = sales.report(
    ["store"],
    0.5,
    (sum, _, sold) => sum + F64(sold),
    across: "month",
    limits: [("month", 0)],
  )
  row: Row<Name, F64> = report.rows[1]
  cell: Cell<Name, F64> = row.cells[0]
  heading: Heading<Name> = row.parts[0]
  if heading is :part(name) { Console.print("{name.word} {row.count} {row.summary}") }
  Console.print("{heading} {cell.column} {heading == report.columns[0]} {cell.count} {cell.summary}")
  Console.print("{report}")

  months = [Name { word: "feb" }, Name { word: "jan" }]
  listed = sales.report([], 0, (sum, _, sold) => sum + sold, across: "month", columns: months)
  Console.print("{listed.columns}")
}
END
cells='count: 1, summary: 5.5, cells: [Cell { column: others, count: 1, summary: 5.5 }]'
expect_output <<END
others 1 5.5
part(others) others false 1 5.5
Report { columns: [others], rows: [Row { parts: [], $cells }, Row { parts: [part(others)], $cells }] }
[part(feb), part(jan)]
END
