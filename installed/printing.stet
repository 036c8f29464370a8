// Prints every type of result.
import local/levelmap { Cell, Heading, LevelMap, Report, Row }
import ./samples { Name, Part, add, map_with_no_levels, results_of, store_month_sales }

fn main() {
  print_entries()
  print_sibling()
  print_report()

  // Each prints if its parts do, even from generic code.
  Console.print("{prints<Text, Text>("york", "tea")}")
  Console.print("{prints<u8, F64>(1, 0.5)}")
  Console.print("{prints<Name, List<Int>>(Name { word: "york" }, [1, 2])}")
  Console.print("{prints<Part, Name>(:year(2026), Name { word: "tea" })}")
  Console.print("{prints<(Int, Text), Map<Text, Int>>((1, "a"), Map.of_pairs([("tea", 1)]))}")
}

fn print_entries() {
  Console.print("{store_month_sales().slice([("store", "york")]).entries()}")
  Console.print("{map_with_no_levels().entries()}")
}

// Only an order is given siblings.
fn print_sibling() {
  var leeds = ""
  _ = store_month_sales().report(["store"], 0, add, order: (_, a, b) => {
    if a.part == "leeds" { leeds = "{a}" }
    if b.part == "leeds" { leeds = "{b}" }
    false
  })

  Console.print(leeds)
}

// A part that has no order, and says how it prints.
data Label { word: Text }

Label is Shown {
  fn text(self) -> Text { @word }
}

// All that a report holds can be read, and a part that's called others isn't the others.
fn print_report() {
  var sales = LevelMap<Label, Int>.new(["store", "month"])
  sales.put([Label { word: "others" }, Label { word: "jan" }], 5)
  report: Report<Label, F64> = sales.report(
    ["store"],
    0.5,
    (sum, _, sold) => sum + F64(sold),
    across: "month",
    limits: [("month", 0)],
  )
  row: Row<Label, F64> = report.rows[1]
  cell: Cell<Label, F64> = row.cells[0]
  heading: Heading<Label> = row.parts[0]
  if heading is :part(label) { Console.print("{label.word} {row.count} {row.summary}") }
  Console.print("{heading} {cell.column} {heading == report.columns[0]}")
  Console.print("{cell.count} {cell.summary}")
  Console.print("{report}")

  months = [Label { word: "feb" }, Label { word: "jan" }]
  listed = sales.report([], 0, (sum, _, sold) => sum + sold, across: "month", columns: months)
  Console.print("{listed.columns}")
}

fn prints<K: Key + Copy + Owned + Shown, S: Copy + Owned + Shown>(part: K, value: S) -> Bool {
  results = results_of(part, value)
  "{results.entry}".ends_with("value: {value} }")
    and "{results.sibling}" == "Sibling \{ part: {part}, count: 1, summary: {value} }"
    and "{results}".count("summary: {value}") == 8
}
