// A program that uses the package. It keeps a shop's sales by region, store and product.
import levelmap { Collisions, Heading, LevelMap, Report }
import unicode

const months: List<Text> = ["jan", "feb", "mar", "apr"]

data NoPrice {}

fn main() {
  var sales = LevelMap<Text, Int>.new(["region", "store", "product"])
  sales.put(["north", "leeds", "tea"], 5)
  sales.put(["north", "leeds", "jam"], 2)
  sales.put(["north", "york", "tea"], 7)
  sales.update(["south", "bath", "jam"], 0, sold => sold += 4)
  print_map("Sales", sales)
  print_map("Tea", sales.slice([("product", "tea")]))

  var prices = LevelMap<Text, Int>.new(["product"])
  prices.put(["tea"], 300)
  prices.put(["jam"], 250)
  takings = sales.line_up(prices, (sold, price) => sold * (price else fail NoPrice {}))
  print_map("Takings", takings.collapsed("store", (a, b) => a + b).swapped("region", "product"))

  // York closes, and Leeds takes over its sales. Both sold tea, so a plain move is refused.
  sales.move([("store", "york")], [("store", "leeds")]) catch Collisions { keys } {
    for key in keys {
      Console.print("Refused: {key.join("/")} would be overwritten")
    }
  }

  york = sales.cut([("store", "york")])
  sales.graft_with([("store", "leeds")], york, (a, b) => a + b)

  // Bath and the south vanish along with their only entry.
  sales.remove(["south", "bath", "jam"])
  print_map("Sales", sales)

  print_year_to_date()
}

// Shows each region's best store and the rest, with the months across. April has no sales yet.
fn print_year_to_date() {
  var sales = LevelMap<Text, Int>.new(["region", "store", "month"])
  sales.put(["north", "leeds", "feb"], 3)
  sales.put(["north", "leeds", "jan"], 5)
  sales.put(["north", "york", "jan"], 7)
  sales.put(["north", "hull", "feb"], 8)
  sales.put(["north", "hull", "mar"], 1)
  sales.put(["south", "bath", "jan"], 4)
  sales.put(["south", "bath", "mar"], 30)

  report = sales.report(
    ["region", "store"],
    0,
    (sum, _, sold) => sum + sold,
    across: "month",
    limits: [("store", 1)],
    order: (_, a, b) => a.summary > b.summary,
    columns: months,
  )
  print_table("Year to date", report)
}

fn print_table(title: Str, report: Report<Text, Int>) {
  var lines: List<List<Text>> = [[title, "total"] + report.columns.map(label)]
  for row in report.rows {
    name = row.parts.last().map(label) else "all"
    sums = Map.of(row.cells, cell => (cell.column, "{cell.summary}"))
    var line: List<Text> = ["  ".repeat(row.parts.size) + name, "{row.summary}"]
    for column in report.columns { line.push(sums.get(column) else "-") }
    lines.push(line)
  }

  alignments =
    List<unicode.Align>.filled_by(lines[0].size, at => if at == 0 { :left } else { :right })
  Console.print(unicode.format_table(lines, alignments).trim_end())
}

fn label(heading: Heading<Text>) -> Text {
  match heading {
    :part(part) => part
    :others => "(others)"
  }
}

fn print_map(title: Str, map: LevelMap<Text, Int>) {
  Console.print("{title} by {map.levels.join(", ")}")
  print_branch(map, [])
}

fn print_branch(map: LevelMap<Text, Int>, prefix: List<Text>) {
  decreases map.levels.size - prefix.size

  for (part, count) in map.children(prefix) {
    key = (copy prefix) + [part]
    indent = "  ".repeat(key.size)
    if key.size < map.levels.size {
      Console.print("{indent}{part} ({count.with_noun("entry", "entries")})")
      print_branch(map, key)  // allow(deep-input): it goes one call deeper for each level.
    } else if map.get(key) is some(value) {
      Console.print("{indent}{part}: {value}")
    }
  }
}
