import levelmap { Heading, LevelMap, Report, Sibling }
import ./failures { Stopped }
import ./samples { add, no_region_month_sales, region_month_sales }

// The rows, each written like "north/leeds (2, 8)" and then its cells. A star stands for the
// others.
fn row_lines<S: Shown>(report: Report<Text, S>) -> List<Text> {
  report.rows.map(row => {
    title = if row.parts.is_empty() { "total" } else { row.parts.map(label).join("/") }
    cells = row.cells.map(cell => " | {label(cell.column)} ({cell.count}, {cell.summary})")
    "{title} ({row.count}, {row.summary}){cells.join("")}"
  })
}

fn label(heading: Heading<Text>) -> Text {
  match heading {
    :part(part) => part
    :others => "*"
  }
}

fn largest_first(_level: Str, a: Sibling<Text, Int>, b: Sibling<Text, Int>) -> Bool {
  a.summary > b.summary
}

test "the grand total comes first, and each row is followed by those beneath it" {
  report = region_month_sales().report(["region", "store"], 0, add)
  expect report.columns == []
  expect row_lines(report) == [
    "total (8, 60)", "north (5, 24)", "north/leeds (2, 8)", "north/york (1, 7)",
    "north/hull (2, 9)", "south (2, 34)", "south/bath (2, 34)", "west (1, 2)", "west/truro (1, 2)",
  ]

  // With nothing left over, there's no others row.
  expect region_month_sales().report(["region", "store"], 0, add, limits: [("store", 3)]) == report
}

test "a limit keeps the first siblings under each row, and the rest become one row" {
  report = region_month_sales().report(
    ["region", "store"],
    0,
    add,
    limits: [("store", 1), ("region", 2)],
    order: largest_first,
  )
  expect row_lines(report) == [
    "total (8, 60)", "south (2, 34)", "south/bath (2, 34)", "north (5, 24)", "north/hull (2, 9)",
    "north/* (3, 15)", "* (1, 2)",
  ]
}

test "ties keep the first order, and the others are summarized in the map's order" {
  report = region_month_sales().report(
    ["store"],
    List<Int>(),
    (list, _, sold) => list + [sold],
    limits: [("store", 1)],
    order: (_, a, b) => a.count > b.count,
  )
  expect row_lines(report)
    == ["total (8, [5, 3, 7, 8, 1, 4, 30, 2])", "leeds (2, [5, 3])", "* (6, [7, 8, 1, 4, 30, 2])"]
}

test "each level can have an order of its own" {
  report = region_month_sales().report(["month", "region"], 0, add, order: (level, a, b) => {
    if level == "month" { a.part > b.part } else { a.summary < b.summary }
  })

  expect row_lines(report) == [
    "total (8, 60)", "mar (2, 31)", "mar/north (1, 1)", "mar/south (1, 30)", "jan (3, 16)",
    "jan/south (1, 4)", "jan/north (2, 12)", "feb (3, 13)", "feb/west (1, 2)", "feb/north (2, 11)",
  ]
}

test "a limit keeps the largest, if the order puts a NaN last" {
  var ratios = LevelMap<Text, F64>.new(["store"])
  ratios.put(["leeds"], 1.0)
  ratios.put(["york"], 0.0 / 0.0)
  ratios.put(["hull"], 5.0)
  report = ratios.report(
    ["store"],
    0.0,
    (sum, _, ratio) => sum + ratio,
    limits: [("store", 1)],
    order: (_, a, b) => a.summary > b.summary or (b.summary.is_nan() and not a.summary.is_nan()),
  )
  expect report.rows.map(row => row.parts) == [[], [:part("hull")], [:others]]
  expect report.rows.map(row => row.count) == [3, 1, 2]
}

test "a limit of 0 leaves only the others" {
  report = region_month_sales().report(["region", "store"], 0, add, limits: [("region", 0)])
  expect row_lines(report) == ["total (8, 60)", "* (8, 60)"]
}

test "a part that's called others is an ordinary one" {
  var sales = no_region_month_sales()
  sales.put(["others", "bath", "jan"], 4)
  sales.put(["west", "truro", "feb"], 2)
  expect row_lines(sales.report(["region", "store"], 0, add, limits: [("region", 1)]))
    == ["total (2, 6)", "others (1, 4)", "others/bath (1, 4)", "* (1, 2)"]
}

test "a report by no levels, or of an empty map, has just the grand total" {
  expect row_lines(region_month_sales().report([], 0, add)) == ["total (8, 60)"]
  expect row_lines(no_region_month_sales().report(["region"], 9, add, limits: [("region", 0)]))
    == ["total (0, 9)"]
}

test "a limit on the level across makes an others column" {
  report = region_month_sales()
    .report(["region"], 0, add, across: "month", limits: [("month", 1)], order: largest_first)
  expect report.columns == [:part("mar"), :others]
  expect row_lines(report) == [
    "total (8, 60) | mar (2, 31) | * (6, 29)",
    "south (2, 34) | mar (1, 30) | * (1, 4)",
    "north (5, 24) | mar (1, 1) | * (4, 23)",
    "west (1, 2) | * (1, 2)",
  ]
}

test "an others row has cells too" {
  report = region_month_sales().report(["region"], 0, add, across: "month", limits: [("region", 1)])
  expect row_lines(report) == [
    "total (8, 60) | jan (3, 16) | feb (3, 13) | mar (2, 31)",
    "north (5, 24) | jan (2, 12) | feb (2, 11) | mar (1, 1)",
    "* (3, 36) | jan (1, 4) | feb (1, 2) | mar (1, 30)",
  ]
}

test "an empty map has no columns" {
  limits: List<(Text, Size)> = if each(false, true) { [("month", 0)] } else { [] }
  report = no_region_month_sales().report(["region"], 0, add, across: "month", limits: limits)
  expect report.columns == [] and row_lines(report) == ["total (0, 0)"]
}

test "listed parts are the columns, and one with no entries has no cell" {
  report = by_region(["jan", "feb", "mar", "apr"])
  expect report.columns == [:part("jan"), :part("feb"), :part("mar"), :part("apr")]
  expect row_lines(report) == [
    "total (8, 60) | jan (3, 16) | feb (3, 13) | mar (2, 31)",
    "north (5, 24) | jan (2, 12) | feb (2, 11) | mar (1, 1)",
    "south (2, 34) | jan (1, 4) | mar (1, 30)",
    "west (1, 2) | feb (1, 2)",
  ]

  // A limit that only drops empty columns makes no others.
  limited = by_region(["jan", "feb", "mar", "apr"], limits: [("month", 3)])
  expect limited.columns == [:part("jan"), :part("feb"), :part("mar")]
  expect limited.rows == report.rows
}

fn by_region(months: [Text], limits: [(Text, Size)] = []) -> Report<Text, Int> {
  region_month_sales().report(["region"], 0, add, across: "month", limits: limits, columns: months)
}

test "a slice's report has the listed columns too" {
  west = region_month_sales().slice([("region", "west")])
  report = west.report(["store"], 0, add, across: "month", columns: ["jan", "feb", "mar"])
  expect report.columns == [:part("jan"), :part("feb"), :part("mar")]
  expect row_lines(report) == ["total (1, 2) | feb (1, 2)", "truro (1, 2) | feb (1, 2)"]
}

test "the order applies to the rows, and isn't asked about listed columns" {
  refuses_months = each(false, true)
  report = region_month_sales()
    .report(
      ["region"],
      0,
      add,
      across: "month",
      limits: [("region", 1)],
      order: (level, a, b) => {
        if refuses_months and level == "month" { fail Stopped {} }
        largest_first(level, a, b)
      },
      columns: ["feb", "apr", "jan", "mar"],
    )
  expect report.columns == [:part("feb"), :part("apr"), :part("jan"), :part("mar")]
  expect row_lines(report) == [
    "total (8, 60) | feb (3, 13) | jan (3, 16) | mar (2, 31)",
    "south (2, 34) | jan (1, 4) | mar (1, 30)",
    "* (6, 26) | feb (3, 13) | jan (2, 12) | mar (1, 1)",
  ]
}

test "a limit keeps the first listed columns, empty or not" {
  report = by_region(["apr", "mar", "jan", "feb"], limits: [("month", 2)])
  expect report.columns == [:part("apr"), :part("mar"), :others]
  expect row_lines(report) == [
    "total (8, 60) | mar (2, 31) | * (6, 29)",
    "north (5, 24) | mar (1, 1) | * (4, 23)",
    "south (2, 34) | mar (1, 30) | * (1, 4)",
    "west (1, 2) | * (1, 2)",
  ]

  // A part that's listed twice counts once.
  expect by_region(["apr", "apr", "mar", "jan", "feb"], limits: [("month", 2)]) == report
}

test "a part that's listed twice keeps its first place" {
  report =
    region_month_sales().report([], 0, add, across: "month", columns: ["mar", "jan", "mar", "feb"])
  expect report.columns == [:part("mar"), :part("jan"), :part("feb")]
  expect row_lines(report) == ["total (8, 60) | mar (2, 31) | jan (3, 16) | feb (3, 13)"]
}

test "an empty map has the listed columns" {
  report =
    no_region_month_sales().report(["region"], 0, add, across: "month", columns: ["jan", "feb"])
  expect report.columns == [:part("jan"), :part("feb")] and row_lines(report) == ["total (0, 0)"]
}

test "without a level across, a list has no effect" {
  report = region_month_sales().report(["region"], 0, add, columns: ["jan", "feb", "mar"])
  expect report.columns == []
  expect row_lines(report) == ["total (8, 60)", "north (5, 24)", "south (2, 34)", "west (1, 2)"]
}

test "entries whose part isn't listed are among the others, so the cells still add up" {
  report = by_region(["feb", "apr"])
  expect report.columns == [:part("feb"), :part("apr"), :others]
  expect row_lines(report) == [
    "total (8, 60) | feb (3, 13) | * (5, 47)",
    "north (5, 24) | feb (2, 11) | * (3, 13)",
    "south (2, 34) | * (2, 34)",
    "west (1, 2) | feb (1, 2)",
  ]

  // They share that column with the parts that a limit drops, and don't fill room that it leaves.
  expect by_region(["feb", "apr", "mar"], limits: [("month", 2)]) == report
  expect by_region(["feb", "apr"], limits: [("month", 9)]) == report
}

test "an empty list leaves only the others" {
  report = region_month_sales().report([], 0, add, across: "month", columns: [])
  expect report.columns == [:others] and row_lines(report) == ["total (8, 60) | * (8, 60)"]
}

test "columns of any key type can be listed" {
  expect_listed<Bool>(true, false)
  expect_listed<u8>(9, 0)
  expect_listed<Int?>(none, some(0))
  expect_listed<List<Text>>([], [""])
  expect_listed<(Int, Text)>((1, "a"), (1, "b"))
  expect_listed<Heading<Text>>(:others, :part("others"))
}

fn expect_listed<K: Key + Copy + Owned>(empty: K, filled: K) {
  var map = LevelMap<K, Int>.new(["across"])
  map.put([filled], 5)
  report =
    map.report([], 0, (_, _, sold) => sold, across: "across", columns: [empty, filled, empty])
  expect report.columns == [:part(empty), :part(filled)]
  expect report.rows[0].cells.map(cell => cell.column) == [:part(filled)]
}

test "a report checks its names before any function runs" {
  sales = if each(false, true) { region_month_sales() } else { no_region_month_sales() }
  expect check_names(sales, ["shop"], []) fails :unknown("shop")
  expect check_names(sales, ["region"], [("shop", 1)]) fails :unknown("shop")
  expect check_names(sales, ["region", "region", "shop"], []) fails :unknown("shop")
  expect check_names(sales, ["region", "region"], [("store", 1)]) fails :repeated("region")
  expect check_names(sales, ["region"], [("region", 1), ("region", 1)]) fails :repeated("region")
  expect check_names(sales, ["region"], [("store", 1)]) fails :missing("store")
  expect check_names(sales, ["region"], [], across: "shop") fails :unknown("shop")
  expect check_names(sales, ["region", "month"], [], across: "month") fails :repeated("month")
}

fn check_names(
  sales: LevelMap<Text, Int>,
  down: [Text],
  limits: [(Text, Size)],
  across: Str? = none,
) {
  _ = sales.report(
    down,
    0,
    (_, _, _) => panic("the step was called"),
    across: across,
    limits: limits,
    order: (_, _, _) => panic("the order was called"),
  )
}

test "a failure of the step or of the order passes through a report" {
  sales = region_month_sales()
  expect sales.report(["region"], 0, (sum, _, sold) => {
    if sold == 30 { fail Stopped {} }
    sum + sold
  }) fails Stopped {}

  expect sales.report(["region"], 0, add, order: (_, _, _) => fail Stopped {}) fails Stopped {}
  expect sales.entries() == region_month_sales().entries()
}
