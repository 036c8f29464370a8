// The order of siblings, and of everything that follows from it.
import levelmap { Collisions, Entry, LevelMap }
import ./samples { add, entry_lines, store_month_sales }

fn parts_under(sales: LevelMap<Text, Int>, prefix: [Text]) -> List<Text> {
  sales.children(prefix).map(child => child.0)
}

test "entries come a branch at a time, in the order that the branches were added" {
  var grid = LevelMap<Int, Text>.new(["row", "column"])
  grid.put([2, 1], "a")
  grid.put([1, 1], "b")
  grid.put([2, 0], "c")
  expect grid.entries().map(entry => entry.key) == [[2, 1], [2, 0], [1, 1]]

  var visited = List<Entry<Int, Text>>()
  grid.each((key, value) => visited.push(Entry { key, value }))
  expect visited == grid.entries()
}

test "when a branch vanishes, its siblings keep their order" {
  var row = LevelMap<Int, Int>.new(["column"])
  for column in 1..=5 { row.put([column], 0) }
  row.remove([1])
  _ = row.cut([("column", 2)])
  row.put([4], 1)
  expect row.children([]) == [(3, 1), (4, 1), (5, 1)]
  expect row.entries().map(entry => entry.key) == [[3], [4], [5]]
}

test "dropping the oldest month leaves the latest figure" {
  var sales = store_month_sales()
  sales.remove(["leeds", "jan"])
  expect parts_under(sales, ["leeds"]) == ["feb", "mar"]
  expect entry_lines(sales.collapsed("month", (_, later) => later))
    == ["leeds 9", "york 7", "hull 8", "bath 6"]
  expect sales.slice([("store", "leeds")]).report([], 0, add, across: "month").columns
    == [:part("feb"), :part("mar")]
}

test "a cut keeps the order on both sides, and what's grafted back goes last" {
  var sales = store_month_sales()
  january = sales.cut([("month", "jan")])
  expect entry_lines(january) == ["leeds 5", "york 7", "hull 1"]
  expect entry_lines(sales)
    == ["leeds/feb 3", "leeds/mar 9", "hull/feb 8", "bath/feb 4", "bath/mar 6"]

  sales.graft([("month", "jan")], january)
  expect parts_under(sales, []) == ["leeds", "hull", "bath", "york"]
  expect parts_under(sales, ["leeds"]) == ["feb", "mar", "jan"]
}

test "a part that comes back or arrives by a move goes last, and a replaced one stays" {
  var sales = store_month_sales()
  sales.remove(["york", "jan"])
  expect parts_under(sales, []) == ["leeds", "hull", "bath"]

  sales.put(["york", "apr"], 2)
  sales.put(["leeds", "jan"], 6)
  expect parts_under(sales, []) == ["leeds", "hull", "bath", "york"]

  sales.move([("store", "leeds")], [("store", "ely")])
  expect parts_under(sales, []) == ["hull", "bath", "york", "ely"]
  expect parts_under(sales, ["ely"]) == ["jan", "feb", "mar"]
}

test "a branch keeps its place when a move only changes what's under it" {
  var sales = store_month_sales()
  sales.move([("month", "jan")], [("month", "apr")])
  expect parts_under(sales, []) == ["leeds", "york", "hull", "bath"]
  expect parts_under(sales, ["leeds"]) == ["feb", "mar", "apr"]
}

test "a graft meets its slice's entries in their order" {
  var sales = store_month_sales(), more = store_month_sales()
  more.remove(["leeds", "jan"])
  more.remove(["york", "jan"])
  keys = more.entries().map(entry => entry.key)
  expect sales.graft([], more) fails Collisions { keys: keys }

  var met = List<Int>()
  sales.graft_with([], more, (_, incoming) => {
    met.push(incoming)
    incoming
  })

  expect met == [3, 9, 1, 8, 4, 6]
}

test "swapped levels and totals follow the order of the entries that are left" {
  var sales = store_month_sales()
  sales.remove(["york", "jan"])
  sales.remove(["leeds", "jan"])
  expect entry_lines(sales.swapped("store", "month"))
    == ["feb/leeds 3", "feb/hull 8", "feb/bath 4", "mar/leeds 9", "mar/bath 6", "jan/hull 1"]
  expect entry_lines(sales.totals(["month"], 0, add)) == ["feb 15", "mar 15", "jan 1"]
}

test "a collapse combines values in the order of the entries that are left" {
  var sales = store_month_sales()
  sales.remove(["leeds", "jan"])
  expect entry_lines(sales.collapsed("store", (so_far, next) => 10 * so_far + next))
    == ["feb 384", "mar 96", "jan 71"]
}

test "a store that vanishes and comes back loses a tie in a report" {
  var sales = store_month_sales()
  for month in ["jan", "feb", "mar"] { sales.remove(["leeds", month]) }
  sales.put(["leeds", "jan"], 9)
  sales.put(["leeds", "feb"], 1)
  report = sales.report(
    ["store"],
    0,
    add,
    limits: [("store", 1)],
    order: (_, a, b) => a.summary > b.summary,
  )
  expect report.rows.map(row => row.parts) == [[], [:part("bath")], [:others]]
  expect report.rows.map(row => (row.count, row.summary)) == [(7, 36), (2, 10), (5, 26)]
}

test "a copy and its original each keep their own order" {
  var original = store_month_sales(), copied = copy original
  copied.remove(["york", "jan"])
  original.remove(["hull", "jan"])
  original.remove(["hull", "feb"])
  copied.put(["ely", "jan"], 2)
  expect parts_under(original, []) == ["leeds", "york", "bath"]
  expect parts_under(copied, []) == ["leeds", "hull", "bath", "ely"]
}

test "what moves into a branch goes after what was there" {
  var sales = store_month_sales()
  sales.move([("store", "york")], [("store", "bath")])
  expect parts_under(sales, []) == ["leeds", "hull", "bath"]
  expect parts_under(sales, ["bath"]) == ["feb", "mar", "jan"]
}
