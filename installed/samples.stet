// The maps and results that printing.stet and encoding.stet share.
import json { Json }
import local/levelmap { Cell, Entry, Heading, LevelMap, Report, Row, Sibling }

pub fn store_month_sales() -> LevelMap<Text, Int> {
  var sales = LevelMap<Text, Int>.new(["store", "month"])
  for (store, month, sold) in [
    ("leeds", "jan", 5),
    ("leeds", "feb", 3),
    ("leeds", "mar", 9),
    ("york", "jan", 7),
    ("hull", "jan", 1),
    ("hull", "feb", 8),
    ("bath", "feb", 4),
    ("bath", "mar", 6),
  ] {
    sales.put([store, month], sold)
  }

  sales
}

pub fn map_with_no_levels() -> LevelMap<Text, Int> {
  var total = LevelMap<Text, Int>.new([])
  total.put([], 4)
  total
}

// The step for a sum.
pub fn add(take sum: Int, _key: [Text], sold: Int) -> Int { sum + sold }

// Types of a user's own, for parts and values.
pub data Name { word: Text }
pub type Part = year(Int) | name(Text)

// One of every type of result.
pub data Results<K, S> {
  entry: Entry<K, S>,
  sibling: Sibling<K, S>,
  report: Report<K, S>,
  row: Row<K, S>,
  cell: Cell<K, S>,
  heading: Heading<K>,
}

Results<K: Json, S: Json> is Json

pub fn results_of<K: Key + Copy + Owned, S: Copy + Owned>(part: K, value: S) -> Results<K, S> {
  var map = LevelMap<K, S>.new(["down", "across"])
  map.put([part, part], value)
  report =
    map.report(["down"], value, (_, _, last) => last, across: "across", limits: [("down", 0)])
  Results {
    entry: map.entries()[0],
    sibling: Sibling { part, count: 1, summary: value },
    row: report.rows[1],
    cell: report.rows[1].cells[0],
    heading: report.columns[0],
    report,
  }
}
