// Compares totals and reports with plain versions, which follow README.md's "Totals and reports".
// Those search the list of entries for each part, and judge a part by one number. A summary spells
// out each key and value that its step saw, so an entry that's lost, doubled or out of order shows.
import levelmap { Cell, Entry, Heading, Report, Row }
import ./drawn { Depth, Parts, Subject, max_levels, shuffled }

type Entries = List<Entry<Int, Text>>
type Measure = nothing | part | count | summary
type Limit = Int where 0 <= it <= 3

// Entries have only the first three of these parts.
type ListedPart = Int where 0 <= it <= 4

data LevelPlan { measure: Measure, is_reversed: Bool, limit: Limit? }

// The seed chooses which levels are shown. `levels` goes by their positions in the map.
data Plan { seed: u8, hidden: u8, has_columns: Bool, levels: [LevelPlan; max_levels] }

const names: List<Text> = ["a", "b", "c", "d"]

test "totals agree with a search for each key" (
  depth: Depth,
  added: List<Parts>,
  removed: [Parts; 4],
  plan: Plan,
) {
  map = map_of(depth, added, removed)
  kept = plan.shown(map)
  totals = map.totals(kept, "start", spell_out)

  var expected = Subject.new(kept)
  for entry in map.entries() {
    covered = map.entries()
      .filter(other => kept.all(level => part_at(other, level) == part_at(entry, level)))
    expected.put(kept.map(level => part_at(entry, level)), summary_of(covered))
  }

  expect totals.levels == kept and totals.entries() == expected.entries()
}

test "a report agrees with a search for each row and cell" (
  depth: Depth,
  added: List<Parts>,
  removed: [Parts; 4],
  plan: Plan,
  drawn_list: List<ListedPart>,
) {
  map = map_of(depth, added, removed)
  listed: List<Int>? = if each(false, true) { drawn_list.map(Int) } else { none }
  var down = plan.shown(map)
  limits = down.filter_map(level => some((level, Size(try plan.at(level).limit))))
  across = if plan.has_columns { down.pop() } else { none }
  report = map.report(
    down,
    "start",
    spell_out,
    across: across,
    limits: limits,
    order: (level, a, b) => {
      expect listed is none or across != level
      plan.at(level).score(a.part, a.count, a.summary)
        < plan.at(level).score(b.part, b.count, b.summary)
    },
    columns: listed,
  )

  columns = if across is some(level) { plan.columns(map.entries(), level, listed) } else { [] }
  expect report.columns == columns.map(column => column.0)
  expect report.rows == plan.rows([], map.entries(), down, columns)

  // The counts add up, whatever the plain version says.
  expect report.rows[0].count == map.size()
  for row in report.rows {
    beneath = report.rows.filter(
      other => other.parts.size == row.parts.size + 1 and other.parts.starts_with(row.parts)
    )
    expect beneath.is_empty() or beneath.sum(other => Int(other.count)) == row.count
    expect row.cells.sum(cell => Int(cell.count)) == if across is none { 0 } else { row.count }
  }
}

// The plans above have three parts at a level, which is too few for a limit to drop many.
type Score = Int where 0 <= it <= 4
type WideLimit = Int where 0 <= it <= 12

test "a limit keeps the first of many siblings, as sorting them all would" (
  scores: [Score; 60],
  size: u8,
  limit: WideLimit,
) {
  var map = Subject.new(["a"])
  parts = List.filled_by(Int(size) % (scores.size + 1), part => Int(part))
  for part in parts { map.put([part], "{scores[part]}") }

  is_across = each(false, true)
  report = map.report(
    if is_across { [] } else { ["a"] },
    "",
    (text, _, score) => text + score,
    across: if is_across { "a" } else { none },
    limits: [("a", limit)],
    order: (_, a, b) => a.summary > b.summary,
  )

  best = parts.sorted_by(part => -scores[part])
  var expected = best.first_items(limit).map(part => Heading<Int>.part(part))
  if parts.size > limit { expected.push(:others) }
  expect report.columns + report.rows.flat_map(row => row.parts) == expected
}

fn map_of(depth: Depth, added: [Parts], removed: [Parts]) -> Subject {
  var map = Subject.new(names[..depth])
  for number, parts in added { map.put(parts[..depth].map(Int), "{number}") }
  for parts in removed[..depth] { map.remove(parts[..depth].map(Int)) }
  map
}

fn spell_out(take summary: Text, key: [Int], value: Text) -> Text { summary + " {key}={value}" }

fn summary_of(entries: Entries) -> Text {
  "start" + entries.map(entry => " {entry.key}={entry.value}").join("")
}

fn position(level: Str) -> Size { names.find(level) else panic("no level is called {level}") }

fn part_at(entry: Entry<Int, Text>, level: Str) -> Int { entry.key[position(level)] }

fn Plan.at(self, level: Str) -> LevelPlan { @levels[position(level)] }

fn Plan.shown(self, map: Subject) -> List<Text> {
  copy shuffled(map.levels, @seed)[Int(@hidden) % (map.levels.size + 1)..]
}

fn LevelPlan.score(self, part: Int, count: Int, summary: Str) -> Int {
  score = match @measure {
    :nothing => 0
    :part => part
    :count => count
    :summary => summary.bytes.sum(Int) % 3
  }

  if @is_reversed { -score } else { score }
}

// The siblings that these entries make at a level, each with the entries that it covers.
fn Plan.groups(self, entries: Entries, level: Str) -> List<(Heading<Int>, Entries)> {
  var left = copy entries, groups = List<(Heading<Int>, Entries)>()
  while not left.is_empty() {
    if @at(level).limit is some(limit) and groups.size == limit {
      return groups + [(:others, left)]
    }

    scores = left.map(entry => {
      alike = left.filter(other => part_at(other, level) == part_at(entry, level))
      @at(level).score(part_at(entry, level), alike.size, summary_of(alike))
    })

    first = scores.find_where(score => scores.min() == score) else panic("one score is the lowest")
    part = part_at(left[first], level)
    groups.push((:part(part), left.filter(entry => part_at(entry, level) == part)))
    left.retain(entry => part_at(entry, level) != part)
  }

  groups
}

fn Plan.columns(
  self,
  entries: Entries,
  level: Str,
  listed: List<Int>?,
) -> List<(Heading<Int>, Entries)> {
  parts = listed else return @groups(entries, level)
  var left = copy entries, columns = List<(Heading<Int>, Entries)>()
  for at, part in parts {
    if @at(level).limit is some(limit) and columns.size == limit { break }
    if parts[..at].has(part) { continue }
    columns.push((:part(part), left.filter(entry => part_at(entry, level) == part)))
    left.retain(entry => part_at(entry, level) != part)
  }

  if left.is_empty() { columns } else { columns + [(:others, left)] }
}

fn Plan.rows(
  self,
  parts: List<Heading<Int>>,
  entries: Entries,
  down: [Text],
  columns: [(Heading<Int>, Entries)],
) -> List<Row<Int, Text>> {
  var row = Row<Int, Text> { parts, count: entries.size, summary: summary_of(entries), cells: [] }
  for (column, in_column) in columns {
    in_both = entries.filter(entry => in_column.has(entry))
    if in_both.is_empty() { continue }
    row.cells.push(Cell { column, count: in_both.size, summary: summary_of(in_both) })
  }

  if down.is_empty() or parts.has(:others) { return [row] }
  [row] + @groups(entries, down[0])
    .flat_map(((heading, covered)) => @rows(parts + [heading], covered, down[1..], columns))
}
