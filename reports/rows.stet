// Makes a report's rows.
import ../tree/tree { Entry }
import ./layout { ShownLevel }
import ./ranking { Ranking, rank }
import ./report { Cell, Heading, Row, Sibling }
import ./summaries { summarize }

// Returns the row that has these parts and covers these entries, and then all that are beneath it.
pub fn rows_from<K: Key + Copy + Owned, V, S: Copy + Owned, E>(
  parts: [Heading<K>],
  entries: [read Entry<K, V>],
  down: [ShownLevel],
  across: Ranking<K>?,
  start: S,
  step: fn(take S, [K], V) -> S fails E,
  order: fn(Str, Sibling<K, S>, Sibling<K, S>) -> Bool fails E,
) -> List<Row<K, S>> fails E {
  decreases down.size - parts.size

  summary = summarize(entries, start, step)
  cells = if across is some(columns) { cells_of(entries, columns, start, step) } else { [] }
  var rows: List<Row<K, S>> = [Row { parts, count: entries.size, summary, cells }]
  if parts.size >= down.size or parts.last() is some(:others) { return rows }

  ranking = rank(entries, down[parts.size], start, step, order)
  for (heading, covered) in ranking.split(entries) {
    // allow(deep-input): it goes one call deeper for each level that's shown.
    rows.append(rows_from((copy parts) + [heading], covered, down, across, start, step, order))
  }

  rows
}

fn cells_of<K: Key + Copy + Owned, V, S: Copy + Owned, E>(
  entries: [read Entry<K, V>],
  columns: Ranking<K>,
  start: S,
  step: fn(take S, [K], V) -> S fails E,
) -> List<Cell<K, S>> fails E {
  columns.split(entries).map(((column, covered)) => {
    Cell { column, count: covered.size, summary: summarize(covered, start, step) }
  })
}
