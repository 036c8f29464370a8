// The terms that the claims in rows.stet use.

part of rows

// Whether every row sums up the entries that it covers.
pub spec fn all_sum_up<K: Key + Copy + Owned, V, S: Copy + Owned, E>(
  rows: [Row<K, S>],
  entries: [read Entry<K, V>],
  positions: [Int],
  across: Ranking<K>?,
  start: S,
  step: fn(take S, [K], V) -> S fails E,
) -> Bool {
  opaque

  every row in rows {
    sums_up(row, covered_by(rows, row.parts, entries, positions), across, start, step)
  }
}

// Whether a row's count, summary and cells are those of these entries.
pub spec fn sums_up<K: Key + Copy + Owned, V, S: Copy + Owned, E>(
  row: Row<K, S>,
  entries: [read Entry<K, V>],
  across: Ranking<K>?,
  start: S,
  step: fn(take S, [K], V) -> S fails E,
) -> Bool {
  opaque

  row.count == entries.size
    and is_summary(row.summary, entries, start, step)
    and if across is some(columns) {
      cells_match_ranking(row.cells, entries, columns, start, step)
    } else {
      row.cells.is_empty()
    }
}

// What `cells_match_columns` says, but of the ranking across, since the rows are made before the
// report lists its columns.
pub spec fn cells_match_ranking<K: Key + Copy + Owned, V, S: Copy + Owned, E>(
  cells: [Cell<K, S>],
  entries: [read Entry<K, V>],
  columns: Ranking<K>,
  start: S,
  step: fn(take S, [K], V) -> S fails E,
) -> Bool {
  opaque

  cells.sum(cell => cell.count) == entries.size
    and cells.all_distinct(cell => cell.column)
    and are_in_order(cells.map(cell => cell.column), columns.all_headings())
    and (every entry in entries {
      any cell in cells { columns.puts_under(cell.column, entry.key) }
    })
    and every cell in cells {
      covered = entries.filter(entry => columns.puts_under(cell.column, entry.key))
      cell.count == covered.size
        and cell.count > 0
        and is_summary(cell.summary, covered, start, step)
    }
}

// Whether every entry has a row's parts.
pub spec fn all_agree<K: Key, V>(
  parts: [Heading<K>],
  entries: [read Entry<K, V>],
  positions: [Int],
) -> Bool {
  opaque

  every entry in entries { agrees(parts, entry.key, positions) }
}
