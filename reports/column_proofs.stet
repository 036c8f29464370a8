// The lemmas about a report's columns. `rows_from` makes its cells by a ranking, which a user never
// sees, so these restate its claims in terms of the columns that the report lists.

part of rows

// The columns are just the parts that were kept, so they tell which entries a cell has.
pub proof fn columns_show_ranking<K: Key + Copy + Owned, V, S: Copy + Owned, E>(
  rows: [Row<K, S>],
  columns: [Heading<K>],
  entries: [read Entry<K, V>],
  positions: [Int],
  across: Ranking<K>?,
  start: S,
  step: fn(take S, [K], V) -> S fails E,
) {
  require is_outline(rows, []), all_sum_up(rows, entries, positions, across, start, step)

  spec filled = rows[0].cells.map(cell => cell.column)

  require if across is some(ranking) { are_headings(columns, ranking.parts(), filled.has(:others)) }

  claim if across is none {
    every row in rows { row.cells.is_empty() }
  }

  claim if across is some(ranking) {
    ranking.yields_columns(columns, entries) and parts_in(columns) == ranking.parts()
  }

  claim if across is some(ranking) and ranking.is_filled_by(entries) { columns == filled }

  claim if across is some(ranking) {
    every row in rows {
      covered = covered_by(rows, row.parts, entries, positions)
      cells_match_columns(row, covered, columns, ranking.position, start, step)
    }
  }

  if across is some(ranking) {
    totals_fill_columns(rows[0].cells, columns, entries, ranking, start, step)
    prove every row in rows {
      cells_match_columns(
        row,
        covered_by(rows, row.parts, entries, positions),
        columns,
        ranking.position,
        start,
        step,
      )
    } by {
      ranked_cells_match_columns(
        row,
        covered_by(rows, row.parts, entries, positions),
        columns,
        entries,
        ranking,
        start,
        step,
      )
    }
  }
}

proof fn ranked_cells_match_columns<K: Key + Copy + Owned, V, S: Copy + Owned, E>(
  row: Row<K, S>,
  covered: [read Entry<K, V>],
  columns: [Heading<K>],
  entries: [read Entry<K, V>],
  ranking: Ranking<K>,
  start: S,
  step: fn(take S, [K], V) -> S fails E,
) {
  require groups_as_columns_do(ranking, columns, entries)
  require cells_match_ranking(row.cells, covered, ranking, start, step), row.count == covered.size
  require every entry in covered {
    any other in entries { other.key == entry.key }
  }

  claim cells_match_columns(row, covered, columns, ranking.position, start, step)

  order_goes_by_place(ranking, row.cells.map(cell => cell.column))
  prove are_in_order(row.cells.map(cell => cell.column), columns) by {
    prove every cell in row.cells { columns.has(cell.column) }
  }
}

// The grand total has a cell in each column that has entries.
proof fn totals_fill_columns<K: Key + Copy + Owned, V, S: Copy + Owned, E>(
  totals: [Cell<K, S>],
  columns: [Heading<K>],
  entries: [read Entry<K, V>],
  ranking: Ranking<K>,
  start: S,
  step: fn(take S, [K], V) -> S fails E,
) {
  spec filled = totals.map(cell => cell.column)

  require cells_match_ranking(totals, entries, ranking, start, step)
  require are_headings(columns, ranking.parts(), filled.has(:others))

  claim ranking.yields_columns(columns, entries) and parts_in(columns) == ranking.parts()
  claim groups_as_columns_do(ranking, columns, entries)
  claim if ranking.is_filled_by(entries) { columns == filled }

  headings_have_places(ranking, columns, filled.has(:others))
  prove every column in filled {
    any entry in entries { ranking.puts_under(column, entry.key) }
  }

  if ranking.is_filled_by(entries) {
    prove every column in columns { filled.has(column) } by {
      if column is :part(part) { prove has_part(entries, ranking.position, part) }
    }

    order_goes_by_place(ranking, filled)
    same_members_sorted(filled, columns, (a, b) => ranking.place(a) < ranking.place(b))
  }
}

// Whether the columns put each of these entries where the ranking does, and in the same order.
spec fn groups_as_columns_do<K: Key + Copy + Owned, V>(
  ranking: Ranking<K>,
  columns: [Heading<K>],
  entries: [read Entry<K, V>],
) -> Bool {
  (every column in columns { columns.find(column) == ranking.place(column) })
    and every entry in entries {
      every column: Heading<K> {
        is_in_column(columns, column, entry.key, ranking.position)
            == ranking.puts_under(column, entry.key)
          and (columns.has(column) or not ranking.puts_under(column, entry.key))
      }
    }
}
