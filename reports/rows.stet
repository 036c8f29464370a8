// Makes a report's rows.

part bare_rows, column_proofs, row_proofs, row_specs

import ../list_lemmas { filter_twice }
import ../tree/tree { Entry }
import ./covering {
  add_up_from, agrees, are_headings, are_in_order, cells_match_columns, count_beneath, covered_by,
  covers, has_other_parts, has_own_row, has_part, in_column, is_in_column, is_outline, parts_in,
}
import ./layout { ShownLevel }
import ./ranking { Group, Ranking, are_apart, headings_have_places, order_goes_by_place, rank }
import ./report { Cell, Heading, Row, Sibling }
import ./summaries { is_summary, summarize }

// Returns the row that has these parts and covers these entries, and then all that are beneath it.
pub fn rows_from<K: Key + Copy + Owned, V, S: Copy + Owned, E>(
  parts: [Heading<K>],
  entries: [read Entry<K, V>],
  down: [ShownLevel],
  across: Ranking<K>?,
  start: S,
  step: fn(take S, [K], V) -> S fails E,
  order: fn(Str, Sibling<K, S>, Sibling<K, S>) -> Bool fails E,
) -> List<Row<K, S>> fails E {
  spec positions = down.map(level => Int(level.position))

  // This isn't a `proved require`, since each program that makes a report would have to prove that.
  spec are_its_own = all_agree(parts, entries, positions)

  require parts.size <= down.size
  decreases down.size - parts.size

  claim if succeeds {
    is_outline(result, parts) and result[0].count == entries.size
  }

  claim if succeeds and parts.has(:others) { result.size == 1 }
  claim if succeeds { add_up_from(0, result, down.size) }
  claim if succeeds {
    identical(without_cells(result), bare_rows(parts, entries, down, start, step, order))
  }

  claim if succeeds and are_its_own { all_sum_up(result, entries, positions, across, start, step) }

  var rows: List<Row<K, S>> = [row_of(parts, entries, across, start, step)]
  if parts.size == down.size or parts.has(:others) { return rows }

  ranking = rank(entries, down[parts.size], start, step, order)
  groups = ranking.split(entries)
  for done, (heading, covered) in groups {
    invariant has_siblings(rows, parts, groups, done)
    invariant count_beneath(rows, parts) == groups[..done].sum(group => group.1.size)
    invariant add_up_from(1, rows, down.size)
    invariant identical(
      without_cells(rows),
      [(parts, entries.size, some(rows[0].summary))]
        + bare_siblings(parts, groups, done, down, start, step, order),
    )
    invariant is_summary(rows[0].summary, entries, start, step)

    // A row's entries don't change as later rows are added, since the others come last.
    invariant if are_its_own { all_sum_up(rows, entries, positions, across, start, step) }

    // allow(deep-input): it goes one call deeper for each level that's shown.
    below = rows_from((copy parts) + [heading], covered, down, across, start, step, order)
    proof join_adds_up(rows, below, parts, heading, down.size)
    prove if are_its_own {
      all_sum_up(rows + below, entries, positions, across, start, step)
    } by {
      group_agrees(parts, ranking, groups, done, entries, positions)
      join_sums_up(
        rows, below, parts, ranking, groups, done, entries, positions, across, start, step,
      )
    }

    rows.append(below)
  }

  rows
}

fn row_of<K: Key + Copy + Owned, V, S: Copy + Owned, E>(
  parts: [Heading<K>],
  entries: [read Entry<K, V>],
  across: Ranking<K>?,
  start: S,
  step: fn(take S, [K], V) -> S fails E,
) -> Row<K, S> fails E {
  claim if succeeds { result.parts == parts and result.count == entries.size }
  claim if succeeds { sums_up(result, entries, across, start, step) }

  summary = summarize(entries, start, step)
  cells = if across is some(columns) { cells_of(entries, columns, start, step) } else { [] }
  Row { parts, count: entries.size, summary, cells }
}

fn cells_of<K: Key + Copy + Owned, V, S: Copy + Owned, E>(
  entries: [read Entry<K, V>],
  columns: Ranking<K>,
  start: S,
  step: fn(take S, [K], V) -> S fails E,
) -> List<Cell<K, S>> fails E {
  claim if succeeds { cells_match_ranking(result, entries, columns, start, step) }

  columns.split(entries).map(((column, covered)) => {
    Cell { column, count: covered.size, summary: summarize(covered, start, step) }
  })
}
