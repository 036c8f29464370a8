// The terms that the claims on `LevelMap.report` use: first those about rows, and then those about
// cells and columns. They go only by what the report shows, so they're the same for any order and
// limits. `positions` has the place in a key of each level that goes down the page.
import ../tree/tree { Entry }
import ./report { Heading, Row }
import ./summaries { is_summary }

// The entries that the row with these parts covers.
pub spec fn covered_by<K: Key, V, S>(
  rows: [Row<K, S>],
  parts: [Heading<K>],
  entries: [read Entry<K, V>],
  positions: [Int],
) -> [read Entry<K, V>] {
  entries.filter(entry => covers(rows, parts, entry.key, positions))
}

// An others row covers the keys under its parent that none of its siblings has.
pub spec fn covers<K: Key, S>(
  rows: [Row<K, S>],
  parts: [Heading<K>],
  key: [K],
  positions: [Int],
) -> Bool {
  agrees(parts, key, positions)
    and not (parts.has(:others) and has_own_row(rows, parts.size, key, positions))
}

// Whether a key has each of these parts that's a real one.
pub spec fn agrees<K: Key>(parts: [Heading<K>], key: [K], positions: [Int]) -> Bool {
  parts.size <= positions.size and every i, heading in parts {
    if heading is :part(part) { key.get(positions[i]) == part }
  }
}

// Whether a row at this depth has a key's own parts.
pub spec fn has_own_row<K: Key, S>(
  rows: [Row<K, S>],
  depth: Int,
  key: [K],
  positions: [Int],
) -> Bool {
  any row in rows {
    row.parts.size == depth and not row.parts.has(:others) and agrees(row.parts, key, positions)
  }
}

// Whether the row with these parts comes first, and the rest are different rows beneath it, none of
// them empty.
pub spec fn is_outline<K: Key, S>(rows: [Row<K, S>], parts: [Heading<K>]) -> Bool {
  rows.size > 0 and rows[0].parts == parts and every j in 1..rows.size {
    rows[j].count > 0
      and rows[j].parts.size > parts.size
      and parts.is_prefix_of(rows[j].parts)
      and every i in 0..j { rows[i].parts != rows[j].parts }
  }
}

// Whether each row from `start` on counts as much as those directly beneath it. There's nothing
// beneath an others row, or one at the last of the levels.
pub spec fn add_up_from<K: Key, S>(start: Int, rows: [Row<K, S>], levels: Int) -> Bool {
  opaque

  every at, row in rows {
    is_last = row.parts.size == levels or row.parts.has(:others)
    at < start or count_beneath(rows, row.parts) == if is_last { 0 } else { row.count }
  }
}

// The sum of the counts of the rows that are directly beneath the one with these parts.
pub spec fn count_beneath<K: Key, S>(rows: [Row<K, S>], parts: [Heading<K>]) -> Int {
  rows.sum(row => if row.parts.size == parts.size + 1 and parts.is_prefix_of(row.parts) {
    row.count
  } else {
    0
  })
}

// Whether a row's cells share out the entries that it covers, each summing up those in its column.
pub spec fn cells_match_columns<K: Key + Copy, V, S: Copy + Owned, E>(
  row: Row<K, S>,
  covered: [read Entry<K, V>],
  columns: [Heading<K>],
  position: Int,
  start: S,
  step: fn(take S, [K], V) -> S fails E,
) -> Bool {
  opaque

  row.cells.sum(cell => cell.count) == row.count
    and row.cells.all_distinct(cell => cell.column)
    and are_in_order(row.cells.map(cell => cell.column), columns)
    and every cell in row.cells {
      inside = in_column(columns, cell.column, covered, position)
      columns.has(cell.column)
        and cell.count > 0
        and cell.count == inside.size
        and is_summary(cell.summary, inside, start, step)
    }
}

pub spec fn in_column<K: Key + Copy, V>(
  columns: [Heading<K>],
  column: Heading<K>,
  entries: [read Entry<K, V>],
  position: Int,
) -> [read Entry<K, V>] {
  entries.filter(entry => is_in_column(columns, column, entry.key, position))
}

// The others column covers the keys whose part has no column of its own.
pub spec fn is_in_column<K: Key + Copy>(
  columns: [Heading<K>],
  column: Heading<K>,
  key: [K],
  position: Int,
) -> Bool {
  key.get(position) is some(part)
    and column == if columns.has(:part(part)) { :part(part) } else { :others }
}

// Whether `kept` has the listed parts, each once and in the order that they first come, and only
// leaves out those that come after it has reached the limit.
pub spec fn are_first_listed<K: Key>(kept: [K], listed: [K], limit: Size?) -> Bool {
  opaque

  (if limit is some(most) { kept.size <= most })
    and (every part in kept { listed.has(part) })
    and are_in_order(kept, listed)
    and every part in listed {
      kept.has(part)
        or (limit is some(most)
          and kept.size == most
          and every other in kept { comes_before(other, part, listed) })
    }
}

// Whether there's a heading for each of these parts, in order, and then at most the others.
pub spec fn are_headings<K: Key + Copy>(
  headings: [Heading<K>],
  parts: [K],
  has_others: Bool,
) -> Bool {
  headings.size == parts.size + Int(has_others) and every i, heading in headings {
    match heading {
      :part(part) => i < parts.size and part == parts[i]
      :others => i == parts.size
    }
  }
}

// The headings' parts, without the others.
pub spec fn parts_in<K: Key + Copy>(headings: [Heading<K>]) -> [K] {
  headings.filter_map(heading => if heading is :part(part) { some(part) } else { none })
}

// Whether any entry has this part at a position of its key.
pub spec fn has_part<K: Key, V>(entries: [read Entry<K, V>], position: Int, part: K) -> Bool {
  opaque

  any entry in entries { entry.key.get(position) == part }
}

// Whether any entry has a part at that position that isn't one of these.
pub spec fn has_other_parts<K: Key, V>(
  entries: [read Entry<K, V>],
  position: Int,
  parts: [K],
) -> Bool {
  any entry in entries {
    entry.key.get(position) is some(part) and not parts.has(part)
  }
}

// Whether these items come in the order that they first do in `order`.
pub spec fn are_in_order<T: Key>(items: [T], order: [T]) -> Bool {
  opaque

  every j in 0..items.size {
    every i in 0..j { comes_before(items[i], items[j], order) }
  }
}

spec fn comes_before<K: Key>(a: K, b: K, listed: [K]) -> Bool {
  listed.find(a) is some(first) and listed.find(b) is some(second) and first < second
}
