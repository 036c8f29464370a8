// Says what a report's rows are apart from their cells, for use in claims.

part of rows

// Each row's parts, count and summary.
pub spec fn without_cells<K: Key + Copy + Owned, S: Copy + Owned>(
  rows: [Row<K, S>],
) -> [([Heading<K>], Int, S?)] {
  rows.map(row => (row.parts[..], Int(row.count), some(row.summary)))
}

// What `rows_from` returns, without the cells. It isn't given the columns, so they can't affect it.
pub spec fn bare_rows<K: Key + Copy + Owned, V, S: Copy + Owned, E>(
  parts: [Heading<K>],
  entries: [read Entry<K, V>],
  down: [ShownLevel],
  start: S,
  step: fn(take S, [K], V) -> S fails E,
  order: fn(Str, Sibling<K, S>, Sibling<K, S>) -> Bool fails E,
) -> [([Heading<K>], Int, S?)] {
  decreases (max(down.size - parts.size, 0), 1, 0)

  if entries.size > Size.max_items() { return [] }
  summary = if summarize(entries, start, step) returns made { some(made) } else { none }
  first = [(parts, entries.size, summary)]
  if parts.size >= down.size or parts.has(:others) { return first }
  if rank(entries, down[parts.size], start, step, order) returns ranking {
    if ranking.split(entries) returns groups {
      return first + bare_siblings(parts, groups, groups.size, down, start, step, order)
    }
  }

  first
}

// The rows of the first `done` groups, and all that are beneath them.
spec fn bare_siblings<K: Key + Copy + Owned, V, S: Copy + Owned, E>(
  parts: [Heading<K>],
  groups: [Group<K, V>],
  done: Int,
  down: [ShownLevel],
  start: S,
  step: fn(take S, [K], V) -> S fails E,
  order: fn(Str, Sibling<K, S>, Sibling<K, S>) -> Bool fails E,
) -> [([Heading<K>], Int, S?)] {
  decreases (max(down.size - parts.size, 0), 0, max(done, 0))

  if done <= 0 or done > groups.size or parts.size >= down.size { return [] }
  (heading, covered) = groups[done - 1]
  bare_siblings(parts, groups, done - 1, down, start, step, order)
    + bare_rows(parts + [heading], covered, down, start, step, order)
}
