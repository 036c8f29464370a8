// The lemmas behind `rows_from`. Most are about one pass of its loop, which joins `below`, the next
// sibling and all that's beneath it, to the rows that are made so far.

part of rows

// Whether the rows directly beneath the first are those of the first `done` groups.
spec fn has_siblings<K: Key + Copy + Owned, V, S>(
  rows: [Row<K, S>],
  parts: [Heading<K>],
  groups: [Group<K, V>],
  done: Int,
) -> Bool {
  opaque

  0 <= done <= groups.size
    and not parts.has(:others)
    and is_outline(rows, parts)
    and (every i in 0..done {
      any row in rows { row.parts == parts + [groups[i].0] }
    })
    and every j in 1..rows.size {
      any i in 0..done { rows[j].parts[parts.size] == groups[i].0 }
    }
}

// Whether `below` is a new sibling, and follows no others row.
spec fn can_join<K: Key + Copy, S>(
  rows: [Row<K, S>],
  below: [Row<K, S>],
  parts: [Heading<K>],
  heading: Heading<K>,
) -> Bool {
  opaque

  not parts.has(:others)
    and is_outline(rows, parts)
    and is_outline(below, parts + [heading])
    and below[0].count > 0
    and (every row in below {
      row.parts.size > parts.size
        and parts.is_prefix_of(row.parts)
        and row.parts[parts.size] == heading
    })
    and every j in 1..rows.size {
      rows[j].parts[parts.size] != heading and rows[j].parts[parts.size] is not :others
    }
}

// The new sibling is directly beneath its parent, and no other row gains anything.
proof fn join_adds_up<K: Key + Copy, S>(
  rows: [Row<K, S>],
  below: [Row<K, S>],
  parts: [Heading<K>],
  heading: Heading<K>,
  levels: Int,
) {
  require can_join(rows, below, parts, heading),
    add_up_from(1, rows, levels),
    add_up_from(0, below, levels)

  claim count_beneath(rows + below, parts) == count_beneath(rows, parts) + below[0].count
  claim add_up_from(1, rows + below, levels)

  prove count_beneath(below[1..], parts) == 0
  prove every row in below { count_beneath(rows, row.parts) == 0 }
}

// The new rows cover no key that's in another group.
proof fn join_covers_group<K: Key + Copy + Owned, V, S>(
  rows: [Row<K, S>],
  below: [Row<K, S>],
  parts: [Heading<K>],
  ranking: Ranking<K>,
  groups: [Group<K, V>],
  done: Int,
  key: [K],
  positions: [Int],
) {
  require 0 <= done < groups.size, has_siblings(rows, parts, groups, done), are_apart(groups)
  require can_join(rows, below, parts, groups[done].0),
    groups[done].0 is not :others or below.size == 1
  require every group in groups { ranking.keeps(group.0) }
  require any group in groups { ranking.puts_under(group.0, key) }
  require agrees(parts, key, positions), positions.get(parts.size) == ranking.position

  claim every row in below {
    covers(rows + below, row.parts, key, positions)
      == (ranking.puts_under(groups[done].0, key) and covers(below, row.parts, key, positions))
  }
}

proof fn join_sums_up<K: Key + Copy + Owned, V, S: Copy + Owned, E>(
  rows: [Row<K, S>],
  below: [Row<K, S>],
  parts: [Heading<K>],
  ranking: Ranking<K>,
  groups: [Group<K, V>],
  done: Int,
  entries: [read Entry<K, V>],
  positions: [Int],
  across: Ranking<K>?,
  start: S,
  step: fn(take S, [K], V) -> S fails E,
) {
  require 0 <= done < groups.size, has_siblings(rows, parts, groups, done), are_apart(groups)
  require can_join(rows, below, parts, groups[done].0),
    groups[done].0 is not :others or below.size == 1
  require ranking.is_split(groups, entries), positions.get(parts.size) == ranking.position
  require all_agree(parts, entries, positions)
  require all_sum_up(rows, entries, positions, across, start, step)
  require all_sum_up(below, groups[done].1, positions, across, start, step)

  claim all_sum_up(rows + below, entries, positions, across, start, step)

  (heading, covered) = groups[done]
  prove every row in rows {
    identical(
      covered_by(rows + below, row.parts, entries, positions),
      covered_by(rows, row.parts, entries, positions),
    )
  } by {
    prove every entry in entries {
      covers(rows + below, row.parts, entry.key, positions)
        == covers(rows, row.parts, entry.key, positions)
    }
  }

  prove every row in below {
    identical(
      covered_by(rows + below, row.parts, entries, positions),
      covered_by(below, row.parts, covered, positions),
    )
  } by {
    prove every entry in entries {
      covers(rows + below, row.parts, entry.key, positions)
        == (ranking.puts_under(heading, entry.key)
          and covers(below, row.parts, entry.key, positions))
    } by {
      join_covers_group(rows, below, parts, ranking, groups, done, entry.key, positions)
    }

    filter_twice(
      entries,
      entry => ranking.puts_under(heading, entry.key),
      entry => covers(below, row.parts, entry.key, positions),
      entry => covers(rows + below, row.parts, entry.key, positions),
    )
  }
}

// A group's entries have their parent's parts, and the group's own.
proof fn group_agrees<K: Key + Copy + Owned, V>(
  parts: [Heading<K>],
  ranking: Ranking<K>,
  groups: [Group<K, V>],
  done: Int,
  entries: [read Entry<K, V>],
  positions: [Int],
) {
  require 0 <= done < groups.size, ranking.is_split(groups, entries)
  require all_agree(parts, entries, positions), positions.get(parts.size) == ranking.position

  claim all_agree(parts + [groups[done].0], groups[done].1, positions) and groups[done].1.size > 0
}
