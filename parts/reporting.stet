// Sums up a map by some of its levels. A summary begins as `start`, and `step(so_far, key, value)`
// adds each entry that it covers, in the order of `entries`.

part of levelmap

pub type Report<K, S> = report.Report<K, S>
pub type Row<K, S> = report.Row<K, S>
pub type Cell<K, S> = report.Cell<K, S>
pub type Heading<K> = report.Heading<K>
pub type Sibling<K, S> = report.Sibling<K, S>

// Returns a map with just these levels, in this order, and a summary wherever there are entries.
pub fn LevelMap.totals<K, V, S: Copy + Owned, E>(
  self,
  levels: [Text],
  start: S,
  step: fn(take S, [K], V) -> S fails E,
) -> LevelMap<K, S> fails LevelError | E {
  claim if not (are_distinct(levels) and are_among(levels, @levels)) { fails LevelError }
  claim if succeeds {
    result.levels == levels and every key: List<K> {
      covered = borrowed(@entries()).filter(entry => @has_parts(entry.key, levels, key))
      if result.at(key) is some(summary) {
        covered.size > 0 and is_summary(summary, covered, start, step)
      } else {
        covered.size == 0
      }
    }
  }

  check_known(levels, @levels)
  positions = positions_of(levels, @levels)

  listed = @entries()
  entries = borrowed(listed)
  groups = entries.group_by(entry => pick(entry.key, positions))
  proof groups_go_by_name(self, groups, entries, levels, positions)

  var root = Tree<K, S>.new()
  for key, covered in groups {
    invariant root.has_depth(levels.size)
    invariant has_summaries(root, groups, other => _rest.has(other), start, step)

    root.put(key, summarize(covered, start, step))
  }

  LevelMap { levels, root }
}

// Whether a key has these parts at the levels with these names.
pub spec fn LevelMap.has_parts(self, key: [K], names: [Text], parts: [K]) -> Bool {
  @fits(key) and are_among(names, @levels) and parts_at(@levels, key, names) == parts
}

// Returns a grand total, rows beneath it for the levels in `down`, and columns for the one
// `across`. Siblings come in the order of their first entries, unless `order(level, a, b)` says
// that `a` goes before `b`. It has to be false for a tie. A limit keeps that many siblings, and
// makes one `:others` of the rest. `columns` lists the parts across, in place of `order`. Each is
// then a column even if it has no entries, and entries with any other part are among the `:others`.
pub fn LevelMap.report<K, V, S: Copy + Owned, E>(
  self,
  down: [Text],
  start: S,
  step: fn(take S, [K], V) -> S fails E,
  across: Str? = none,
  limits: [(Text, Size)] = [],
  order: fn(Str, Sibling<K, S>, Sibling<K, S>) -> Bool fails E = all_tied,
  columns: [K]? = none,
) -> Report<K, S> fails LevelError | E {
  spec all = borrowed(@entries())
  spec positions = down.map(name => @levels.find(name) else 0)
  spec named = if across is some(name) { down + [Text(name)] } else { down }

  claim if not can_show(named, limits, @levels) { fails LevelError }
  claim if succeeds {
    is_outline(result.rows, []) and result.rows[0].count == @size()
  }

  claim if succeeds { add_up_from(0, result.rows, down.size) }
  claim if succeeds {
    every row in result.rows {
      covered = covered_by(result.rows, row.parts, all, positions)
      row.count == covered.size and is_summary(row.summary, covered, start, step)
    }
  }

  claim if succeeds and (columns is none or across is none) {
    result.columns == result.rows[0].cells.map(cell => cell.column)
  }

  // The listed parts come first, and the others follow just when some entry has none of them.
  claim if succeeds and across is some(name) and columns is some(parts) {
    kept = parts_in(result.columns)
    @levels.find(name) is some(position)
      and are_first_listed(kept, parts, limit_on(name, limits))
      and are_headings(result.columns, kept, has_other_parts(all, position, kept))
  }

  claim if succeeds and across is none {
    every row in result.rows { row.cells.is_empty() }
  }

  claim if succeeds and across is some(name) {
    @levels.find(name) is some(position) and every row in result.rows {
      covered = covered_by(result.rows, row.parts, all, positions)
      cells_match_columns(row, covered, result.columns, position, start, step)
    }
  }

  var names = copy down
  if across is some(name) { names.push(name) }
  shown = shown_levels(names, limits, @levels)

  listed = @entries()
  entries = borrowed(listed)
  ranking = shown.get(down.size).map(level => {
    if columns is some(parts) {
      rank_as_listed(parts, level)
    } else {
      rank(entries, level, start, step, order)
    }
  })

  rows = rows_from([], entries, shown[..down.size], ranking, start, step, order)
  prove positions == shown[..down.size].map(level => Int(level.position))

  // The grand total has a cell in every column that has entries.
  filled = rows[0].cells.map(cell => cell.column)
  headings = if ranking is some(ranked) { ranked.headings(filled.has(:others)) } else { [] }
  proof columns_show_ranking(rows, headings, entries, positions, ranking, start, step)
  Report { columns: headings, rows }
}

// The order that leaves siblings as their first entries come.
pub fn all_tied<K, S>(_level: Str, _a: Sibling<K, S>, _b: Sibling<K, S>) -> Bool { false }
