// Rules about several calls, each proved on a function that makes those calls. The package's users
// can't import this file.
import ./levelmap { LevelError, LevelMap, Report, Sibling, WrongKeySize }
import ./reports/layout { can_show }
import ./reports/rows { without_cells }
import ./selections { is_selection, selects }
import ./levels { are_among, are_distinct, is_reordering, parts_at, reordering_is_undone }

// Reordering the levels and putting them back restores the same entries.
pub fn reorder_and_restore(map: LevelMap<Text, Int>, order: [Text]) -> LevelMap<Text, Int> {
  claim succeeds == is_reordering(order, map.levels)
  claim if succeeds { result.levels == map.levels }
  claim if succeeds {
    every key: List<Text> { result.at(key) == map.at(key) }
  }

  reordered = map.reordered(order)
  restored = reordered.reordered(map.levels)
  prove every key: List<Text> {
    if map.fits(key) { restored.at(key) == map.at(key) }
  } by {
    reordering_is_undone(map.levels, key, order)
  }

  restored
}

// A slice that's cut out can always be grafted back, and that restores the same entries.
pub fn cut_and_restore(edit map: LevelMap<Text, Int>, selection: [(Text, Text)]) {
  claim succeeds == is_selection(selection, map.levels)
  claim every key: List<Text> { map.at(key) == (old map).at(key) }

  slice = map.cut(selection)
  map.graft(selection, slice)
}

// Taking a slice to another map in README.md's way loses nothing.
pub fn take_slice(
  edit first: LevelMap<Text, Int>,
  edit second: LevelMap<Text, Int>,
  selection: [(Text, Text)],
) {
  require first.levels == second.levels

  claim if fails {
    identical(first, old first) and identical(second, old second)
  }

  claim if succeeds {
    every key: List<Text> {
      if selects(selection, first.levels, key) and (old first).at(key) is some(value) {
        first.at(key) is none and second.at(key) == value and (old second).at(key) is none
      } else {
        first.at(key) == (old first).at(key) and second.at(key) == (old second).at(key)
      }
    }
  }

  second.graft(selection, first.slice(selection))
  _ = first.cut(selection)
}

// Adding a level and removing it again leaves the same levels, and as many entries as there were.
// Even if `part_of` can fail, a LevelError means a name that's taken or a place that doesn't exist.
pub fn add_and_remove_level<E>(
  map: LevelMap<Text, Int>,
  name: Str,
  part_of: fn([Text], Int) -> Text fails E,
  above: Str?,
) -> LevelMap<Text, Int> {
  claim (fails LevelError)
    == (map.levels.has(name) or (above is some(level) and not map.levels.has(level)))
  claim if succeeds { result.size() == map.size() and result.levels == map.levels }

  map.with_level(name, part_of, above).without_level(name)
}

pub data Overflow {}

// A graft with a combining function that can fail either adds all of the values, or adds none.
pub fn add_totals(
  edit map: LevelMap<Text, Int>,
  selection: [(Text, Text)],
  slice: LevelMap<Text, Int>,
) {
  claim if fails { identical(map, old map) }
  claim if succeeds {
    every key: List<Text> {
      (map.at(key) else 0)
        == ((old map).at(key) else 0) + (slice.lands_at(key, selection, map.levels) else 0)
    }
  }

  map.graft_with(selection, slice, (a, b) => a.checked_add(b) else fail Overflow {})
}

// Whatever the combining function, a graft with one is only refused for levels that don't fit.
pub fn graft_with_any<E>(
  edit map: LevelMap<Text, Int>,
  selection: [(Text, Text)],
  slice: LevelMap<Text, Int>,
  combine: fn(take Int, Int) -> Int fails E,
) {
  claim (fails LevelError) == not slice.fits_at(selection, map.levels)

  map.graft_with(selection, slice, combine)
}

// Whatever the pairing function, lining up is only refused for a level that the deep map lacks.
pub fn line_up_any<E>(
  deep: LevelMap<Text, Int>,
  shallow: LevelMap<Text, Int>,
  pair: fn(Int, read Int?) -> Int fails E,
) -> LevelMap<Text, Int> {
  claim (fails LevelError) == not are_among(shallow.levels, deep.levels)

  deep.line_up(shallow, pair)
}

// Whatever the combining function, a collapse is only refused for a level that the map lacks.
pub fn collapse_any<E>(
  map: LevelMap<Text, Int>,
  name: Str,
  combine: fn(take Int, Int) -> Int fails E,
) -> LevelMap<Text, Int> {
  claim (fails LevelError) == not map.levels.has(name)

  map.collapsed(name, combine)
}

// The package itself only passes particular functions to `filter_map` and `map`. This passes any,
// so that their claims are proved for all.
pub fn convert_any<E>(
  map: LevelMap<Text, Int>,
  first: fn([Text], Int) -> Int? fails E,
  second: fn([Text], Int) -> Int fails E,
) -> LevelMap<Text, Int> {
  // Neither makes up a key.
  claim if succeeds {
    every key: List<Text> { result.at(key) is none or map.at(key) is not none }
  }

  map.filter_map(first).map(second)
}

// Whatever the change, an update is only refused for a key of the wrong size.
pub fn update_any<E>(edit map: LevelMap<Text, Int>, key: [Text], change: fn(edit Int) fails E) {
  claim (fails WrongKeySize) == not map.fits(key)

  map.update(key, 0, change)
}

// Whatever the step, totals are only refused for a name that's unknown or repeated.
pub fn total_any<E>(
  map: LevelMap<Text, Int>,
  levels: [Text],
  start: Int,
  step: fn(take Int, [Text], Int) -> Int fails E,
) -> LevelMap<Text, Int> {
  claim (fails LevelError) == not (are_distinct(levels) and are_among(levels, map.levels))

  map.totals(levels, start, step)
}

// Whatever the step, the order and the columns, a report is only refused for its names.
pub fn report_any<E>(
  map: LevelMap<Text, Int>,
  down: [Text],
  start: Int,
  step: fn(take Int, [Text], Int) -> Int fails E,
  across: Text?,
  limits: [(Text, Size)],
  order: fn(Str, Sibling<Text, Int>, Sibling<Text, Int>) -> Bool fails E,
  columns: List<Text>?,
) -> Report<Text, Int> {
  spec names = if across is some(name) { down + [name] } else { down }

  claim (fails LevelError) == not can_show(names, limits, map.levels)

  map.report(down, start, step, across, limits, order, columns)
}

// Listing the columns changes no row's parts, count, summary or place.
pub fn report_with_and_without_list<E>(
  map: LevelMap<Text, Int>,
  down: [Text],
  start: Int,
  step: fn(take Int, [Text], Int) -> Int fails E,
  across: Text?,
  limits: [(Text, Size)],
  order: fn(Str, Sibling<Text, Int>, Sibling<Text, Int>) -> Bool fails E,
  columns: [Text],
) -> (Report<Text, Int>, Report<Text, Int>) {
  claim if succeeds {
    (listed, plain) = result
    listed.rows.size == plain.rows.size and every i, row in listed.rows {
      row.parts == plain.rows[i].parts
        and row.count == plain.rows[i].count
        and row.summary == plain.rows[i].summary
    }
  }

  with_list = map.report(down, start, step, across, limits, order, columns)
  without_list = map.report(down, start, step, across, limits, order)
  prove identical(without_cells(with_list.rows), without_cells(without_list.rows))
  (with_list, without_list)
}
