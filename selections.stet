// Turns a selection, which fixes parts by their levels' names, into the pattern that a tree takes.
import ./levels { LevelError, are_distinct, parts_at, position_of }
import ./tree/tree { free_count, free_items, matches }

pub fn pattern_of<K: Key + Copy + Owned>(selection: [(Text, K)], levels: [Text]) -> List<K?>
    fails LevelError {
  proved require are_distinct(levels)
  claim succeeds == is_selection(selection, levels)
  claim if succeeds { is_pattern_of(result, selection, levels) }

  var pattern = List<K?>.filled(levels.size, none)
  for done, (name, part) in selection {
    invariant is_pattern_of(pattern, selection[..done], levels)

    at = position_of(name, levels)
    if pattern[at] is not none { fail :repeated(name) }
    pattern[at] = part
  }

  pattern
}

// Returns the levels that a selection doesn't name.
pub fn free_levels<K>(selection: [(Text, K)], levels: [Text]) -> List<Text> {
  claim result == levels.filter(level => not is_fixed(level, selection))
  claim if are_distinct(levels) { are_distinct(result) }

  levels.filter(level => selection.all(((name, _)) => name != level))
}

// Whether it names only these levels, and none of them twice.
pub spec fn is_selection<K>(selection: [(Text, K)], levels: [Text]) -> Bool {
  every j in 0..selection.size {
    levels.has(selection[j].0) and every i in 0..j { selection[i].0 != selection[j].0 }
  }
}

pub spec fn is_fixed<K>(level: Text, selection: [(Text, K)]) -> Bool {
  any (name, _) in selection { name == level }
}

// Whether a key has each of the selection's parts at the level of that name.
pub spec fn selects<K: Key>(selection: [(Text, K)], levels: [Text], key: [K]) -> Bool {
  key.size == levels.size and every (name, part) in selection {
    every i, level in levels { level != name or key[i] == part }
  }
}

// Whether both are selections, and each level is fixed by both or by neither.
pub spec fn fix_same_levels<K>(first: [(Text, K)], second: [(Text, K)], levels: [Text]) -> Bool {
  is_selection(first, levels)
    and is_selection(second, levels)
    and every level in levels { is_fixed(level, first) == is_fixed(level, second) }
}

// Whether a move takes one key to the other, which has the same parts at the levels that are free.
pub spec fn moves_to<K: Key>(
  start: [K],
  end: [K],
  source: [(Text, K)],
  target: [(Text, K)],
  levels: [Text],
) -> Bool {
  selects(source, levels, start)
    and selects(target, levels, end)
    and every i, level in levels { is_fixed(level, source) or start[i] == end[i] }
}

pub spec fn is_pattern_of<K: Key>(pattern: [K?], selection: [(Text, K)], levels: [Text]) -> Bool {
  pattern.size == levels.size and every i, level in levels {
    (pattern[i] is none or is_fixed(level, selection))
      and every (name, part) in selection { name != level or pattern[i] == part }
  }
}

// A pattern chooses the same keys as its selection, and leaves the same parts of them.
pub proof fn selection_is_pattern<K: Key>(selection: [(Text, K)], levels: [Text], pattern: [K?]) {
  spec free = levels.filter(level => not is_fixed(level, selection))

  require are_distinct(levels), is_pattern_of(pattern, selection, levels)

  claim free.size == free_count(pattern)
  claim every key: List<K> { selects(selection, levels, key) == matches(key, pattern) }
  claim every key: List<K> {
    if key.size == levels.size { parts_at(levels, key, free) == free_items(key, pattern) }
  } by {
    free_parts_from(0, selection, levels, pattern, key)
  }
}

proof fn free_parts_from<K: Key, T: Exact>(
  start: Int,
  selection: [(Text, K)],
  levels: [Text],
  pattern: [K?],
  key: [T],
) {
  spec free = levels[start..].filter(level => not is_fixed(level, selection))

  require are_distinct(levels), is_pattern_of(pattern, selection, levels)
  require 0 <= start <= levels.size, key.size == levels.size
  decreases levels.size - start

  claim identical(parts_at(levels, key, free), free_items(key[start..], pattern[start..]))

  if start < levels.size { free_parts_from(start + 1, selection, levels, pattern, key) }
}

// A move either goes nowhere, or its source and target have no key in common.
pub proof fn same_or_apart<K: Key>(
  source: [(Text, K)],
  target: [(Text, K)],
  levels: [Text],
  pattern: [K?],
  target_pattern: [K?],
) {
  spec free = levels.filter(level => not is_fixed(level, source))

  require are_distinct(levels), is_selection(source, levels), is_selection(target, levels)
  require is_pattern_of(pattern, source, levels), is_pattern_of(target_pattern, target, levels)

  claim if pattern == target_pattern { fix_same_levels(source, target, levels) }
  claim if fix_same_levels(source, target, levels) and pattern != target_pattern {
    every key: List<K> {
      not (selects(source, levels, key) and selects(target, levels, key))
    }
  }

  claim every start: List<K> {
    every end: List<K> {
      if moves_to(start, end, source, target, levels) {
        parts_at(levels, start, free) == parts_at(levels, end, free)
          and (pattern != target_pattern or start == end)
      }
    }
  }
}
