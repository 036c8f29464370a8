// A map of maps to any fixed depth, such as sales by region, store and product. Each level has a
// name, each branch knows how many entries are below it, and a branch vanishes with its last entry.

pub module

part parts/grafting
part parts/levelmap_proofs
part parts/lining_up
part parts/reporting
part parts/reporting_proofs
part parts/reshaping
part parts/reshaping_specs
part parts/slicing

import ./levels as naming {
  are_among, are_distinct, check_distinct, check_known, check_none_missing, is_reordering, parts_at,
  pick, position_of, positions_of,
}
import ./list_lemmas { occurs_once }
import ./reports/covering {
  add_up_from, are_first_listed, are_headings, cells_match_columns, covered_by, has_other_parts,
  is_outline, parts_in,
}
import ./reports/layout { can_show, limit_on, shown_levels }
import ./reports/ranking { rank, rank_as_listed }
import ./reports/report
import ./reports/rows { columns_show_ranking, rows_from }
import ./reports/summaries { borrowed, is_summary, summarize }
import ./selections {
  fix_same_levels, free_levels, is_fixed, is_selection, moves_to, pattern_of, same_or_apart,
  selection_is_pattern, selects,
}
import ./tree/tree { Tree, count_under }

// Values of type V, under keys that have one K for each level. A map with no levels has room for
// one value, under the key [].
pub type LevelMap<K: Key + Copy + Owned, V: Copy + Owned> {
  pub readonly levels: List<Text>,
  root: Tree<K, V>,
}
  claim are_distinct(@levels)
  // Every key has one part for each level.
  claim @root.has_depth(@levels.size)
  claim every pub method except [rename] { @levels == old @levels }
  // No call changes the order of the entries that it leaves.
  claim every pub method { @keeps_order_of(old self) }

// Two maps are equal if they have the same levels in the same order, and the same entries in any.
LevelMap is Equal

pub type Entry<K, V> = tree.Entry<K, V>
pub type LevelError = naming.LevelError

// A key didn't have one part for each level, or a prefix had more.
pub data WrongKeySize { parts: Size, levels: Size }

WrongKeySize is Shown {
  fn text(self) -> LogLine {
    "a key of size {@parts} doesn't fit a map of depth {@levels}"
  }
}

// Returns an empty map with these levels, outermost first.
pub fn LevelMap.new(levels: [Text]) -> LevelMap<K, V> fails LevelError {
  claim succeeds == are_distinct(levels)
  claim if succeeds { result.levels == levels and result.size() == 0 }
  claim if succeeds {
    every key: List<K> { result.at(key) is none }
  }

  check_distinct(levels)
  LevelMap { levels, root: Tree.new() }
}

// What `get` returns, for use in claims. It's none for a key of the wrong size.
pub spec fn LevelMap.at(self, key: [K]) -> V? { @root.at(key) }

// Whether a key has one part for each level, for use in claims.
pub spec fn LevelMap.fits(self, key: [K]) -> Bool { key.size == @levels.size }

// The number of entries.
pub fn LevelMap.size(self) -> Size { @root.count }

pub fn LevelMap.is_empty(self) -> Bool {
  claim result == @entries().is_empty()

  @root.count == 0
}

pub fn LevelMap.get(self, key: [K]) -> read V? fails WrongKeySize {
  from self
  claim succeeds == @fits(key)
  claim if succeeds { identical(result, @at(key)) }

  @check_key(key)
  @root.get(key)
}

pub fn LevelMap.has(self, key: [K]) -> Bool fails WrongKeySize {
  claim succeeds == @fits(key)
  claim if succeeds { result == (@at(key) is not none) }

  @get(key) is not none
}

// Adds or replaces an entry, and returns the value that it replaced.
pub fn LevelMap.put(edit self, key: [K], take value: V) -> ignorable V? fails WrongKeySize {
  claim succeeds == @fits(key)
  claim if fails { identical(self, old self) } else { identical(result, (old self).at(key)) }
  claim if succeeds {
    every other: List<K> {
      identical(@at(other), if other == key { some(value) } else { (old self).at(other) })
    }
  }

  @check_key(key)
  @root.put(key, value)
}

// Removes an entry, along with any branches that it leaves empty, and returns its value.
pub fn LevelMap.remove(edit self, key: [K]) -> ignorable V? fails WrongKeySize {
  claim succeeds == @fits(key)
  claim if fails { identical(self, old self) } else { identical(result, (old self).at(key)) }
  claim if succeeds {
    every other: List<K> {
      identical(@at(other), if other == key { none } else { (old self).at(other) })
    }
  }

  @check_key(key)
  @root.remove(key)
}

// Returns the number of entries whose keys start with a prefix, without visiting them.
pub fn LevelMap.count(self, prefix: [K]) -> Size fails WrongKeySize {
  claim fails == (prefix.size > @levels.size)
  claim if succeeds {
    result == @entries().count(entry => prefix.is_prefix_of(entry.key))
  }

  @check_prefix(prefix)
  @root.branch(prefix)?.count else 0
}

// Returns the parts that come next after a prefix, each with the number of entries under it.
pub fn LevelMap.children(self, prefix: [K]) -> List<(K, Size)> fails WrongKeySize {
  claim fails == (prefix.size > @levels.size)
  claim if succeeds {
    every (_, count) in result { count > 0 }
  }

  // A part is listed once if there are entries under it, along with the number of those.
  claim if succeeds {
    every longer: List<K> {
      if longer.size == prefix.size + 1 and prefix.is_prefix_of(longer) {
        part = longer[prefix.size]
        below = count_under(@entries(), longer)
        result.count(child => child.0 == part) == min(below, 1)
          and every child in result { child.0 != part or child.1 == below }
      }
    }
  }

  @check_prefix(prefix)
  branch = @root.branch(prefix) else return []
  branch.child_counts()
}

// Returns a copy of every entry, a branch at a time.
pub fn LevelMap.entries(self) -> List<Entry<K, V>> {
  claim result.size == @size()
  claim every entry in result { identical(@at(entry.key), some(entry.value)) }
  claim every key: List<K> {
    result.count(entry => entry.key == key) == if @at(key) is none { 0 } else { 1 }
  }

  @root.entries()
}

// Calls `visit` with each key and value, and copies no values. It stops if `visit` fails.
pub fn LevelMap.each<K, V, E>(self, visit: fn([K], V) fails E) fails E {
  var path = List<K>()
  @root.each(edit path, visit)
}

// Changes the value at a key in place. If there's none, `change` starts from `initial`, and the
// entry is only added if it succeeds. A change to an existing value isn't undone by a failure.
pub fn LevelMap.update<K, V, E>(edit self, key: [K], take initial: V, change: fn(edit V) fails E)
    fails WrongKeySize | E {
  spec before = old self

  claim if not @fits(key) { fails WrongKeySize and identical(self, before) }
  claim every other: List<K> { other == key or identical(@at(other), before.at(other)) }
  claim if succeeds {
    identical(@at(key), some(tree.changed(before.at(key) else initial, change)))
  }

  // A failure neither loses the entry nor adds it.
  claim (@at(key) is not none) == (succeeds or before.at(key) is not none)

  @check_key(key)
  if @root.change_at(key, change) { return }
  change(edit initial)
  @root.put(key, initial)
}

// Returns a map of the values that `convert` gives, leaving out the entries where it gives none.
pub fn LevelMap.filter_map<K, V, U: Copy + Owned, E>(
  self,
  convert: fn([K], V) -> U? fails E,
) -> LevelMap<K, U> fails E {
  claim if succeeds {
    result.levels == @levels and every key: List<K> {
      if @at(key) is some(value) {
        if convert(key, value) returns new_value { identical(result.at(key), new_value) }
      } else {
        result.at(key) is none
      }
    }
  }

  var path = List<K>()
  LevelMap { levels: @levels, root: @root.filter_map(edit path, convert) }
}

pub fn LevelMap.map<K, V, U: Copy + Owned, E>(
  self,
  convert: fn([K], V) -> U fails E,
) -> LevelMap<K, U> fails E {
  claim if succeeds {
    result.levels == @levels and every key: List<K> {
      if @at(key) is some(value) {
        if convert(key, value) returns new_value { identical(result.at(key), some(new_value)) }
      } else {
        result.at(key) is none
      }
    }
  }

  @filter_map((key, value) => some(convert(key, value)))
}

pub fn LevelMap.filter<K, V, E>(self, keep: fn([K], V) -> Bool fails E) -> LevelMap<K, V> fails E {
  claim if succeeds {
    result.levels == @levels and every key: List<K> {
      if @at(key) is some(value) {
        if keep(key, value) returns is_kept {
          identical(result.at(key), if is_kept { some(value) } else { none })
        }
      } else {
        result.at(key) is none
      }
    }
  }

  @filter_map((key, value) => if keep(key, value) { some(value) } else { none })
}

// Gives a level a name that no other level has.
pub fn LevelMap.rename(edit self, level: Str, new_name: Str) fails LevelError {
  spec before = old self

  claim succeeds
    == (before.levels.has(level) and (new_name == level or not before.levels.has(new_name)))
  claim if fails { identical(self, before) }
  claim if succeeds {
    @levels.size == before.levels.size and every i, name in before.levels {
      if name == level { @levels[i] == new_name } else { @levels[i] == name }
    }
  }

  claim every key: List<K> { identical(@at(key), before.at(key)) }

  var levels = @levels
  levels[position_of(level, @levels)] = new_name
  check_distinct(levels)
  @levels = levels
}

fn LevelMap.check_prefix(self, prefix: [K]) fails WrongKeySize {
  if prefix.size > @levels.size {
    fail WrongKeySize { parts: prefix.size, levels: @levels.size }
  }
}

fn LevelMap.check_key(self, key: [K]) fails WrongKeySize {
  if key.size != @levels.size { fail WrongKeySize { parts: key.size, levels: @levels.size } }
}
