// Makes a map with the same values under other levels. The original is left as it is.

part of levelmap

// Returns the map with its levels in this order, which has to name each of them once.
pub fn LevelMap.reordered(self, levels: [Text]) -> LevelMap<K, V> fails LevelError {
  claim succeeds == is_reordering(levels, @levels)
  claim if succeeds { result.levels == levels }
  claim if succeeds {
    every key: List<K> {
      if @fits(key) {
        identical(result.at(parts_at(@levels, key, levels)), @at(key))
      }
    }
  }

  positions = positions_of(levels, @levels)
  check_none_missing(levels, @levels)

  var root = Tree<K, V>.new()
  entries = @entries()
  for done, entry in entries {
    invariant root.has_depth(levels.size)
    invariant every key: List<K> {
      is_done = entries[..done].any(earlier => earlier.key == key)
      if @fits(key) {
        identical(root.at(parts_at(@levels, key, levels)), if is_done { @at(key) } else { none })
      }
    }

    new_key = pick(entry.key, positions)
    prove new_key == parts_at(@levels, entry.key, levels)
    prove every key: List<K> {
      if @fits(key) and parts_at(@levels, key, levels) == new_key { key == entry.key }
    } by {
      naming.reordering_is_undone(@levels, key, levels)
      naming.reordering_is_undone(@levels, entry.key, levels)
    }

    root.put(new_key, entry.value)
  }

  LevelMap { levels, root }
}

// Returns the map with two of its levels in each other's places.
pub fn LevelMap.swapped(self, first: Str, second: Str) -> LevelMap<K, V> fails LevelError {
  var levels = @levels
  levels.swap(position_of(first, @levels), position_of(second, @levels))
  @reordered(levels)
}
