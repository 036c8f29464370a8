// Pulls out a slice. A selection such as [("product", "tea")] fixes the part at some of the levels,
// which needn't be the outermost ones. The slice has the other levels, in the order that they had.

part of levelmap

// Returns a copy of the selected entries.
pub fn LevelMap.slice(self, selection: [(Text, K)]) -> LevelMap<K, V> fails LevelError {
  claim succeeds == is_selection(selection, @levels)
  claim if succeeds { result.is_slice_of(self, selection) }

  pattern = pattern_of(selection, @levels)
  proof selection_is_pattern(selection, @levels, pattern)
  LevelMap { levels: free_levels(selection, @levels), root: @root.slice(pattern) }
}

// Removes the selected entries, and returns them as `slice` would.
pub fn LevelMap.cut(edit self, selection: [(Text, K)]) -> LevelMap<K, V> fails LevelError {
  claim succeeds == is_selection(selection, @levels)
  claim if fails { identical(self, old self) } else { result.is_slice_of(old self, selection) }
  claim if succeeds {
    every key: List<K> {
      identical(@at(key), if selects(selection, @levels, key) { none } else { (old self).at(key) })
    }
  }

  // No entry is lost or doubled.
  claim if succeeds { @size() + result.size() == (old self).size() }

  pattern = pattern_of(selection, @levels)
  proof selection_is_pattern(selection, @levels, pattern)
  LevelMap { levels: free_levels(selection, @levels), root: @root.cut(pattern) }
}

// Whether this map has just the selected entries of `whole`, without the levels that were fixed.
pub spec fn LevelMap.is_slice_of(self, whole: LevelMap<K, V>, selection: [(Text, K)]) -> Bool {
  @levels == whole.levels.filter(level => not is_fixed(level, selection)) and every key: List<K> {
    if selects(selection, whole.levels, key) {
      identical(@at(parts_at(whole.levels, key, @levels)), whole.at(key))
    }
  }
}
