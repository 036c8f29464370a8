// Makes a map with the same values under other levels. The original is left as it is.

part of levelmap

// Returns the map with its levels in this order, which has to name each of them once.
pub fn LevelMap.reordered(self, levels: [Text]) -> LevelMap<K, V> fails LevelError {
  claim succeeds == is_reordering(levels, @levels)
  claim if succeeds { result.levels == levels }
  claim if succeeds {
    every key: List<K> {
      if @fits(key) {
        identical(result.at(parts_at(@levels, key, levels)), @at(key))
      }
    }
  }

  positions = positions_of(levels, @levels)
  check_none_missing(levels, @levels)

  var root = Tree<K, V>.new()
  entries = @entries()
  for done, entry in entries {
    invariant every key: List<K> {
      is_done = entries[..done].any(earlier => earlier.key == key)
      if @fits(key) {
        identical(root.at(parts_at(@levels, key, levels)), if is_done { @at(key) } else { none })
      }
    }

    new_key = pick(entry.key, positions)
    prove new_key == parts_at(@levels, entry.key, levels)

    // No two keys reorder to the same one, since each can be put back.
    prove every key: List<K> {
      if @fits(key) and parts_at(@levels, key, levels) == new_key { key == entry.key }
    } by {
      naming.reordering_is_undone(@levels, key, levels)
      naming.reordering_is_undone(@levels, entry.key, levels)
    }

    root.put(new_key, entry.value)
  }

  LevelMap { levels, root }
}

// Returns the map with two of its levels in each other's places.
pub fn LevelMap.swapped(self, first: Str, second: Str) -> LevelMap<K, V> fails LevelError {
  var levels = @levels
  levels.swap(position_of(first, @levels), position_of(second, @levels))
  @reordered(levels)
}

// Returns the map with a new level, where `part_of` gives each entry its part. The level goes just
// above the one that's named, or else below all the others.
pub fn LevelMap.with_level<K, V, E>(
  self,
  name: Str,
  part_of: fn([K], V) -> K fails E,
  above: Str? = none,
) -> LevelMap<K, V> fails LevelError | E {
  // No entry is lost.
  claim if succeeds { result.size() == @size() }

  at = if above is some(level) { position_of(level, @levels) } else { @levels.size }
  var levels = @levels
  levels.insert(at, name)
  check_distinct(levels)

  var root = Tree<K, V>.new()
  entries = @entries()
  for done, entry in entries {
    invariant root.has_depth(levels.size) and root.count == done
    invariant every key: List<K> {
      if root.at(key) is not none {
        entries[..done].any(earlier => earlier.key == key.without(at))
      }
    }

    var longer = copy entry.key
    longer.insert(at, part_of(entry.key, entry.value))
    prove longer.without(at) == entry.key
    prove entries.count(other => other.key == entry.key) == 1
    prove root.at(longer) is none
    root.put(longer, entry.value)
  }

  LevelMap { levels, root }
}

// Returns the map without a level that it doesn't need, such as the region when no two regions have
// a store of the same name. If entries would collide, it lists the shorter keys that they'd share.
pub fn LevelMap.without_level(self, name: Str) -> LevelMap<K, V> fails LevelError | Collisions<K> {
  // Every entry is kept, and there are no others.
  claim if succeeds { result.size() == @size() }
  claim if succeeds {
    @levels.find(name) is some(at) and result.levels == @levels.without(at) and every key: List<K> {
      @at(key) is none or identical(result.at(key.without(at)), @at(key))
    }
  }

  at = position_of(name, @levels)
  var root = Tree<K, V>.new(), collisions = Set<List<K>>()
  entries = @entries()
  for done, entry in entries {
    invariant root.has_depth(@levels.size - 1)
    invariant if collisions.is_empty() {
      root.count == done and every earlier in entries[..done] {
        identical(root.at(earlier.key.without(at)), some(earlier.value))
      }
    }

    shorter = all_but(entry.key, at)
    if root.put(shorter, entry.value) is not none { collisions.add(shorter) }
  }

  if not collisions.is_empty() { fail Collisions { keys: collisions.keys() } }
  LevelMap { levels: all_but(@levels, at), root }
}

// Returns the map without a level. Values whose keys differed only there become one, by calls of
// `combine(so_far, next)` in the order of `entries`.
pub fn LevelMap.collapsed<K, V, E>(
  self,
  name: Str,
  combine: fn(take V, V) -> V fails E,
) -> LevelMap<K, V> fails LevelError | E {
  at = position_of(name, @levels)
  var root = Tree<K, V>.new()
  for entry in @entries() {
    // The first `put` moves the earlier value out, so that a growing list isn't copied each time.
    shorter = all_but(entry.key, at)
    if root.put(shorter, entry.value) is some(so_far) {
      root.put(shorter, combine(so_far, entry.value))
    }
  }

  LevelMap { levels: all_but(@levels, at), root }
}

fn all_but<T: Copy + Owned>(items: [T], at: Size) -> List<T> {
  var rest = copy items
  _ = rest.remove(at)
  rest
}
