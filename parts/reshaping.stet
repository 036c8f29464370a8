// Makes a map with the same values under other levels. The original is left as it is.

part of levelmap

// Returns the map with its levels in this order, which has to name each of them once.
pub fn LevelMap.reordered(self, levels: [Text]) -> LevelMap<K, V> fails LevelError {
  claim succeeds == is_reordering(levels, @levels)
  claim if succeeds { result.levels == levels }
  claim if succeeds {
    every key: List<K> {
      if @fits(key) {
        identical(result.at(parts_at(@levels, key, levels)), @at(key))
      }
    }
  }

  positions = positions_of(levels, @levels)
  check_none_missing(levels, @levels)

  var root = Tree<K, V>.new()
  entries = @entries()
  for done, entry in entries {
    invariant every key: List<K> {
      is_done = entries[..done].any(earlier => earlier.key == key)
      if @fits(key) {
        identical(root.at(parts_at(@levels, key, levels)), if is_done { @at(key) } else { none })
      }
    }

    new_key = pick(entry.key, positions)
    prove new_key == parts_at(@levels, entry.key, levels)

    // No two keys reorder to the same one, since each can be put back.
    prove every key: List<K> {
      if @fits(key) and parts_at(@levels, key, levels) == new_key { key == entry.key }
    } by {
      // Putting either key back gives that key.
      naming.reordering_is_undone(@levels, key, levels)
      naming.reordering_is_undone(@levels, entry.key, levels)
    }

    root.put(new_key, entry.value)
  }

  LevelMap { levels, root }
}

// Returns the map with two of its levels in each other's places.
pub fn LevelMap.swapped(self, first: Str, second: Str) -> LevelMap<K, V> fails LevelError {
  claim succeeds == (@levels.has(first) and @levels.has(second))
  claim if succeeds {
    result.levels.size == @levels.size and every i, name in @levels {
      if name == first {
        result.levels[i] == second
      } else if name == second {
        result.levels[i] == first
      } else {
        result.levels[i] == name
      }
    }
  }

  claim if succeeds {
    every key: List<K> {
      if @fits(key) {
        identical(result.at(parts_at(@levels, key, result.levels)), @at(key))
      }
    }
  }

  var levels = @levels
  levels.swap(position_of(first, @levels), position_of(second, @levels))
  @reordered(levels)
}

// Returns the map with a new level, where `part_of` gives each entry its part. The level goes just
// above the one that's named, or else below all the others.
pub fn LevelMap.with_level<K, V, E>(
  self,
  name: Str,
  part_of: fn([K], V) -> K fails E,
  above: Str? = none,
) -> LevelMap<K, V> fails LevelError | E {
  spec place = if above is some(level) { @levels.find(level) } else { some(@levels.size) }

  claim if place is none or @levels.has(name) { fails LevelError }
  claim if place is not none and not @levels.has(name) {
    succeeds or any entry in @entries() { not (part_of(entry.key, entry.value) returns _) }
  }

  // No entry is lost.
  claim if succeeds { result.size() == @size() }
  claim if succeeds and place is some(at) {
    result.levels == @levels[..at] + [name] + @levels[at..]
  }

  // Each value is under its old key with its new part put in, and under no other.
  claim if succeeds and place is some(at) {
    every key: List<K> {
      every longer: List<K> {
        if result.fits(longer) and longer.without(at) == key {
          is_under_new_part(result.at(longer), @at(key), key, longer[at], part_of)
        }
      }
    }
  }

  at = if above is some(level) { position_of(level, @levels) } else { @levels.size }
  var levels = @levels
  levels.insert(at, name)
  check_distinct(levels)

  var root = Tree<K, V>.new()
  entries = @entries()
  for done, entry in entries {
    invariant root.has_depth(levels.size) and root.count == done
    invariant @is_deepened_in(root, entries[..done], at, part_of)

    var longer = copy entry.key
    longer.insert(at, part_of(entry.key, entry.value))
    prove root.at(longer) is none by {
      prove longer.without(at) == entry.key
      prove entries.count(other => other.key == entry.key) == 1
    }

    root.put(longer, entry.value)
  }

  LevelMap { levels, root }
}

// Returns the map without a level that it doesn't need, such as the region when no two regions have
// a store of the same name. If entries would collide, it lists the shorter keys that they'd share.
pub fn LevelMap.without_level(self, name: Str) -> LevelMap<K, V> fails LevelError | Collisions<K> {
  claim (fails LevelError) == not @levels.has(name)

  // It's only refused for a collision if there is one, and then it lists each of them once.
  claim if fails Collisions { keys } {
    not keys.is_empty() and @levels.find(name) is some(at) and every key: List<K> {
      keys.count_of(key) == if count_meeting(@entries(), at, key) > 1 { 1 } else { 0 }
    }
  }

  // Every entry is kept, and there are no others.
  claim if succeeds { result.size() == @size() }
  claim if succeeds {
    @levels.find(name) is some(at) and result.levels == @levels.without(at) and every key: List<K> {
      @at(key) is none or identical(result.at(key.without(at)), @at(key))
    }
  }

  claim if succeeds and @levels.find(name) is some(at) {
    every key: List<K> {
      count_meeting(@entries(), at, key) == if result.at(key) is none { 0 } else { 1 }
    }
  }

  at = position_of(name, @levels)
  var root = Tree<K, V>.new(), collisions = Set<List<K>>()
  entries = @entries()
  for done, entry in entries {
    invariant root.has_depth(@levels.size - 1)
    invariant every key: List<K> {
      met = count_meeting(entries[..done], at, key)
      (root.at(key) is not none) == (met > 0) and collisions.has(key) == (met > 1)
    }

    invariant if collisions.is_empty() {
      root.count == done and every earlier in entries[..done] {
        identical(root.at(earlier.key.without(at)), some(earlier.value))
      }
    }

    shorter = all_but(entry.key, at)
    if root.put(shorter, entry.value) is not none { collisions.add(shorter) }
  }

  prove every key: List<K> {
    collisions.keys().count_of(key) == if collisions.has(key) { 1 } else { 0 }
  } by {
    occurs_once(collisions.keys(), key)
  }

  if not collisions.is_empty() { fail Collisions { keys: collisions.keys() } }
  LevelMap { levels: all_but(@levels, at), root }
}

// Returns the map without a level. Values whose keys differed only there become one, by calls of
// `combine(so_far, next)` in the order of `entries`.
pub fn LevelMap.collapsed<K, V, E>(
  self,
  name: Str,
  combine: fn(take V, V) -> V fails E,
) -> LevelMap<K, V> fails LevelError | E {
  claim if not @levels.has(name) { fails LevelError }
  claim if succeeds {
    @levels.find(name) is some(at) and result.levels == @levels.without(at)
  }

  claim if succeeds and @levels.find(name) is some(at) {
    every key: List<K> {
      is_total_after(result.at(key), @size(), @entries(), at, key, combine)
    }
  }

  // No key is lost or made up.
  claim if succeeds {
    @levels.find(name) is some(at) and every key: List<K> {
      (result.at(key) is not none) == (count_meeting(@entries(), at, key) > 0)
    }
  }

  at = position_of(name, @levels)
  var root = Tree<K, V>.new()
  entries = @entries()
  for done, entry in entries {
    invariant root.has_depth(@levels.size - 1)
    invariant every key: List<K> {
      is_total_after(root.at(key), done, entries, at, key, combine)
    }

    invariant every key: List<K> {
      (root.at(key) is not none) == (count_meeting(entries[..done], at, key) > 0)
    }

    // The first `put` moves the earlier value out, so that a growing list isn't copied each time.
    shorter = all_but(entry.key, at)
    if root.put(shorter, entry.value) is some(so_far) {
      root.put(shorter, combine(so_far, entry.value))
    }
  }

  LevelMap { levels: all_but(@levels, at), root }
}

fn all_but<T: Copy + Owned>(items: [T], at: Size) -> List<T> {
  var rest = copy items
  _ = rest.remove(at)
  rest
}
