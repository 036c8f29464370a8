// Puts a slice into a map. The selection says where, and the slice has to have all of the map's
// other levels, in any order.

part of levelmap

// Entries would have been overwritten. This has each of their keys once.
pub data Collisions<K> { keys: List<List<K>> }

// A merge can collide at millions of keys, which is too many for a line of a log.
const max_keys_shown = 10

Collisions<K: Shown> is Shown {
  fn text(self) -> LogLine {
    if @keys.size <= max_keys_shown { return "entries would be overwritten at {@keys}" }
    "entries would be overwritten at {@keys.size} keys, starting with {@keys[..max_keys_shown]}"
  }
}

// Adds the slice's entries. If any of their keys is taken, it adds none and lists all of those
// keys.
pub fn LevelMap.graft(edit self, selection: [(Text, K)], take slice: LevelMap<K, V>)
    fails LevelError | Collisions<K> {
  spec before = old self

  // No entry is ever overwritten or lost.
  claim every key: List<K> {
    before.at(key) is none or identical(@at(key), before.at(key))
  }

  claim if fails { identical(self, before) }
  claim (fails LevelError) == not slice.fits_at(selection, @levels)
  claim if succeeds {
    every key: List<K> {
      identical(@at(key), slice.lands_at(key, selection, @levels) else before.at(key))
    }
  }

  // It's only refused for a collision if there is one, and then it lists each of them once.
  claim if fails Collisions { keys } {
    not keys.is_empty() and every key: List<K> {
      collides = before.at(key) is not none and slice.lands_at(key, selection, @levels) is not none
      keys.count_of(key) == if collides { 1 } else { 0 }
    }
  }

  incoming = slice.placed_at(selection, @levels)
  keys = shared_keys(incoming, @root)
  if not keys.is_empty() { fail Collisions { keys } }
  @root.put_all(incoming)
}

// Like `graft`, but a key that's taken gets `combine(existing, incoming)`. If `combine` fails, the
// map is left as it was.
pub fn LevelMap.graft_with<K, V, E>(
  edit self,
  selection: [(Text, K)],
  take slice: LevelMap<K, V>,
  combine: fn(take V, V) -> V fails E,
) fails LevelError | E {
  claim if fails { identical(self, old self) } else { slice.fits_at(selection, @levels) }
  claim if succeeds {
    every key: List<K> {
      match ((old self).at(key), slice.lands_at(key, selection, @levels)) {
        (some(existing), some(incoming)) => identical(@at(key), some(combine(existing, incoming)))
        (existing, incoming) => identical(@at(key), existing else incoming)
      }
    }
  }

  // The values are combined outside the map, which doesn't change until they've all succeeded.
  var incoming = slice.placed_at(selection, @levels)
  spec placed = incoming
  keys = shared_keys(incoming, @root)
  for done, key in keys {
    invariant incoming.has_depth(@levels.size)
    invariant every other: List<K> {
      if keys[..done].has(other) and @root.at(other) is some(a) and placed.at(other) is some(b) {
        identical(incoming.at(other), some(combine(a, b)))
      } else {
        identical(incoming.at(other), placed.at(other))
      }
    }

    existing = @root.get(key) else panic("a shared key is in the map")
    value = incoming.get(key) else panic("a shared key is in the slice")
    incoming.put(key, combine(existing, value))
  }

  @root.put_all(incoming)
}

// Moves a slice to another selection of the same levels, such as from one store to another. It's
// refused as `graft` is. Unlike a cut that's followed by a graft, a refusal then removes nothing.
pub fn LevelMap.move(edit self, source: [(Text, K)], target: [(Text, K)])
    fails LevelError | Collisions<K> {
  spec before = old self

  claim if fails { identical(self, before) }
  claim (fails LevelError) == not fix_same_levels(source, target, @levels)

  // No entry is lost or overwritten: it's either where it was, or where the move takes it.
  claim every key: List<K> {
    before.stays_at(key, source) is none or identical(@at(key), before.at(key))
  }

  claim if succeeds {
    every start: List<K> {
      every end: List<K> {
        if moves_to(start, end, source, target, @levels) {
          identical(@at(end), before.at(start) else before.stays_at(end, source))
        }
      }
    }
  }

  // Outside the target, the source's entries are gone and none is added.
  claim if succeeds {
    every key: List<K> {
      selects(target, @levels, key) or identical(@at(key), before.stays_at(key, source))
    }
  }

  // It's only refused for a collision if there is one, and then it lists each of them once.
  claim if fails Collisions { keys } {
    not keys.is_empty() and every key in keys { selects(target, @levels, key) }
  }

  claim if fails Collisions { keys } {
    every start: List<K> {
      every end: List<K> {
        if moves_to(start, end, source, target, @levels) {
          collides = before.at(start) is not none and before.stays_at(end, source) is not none
          keys.count_of(end) == if collides { 1 } else { 0 }
        }
      }
    }
  }

  pattern = pattern_of(source, @levels)
  target_pattern = pattern_of(target, @levels)
  proof same_or_apart(source, target, @levels, pattern, target_pattern)
  if pattern == target_pattern { return }
  for at, level in @levels {
    if (pattern[at] is none) != (target_pattern[at] is none) { fail LevelError.missing(level) }
  }

  // They fix the same levels and differ at one, so the cut can't take what the graft added.
  slice = @slice(source)
  prove slice.fits_at(target, @levels) == fix_same_levels(source, target, @levels)
  @graft(target, slice)
  _ = @root.cut(pattern)
}

// Returns a slice's entries under the keys that they'd have in a map with these levels.
fn LevelMap.placed_at(take self, selection: [(Text, K)], levels: [Text]) -> Tree<K, V>
    fails LevelError {
  proved require are_distinct(levels)
  claim succeeds == @fits_at(selection, levels)
  claim if succeeds { result.has_depth(levels.size) }
  claim if succeeds {
    every key: List<K> { identical(result.at(key), @lands_at(key, selection, levels)) }
  }

  pattern = pattern_of(selection, levels)
  proof selection_is_pattern(selection, levels, pattern)
  free = free_levels(selection, levels)
  if @levels.first_where(level => not free.has(level)) is some(extra) {
    fail if levels.has(extra) { LevelError.repeated(extra) } else { LevelError.unknown(extra) }
  }

  check_none_missing(@levels, free)
  spec slice = self
  ordered = if @levels == free { take self } else { @reordered(free) }
  prove every key: List<K> {
    if key.size == levels.size {
      identical(
        ordered.at(parts_at(levels, key, free)),
        slice.at(parts_at(levels, key, slice.levels)),
      )
    }
  } by {
    prove parts_at(slice.levels, parts_at(levels, key, slice.levels), free)
      == parts_at(levels, key, free)
  }

  ordered.root.placed_at(pattern)
}

fn shared_keys<K: Key + Copy + Owned, V: Copy + Owned>(
  incoming: Tree<K, V>,
  existing: Tree<K, V>,
) -> List<List<K>> {
  claim every key: List<K> {
    result.count_of(key) == if incoming.at(key) is none or existing.at(key) is none { 0 } else { 1 }
  }

  incoming.overlap(existing).entries().map(entry => entry.key)
}

// Whether this slice and the selection have each of these levels once between them, and no others.
pub spec fn LevelMap.fits_at(self, selection: [(Text, K)], levels: [Text]) -> Bool {
  is_selection(selection, levels)
    and is_reordering(levels.filter(level => not is_fixed(level, selection)), @levels)
}

// The value of this slice that a graft brings to a key, in a map with these levels.
pub spec fn LevelMap.lands_at(self, key: [K], selection: [(Text, K)], levels: [Text]) -> V? {
  require @fits_at(selection, levels)

  if selects(selection, levels, key) { @at(parts_at(levels, key, @levels)) } else { none }
}

// The value at a key, unless a move from this source takes it away.
pub spec fn LevelMap.stays_at(self, key: [K], source: [(Text, K)]) -> V? {
  if selects(source, @levels, key) { none } else { @at(key) }
}
