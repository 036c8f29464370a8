// The steps of a graft: give a slice its full keys, find the collisions, and move it in.

part of tree

// Undoes `slice`, by putting a pattern's fixed parts into each key.
pub fn Tree.placed_at(take self, pattern: [K?]) -> Tree<K, V> {
  proved require @has_depth(free_count(pattern))
  decreases pattern.size
  claim terminates
  claim result.has_depth(pattern.size)
  claim every key: List<K> {
    identical(
      result.at(key),
      if matches(key, pattern) { @at(free_items(key, pattern)) } else { none },
    )
  }

  if is_all_free(pattern) { return self }

  var placed = Tree<K, V>.new()
  if pattern[0] is some(part) {
    // allow(deep-input): it goes one call deeper for each of the map's levels.
    placed.attach(part, @placed_at(pattern[1..]))
    return placed
  }

  spec slice = self
  children = @children.into_list()
  spec all = children
  for done, (part, child) in take children {
    invariant placed.has_depth(pattern.size)
    invariant every attached, _ in placed.children.unordered {
      all[..done].any(pair => pair.0 == attached)
    }

    invariant every key: List<K> {
      is_placed = matches(key, pattern) and all[..done].any(pair => pair.0 == key[0])
      identical(placed.at(key), if is_placed { slice.at(free_items(key, pattern)) } else { none })
    }

    placed.attach(part, child.placed_at(pattern[1..]))
  }

  placed
}

// Returns a tree of the keys that both trees have. It only enters the branches that they share.
pub fn Tree.overlap(self, other: Tree<K, V>) -> Tree<K, ()> {
  claim terminates
  claim every key: List<K> {
    (result.at(key) is not none) == (@at(key) is not none and other.at(key) is not none)
  }

  is_in_both = @value is not none and other.value is not none
  var overlap = Tree<K, ()>.of(if is_in_both { some(()) } else { none })
  for at in @children.walk() {
    invariant every done, _ in overlap.children.unordered { not _rest.has(done) }
    invariant every key: List<K> {
      is_done = key.is_empty() or not _rest.has(key[0])
      (overlap.at(key) is not none)
        == (is_done and @at(key) is not none and other.at(key) is not none)
    }

    part = @children.key_at(at)
    child = @children.value_at(at)
    if other.children.get(part) is some(twin) { overlap.attach(part, child.overlap(twin)) }
  }

  overlap
}

// Moves in all of another tree's entries, which replace any that have the same keys. A branch that
// this tree lacks is moved whole.
pub fn Tree.put_all(edit self, take other: Tree<K, V>) {
  claim terminates
  claim @count >= old @count
  claim every depth: Size {
    if (old self).has_depth(depth) and other.has_depth(depth) { @has_depth(depth) }
  }

  claim every key: List<K> { identical(@at(key), other.at(key) else (old self).at(key)) }
  claim @keeps_order_of(old self)

  spec incoming = other
  Tree { value, children, .. } = take other
  if take value is some(new_value) { @put([], new_value) }
  branches = children.into_list()
  spec all = branches
  for done, (part, child) in take branches {
    invariant every key: List<K> {
      is_done = key.is_empty() or all[..done].any(pair => pair.0 == key[0])
      identical(@at(key), (if is_done { incoming.at(key) } else { none }) else (old self).at(key))
    }

    @put_under(part, child)
  }
}

// Moves another tree's entries in under one part.
fn Tree.put_under(edit self, take part: K, take child: Tree<K, V>) {
  claim terminates
  claim @count >= old @count
  claim every depth: Size {
    if depth > 0 and (old self).has_depth(depth) and child.has_depth(depth - 1) {
      @has_depth(depth)
    }
  }

  claim every key: List<K> {
    incoming = if key.first() == part { child.at(key[1..]) } else { none }
    identical(@at(key), incoming else (old self).at(key))
  }

  claim @keeps_order_of(old self)

  edit twin = @children.get(part) else return @attach(part, child)
  @count -= twin.count

  // allow(deep-input): it goes two calls deeper for each of the map's levels.
  twin.put_all(child)
  @count += twin.count
}
