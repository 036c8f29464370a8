// Takes out the entries that match a pattern.
//
// A pattern has an item for each level: the part that a key must have there, or none if the level
// is free. Below the last part that's fixed, branches are moved or copied whole.

part of tree

// Returns the entries that match, with only the free parts of their keys.
pub fn Tree.slice(self, pattern: [K?]) -> Tree<K, V> {
  proved require @has_depth(pattern.size)
  claim terminates
  claim is_slice(result, self, pattern)

  if is_all_free(pattern) { return self }
  if pattern[0] is some(part) {
    child = @children.get(part) else return Tree.new()
    return child.slice(pattern[1..])
  }

  var slice = Tree<K, V>.new()
  for at in @children.walk() {
    invariant slice.has_depth(free_count(pattern))
    invariant every done, _ in slice.children.unordered { not _rest.has(done) }
    invariant every key: List<K> {
      if matches(key, pattern) {
        identical(
          slice.at(free_items(key, pattern)),
          if _rest.has(key[0]) { none } else { @at(key) },
        )
      }
    }

    part = @children.key_at(at)
    child = @children.value_at(at)
    slice.attach(part, child.slice(pattern[1..]))
  }

  slice
}

// Removes the entries that match, and returns them as `slice` would.
pub fn Tree.cut(edit self, pattern: [K?]) -> Tree<K, V> {
  proved require @has_depth(pattern.size)
  decreases (pattern.size, 0)
  claim terminates
  claim is_slice(result, old self, pattern)
  claim @has_depth(pattern.size) and @count + result.count == old @count
  claim every key: List<K> {
    identical(@at(key), if matches(key, pattern) { none } else { (old self).at(key) })
  }

  claim @keeps_order_of(old self)

  if is_all_free(pattern) { return replace(edit self, Tree.new()) }

  // allow(deep-input): it goes two calls deeper for each of the map's levels.
  if pattern[0] is some(part) { return @cut_under(part, pattern[1..]) }

  var slice = Tree<K, V>.new()
  parts = @children.keys()
  for done, part in parts {
    invariant @count + slice.count == old @count and @keeps_order_of(old self)
    invariant is_left_by_cuts(self, old self, pattern, parts[..done])
    invariant is_taken_by_cuts(slice, old self, pattern, parts[..done])

    prove not parts[..done].has(part)
    slice.attach(part, @cut_under(part, pattern[1..]))
  }

  slice
}

// Cuts from one child, and drops that child if nothing is left of it.
fn Tree.cut_under(edit self, part: K, pattern: [K?]) -> Tree<K, V> {
  proved require @has_depth(pattern.size + 1)
  decreases (pattern.size, 1)
  claim result.has_depth(free_count(pattern))
  claim @has_depth(pattern.size + 1) and @count + result.count == old @count
  claim every key: List<K> {
    if key.first() == part and matches(key[1..], pattern) {
      @at(key) is none and identical(result.at(free_items(key[1..], pattern)), (old self).at(key))
    } else {
      identical(@at(key), (old self).at(key))
    }
  }

  claim @keeps_order_of(old self)

  edit child = @children.get(part) else return Tree.new()
  slice = child.cut(pattern)
  if child.count == 0 { @children.remove(part) }
  @count -= slice.count
  slice
}

fn is_all_free<K>(pattern: [K?]) -> Bool { pattern.all(part => part is none) }
