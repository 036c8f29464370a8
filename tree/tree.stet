// The nested maps behind a LevelMap. A tree knows the parts of a key only by their positions. It
// knows nothing of the levels' names, or that its keys are all the same size.

part comparing, entry, listing, listing_specs, merging, selecting, selecting_specs

import format { Coded }
import ../levels { pick }
import ../ordered/ordered_map { OrderedMap, Walk }

// A branch and all that's below it. `value` is the entry whose key ends here.
pub type Tree<K: Key + Copy + Owned, V: Copy + Owned> {
  value: V?,
  children: OrderedMap<K, Tree<K, V>>,
  pub readonly count: Size,
}
  // No branch is empty, apart from the top of an empty tree.
  claim every _, child in @children.unordered { child.count > 0 }
  // Each count is the number of entries here and below.
  claim @count
    == (if @value is none { 0 } else { 1 }) + @children.unordered.values().sum(child => child.count)

Tree is Equal

pub fn Tree.new() -> Tree<K, V> { Tree { value: none, children: OrderedMap.new(), count: 0 } }

// A tree with no branches.
fn Tree.of(take value: V?) -> Tree<K, V> {
  Tree { count: if value is none { 0 } else { 1 }, value, children: OrderedMap.new() }
}

// The value at a key. The claims below describe each change in terms of this.
pub spec fn Tree.at(self, key: [K]) -> V? {
  claim result is none or @count > 0

  if key.is_empty() { return @value }
  child = try @children.get(key[0])
  child.at(key[1..])
}

// Whether every entry is this many levels down.
pub spec fn Tree.has_depth(self, depth: Int) -> Bool {
  claim if result {
    every key: List<K> { @at(key) is none or key.size == depth }
  }

  (@value is none or depth == 0)
    and every _, child in @children.unordered { depth > 0 and child.has_depth(depth - 1) }
}

// Whether `entries` lists one key before another, if the tree has both.
pub spec fn Tree.comes_before(self, a: [K], b: [K]) -> Bool {
  if a.is_empty() or b.is_empty() { return a.size < b.size }
  if a[0] != b[0] { return @children.comes_before(a[0], b[0]) }
  child = @children.get(a[0]) else return false
  child.comes_before(a[1..], b[1..])
}

pub proof fn only_one_comes_first<K: Key + Copy + Owned, V: Copy + Owned>(
  tree: Tree<K, V>,
  a: [K],
  b: [K],
) {
  claim not (tree.comes_before(a, b) and tree.comes_before(b, a))
}

// Whether the entries that both trees have are in the same order in each.
pub spec fn Tree.keeps_order_of(self, earlier: Tree<K, V>) -> Bool {
  every a: List<K> {
    every b: List<K> {
      is_kept = @at(a) is not none and @at(b) is not none
      if is_kept and earlier.at(a) is not none and earlier.at(b) is not none {
        @comes_before(a, b) == earlier.comes_before(a, b)
      }
    }
  }
}

pub fn Tree.get(self, key: [K]) -> read V? {
  from self
  claim terminates
  claim identical(result, @at(key))

  if key.is_empty() { return try @value }
  child = try @children.get(key[0])
  child.get(key[1..])
}

// Returns the value that was replaced.
pub fn Tree.put(edit self, key: [K], take value: V) -> ignorable V? {
  decreases key.size
  claim terminates
  claim identical(result, (old self).at(key))
  claim @count == old @count + if result is none { 1 } else { 0 }
  claim @count > 0
  claim if (old self).has_depth(key.size) { @has_depth(key.size) }
  claim every other: List<K> {
    identical(@at(other), if other == key { some(value) } else { (old self).at(other) })
  }

  claim @keeps_order_of(old self)

  previous = if key.is_empty() {
    replace(edit @value, value)
  } else {
    // allow(deep-input): it goes one call deeper for each of the map's levels.
    @children.get_or_insert(key[0], Tree.new()).put(key[1..], value)
  }

  if previous is none { @count += 1 }
  previous
}

pub fn Tree.remove(edit self, key: [K]) -> ignorable V? {
  claim terminates
  claim identical(result, (old self).at(key))
  claim @count == old @count - if result is none { 0 } else { 1 }
  claim if (old self).has_depth(key.size) { @has_depth(key.size) }
  claim every other: List<K> {
    identical(@at(other), if other == key { none } else { (old self).at(other) })
  }

  claim @keeps_order_of(old self)

  removed = if key.is_empty() {
    @value.take()
  } else {
    edit child = try @children.get(key[0])
    below = child.remove(key[1..])
    if child.count == 0 { @children.remove(key[0]) }
    below
  }

  if removed is not none { @count -= 1 }
  removed
}

// What a change makes of a value, for use in claims.
pub fn changed<V: Copy + Owned, E>(take value: V, change: fn(edit V) fails E) -> V fails E {
  change(edit value)
  value
}

// Changes the value at a key in place, and returns whether there was one.
pub fn Tree.change_at<K, V, E>(edit self, key: [K], change: fn(edit V) fails E) -> Bool fails E {
  claim terminates
  claim @count == old @count
  claim ((old self).at(key) is none) == (@at(key) is none)
  claim if (old self).at(key) is none { succeeds and not result } else { fails or result }
  claim every other: List<K> { other == key or identical(@at(other), (old self).at(other)) }
  claim if succeeds and (old self).at(key) is some(value) {
    identical(@at(key), some(changed(value, change)))
  }

  claim if (old self).has_depth(key.size) { @has_depth(key.size) }
  claim @keeps_order_of(old self)

  if key.is_empty() {
    edit value = @value else return false
    change(edit value)
    return true
  }

  edit child = @children.get(key[0]) else return false
  child.change_at(key[1..], change)
}

// Adds a branch under a part that has none yet, unless that branch is empty.
fn Tree.attach(edit self, take part: K, take child: Tree<K, V>) {
  proved require not @children.has(part)
  claim every depth: Size {
    if depth > 0 and (old self).has_depth(depth) and child.has_depth(depth - 1) {
      @has_depth(depth)
    }
  }

  claim every key: List<K> {
    identical(@at(key), if key.first() == part { child.at(key[1..]) } else { (old self).at(key) })
  }

  claim @keeps_order_of(old self)

  if child.count == 0 { return }
  @count += child.count
  @children.put(part, child)
}

// The count that's kept for the branch at a prefix, or 0 if there's no such branch.
pub spec fn Tree.count_at(self, prefix: [K]) -> Int {
  if prefix.is_empty() { return @count }
  child = @children.get(prefix[0]) else return 0
  child.count_at(prefix[1..])
}

// Returns all that's under a prefix, if there's such a branch.
pub fn Tree.branch(self, prefix: [K]) -> read Tree<K, V>? {
  from self
  claim terminates
  claim (result?.count else 0) == @count_at(prefix)
  claim every longer: List<K> {
    if prefix.is_prefix_of(longer) {
      @count_at(longer)
        == if result is some(branch) { branch.count_at(longer[prefix.size..]) } else { 0 }
    }
  }

  if prefix.is_empty() { return self }
  child = try @children.get(prefix[0])
  child.branch(prefix[1..])
}

// Returns the first parts of the keys, each with the number of entries under it.
pub fn Tree.child_counts(self) -> List<(K, Size)> {
  claim every (part, count) in result { count > 0 and count == @count_at([part]) }
  claim every part: K {
    result.count(child => child.0 == part) == if @count_at([part]) > 0 { 1 } else { 0 }
  }

  var counts = List<(K, Size)>()
  for at in @children.walk() {
    invariant every (part, count) in counts { count > 0 and count == @count_at([part]) }
    invariant every part: K {
      counts.count(child => child.0 == part) == Int(@children.has(part) and not _rest.has(part))
    }

    counts.push((@children.key_at(at), @children.value_at(at).count))
  }

  counts
}
