// The terms that the claims in listing.stet use. Those that take a `path` speak of whole keys, for
// a tree that's the branch at that path of a larger one.

part of tree

// The number of these entries whose keys start with a prefix.
pub spec fn count_under<K: Key, V>(entries: [Entry<K, V>], prefix: [K]) -> Int {
  entries.count(entry => prefix.is_prefix_of(entry.key))
}

spec fn has_parts<K: Key>(key: [K], positions: [Size], parts: [K]) -> Bool {
  parts.size == positions.size
    and every i, at in positions { at < key.size and parts[i] == key[at] }
}

spec fn Tree.at_below(self, path: [K], key: [K]) -> V? {
  if path.is_prefix_of(key) { @at(key[path.size..]) } else { none }
}

spec fn Tree.count_below(self, path: [K], prefix: [K]) -> Int {
  if prefix.is_prefix_of(path) { return @count }
  if path.is_prefix_of(prefix) { @count_at(prefix[path.size..]) } else { 0 }
}

spec fn Tree.holds_below(self, path: [K], entry: Entry<K, V>) -> Bool {
  identical(@at_below(path, entry.key), some(entry.value))
}

pub spec fn Tree.lists_in_order(self, path: [K], entries: [Entry<K, V>], start: Int) -> Bool {
  0 <= start and every j in start..entries.size {
    every i in start..j {
      (a, b) = (entries[i].key, entries[j].key)
      min(a.size, b.size) >= path.size and @comes_before(a[path.size..], b[path.size..])
    }
  }
}

// Whether a key is under a child that the walk of the branch at `path` hasn't reached yet.
spec fn is_to_come<K: Key + Copy + Owned, V: Copy + Owned>(
  key: [K],
  path: [K],
  rest: Walk<K, Tree<K, V>>,
) -> Bool {
  key.size > path.size and rest.has(key[path.size])
}

// The rest are about `list_entries`, which turns the list `before` into `entries`.

// Whether it has only added entries of this tree, and those in order.
spec fn Tree.adds_its_own(self, path: [K], before: [Entry<K, V>], entries: [Entry<K, V>]) -> Bool {
  before.size <= entries.size
    and identical(entries[..before.size], before)
    and (every i in before.size..entries.size { @holds_below(path, entries[i]) })
    and @lists_in_order(path, entries, before.size)
}

spec fn added_at<K: Key, V>(key: [K], before: [Entry<K, V>], entries: [Entry<K, V>]) -> Int {
  entries.count(entry => entry.key == key) - before.count(entry => entry.key == key)
}

spec fn added_under<K: Key, V>(prefix: [K], before: [Entry<K, V>], entries: [Entry<K, V>]) -> Int {
  count_under(entries, prefix) - count_under(before, prefix)
}

// Whether it has added each of the tree's keys once, apart from those that are still to come.
spec fn Tree.adds_each_key(
  self,
  path: [K],
  before: [Entry<K, V>],
  entries: [Entry<K, V>],
  rest: Walk<K, Tree<K, V>>,
) -> Bool {
  every key: List<K> {
    added_at(key, before, entries)
      == if is_to_come(key, path, rest) or @at_below(path, key) is none { 0 } else { 1 }
  }
}

// Whether it has added as many entries as each branch counts, apart from those still to come.
spec fn Tree.adds_each_count(
  self,
  path: [K],
  before: [Entry<K, V>],
  entries: [Entry<K, V>],
  rest: Walk<K, Tree<K, V>>,
) -> Bool {
  every prefix: List<K> {
    added = added_under(prefix, before, entries)
    if prefix.is_prefix_of(path) {
      added == entries.size - before.size
    } else {
      added == if is_to_come(prefix, path, rest) { 0 } else { @count_below(path, prefix) }
    }
  }
}

// Whether all that it has added goes before the children that are still to come.
spec fn Tree.adds_earlier_children(
  self,
  path: [K],
  before: [Entry<K, V>],
  entries: [Entry<K, V>],
  rest: Walk<K, Tree<K, V>>,
) -> Bool {
  every i in before.size..entries.size {
    if entries[i].key.get(path.size) is some(done) {
      every part: K { not rest.has(part) or @children.comes_before(done, part) }
    }
  }
}
