// Goes through a tree's entries.

part of tree

pub data Entry<K, V> { key: List<K>, value: V }

// An installed package's types don't print by their parts, so this says how an entry prints.
Entry<K: Shown, V: Shown> is Shown {
  fn text(self) -> Text { "Entry \{ key: {@key}, value: {@value} }" }
}

// A type that says how it prints has no format unless it asks. This gives it JSON and all the rest.
Entry<K: Coded<F>, V: Coded<F>> is Coded

// Visits the entries in the order that `entries` lists them, with `path` in front of each key.
pub fn Tree.each<K, V, E>(self, edit path: List<K>, visit: fn([K], V) fails E) fails E {
  if @value is some(value) { visit(path, value) }
  for at in @children.walk() {
    path.push(@children.key_at(at))
    @children.value_at(at).each(edit path, visit)
    _ = path.pop()
  }
}

// Returns a tree of the values that `convert` gives, which sees `path` in front of each key.
pub fn Tree.filter_map<K, V, U: Copy + Owned, E>(
  self,
  edit path: List<K>,
  convert: fn([K], V) -> U? fails E,
) -> Tree<K, U> fails E {
  claim every depth: Size {
    if succeeds and @has_depth(depth) { result.has_depth(depth) }
  }

  claim if succeeds { path == old path }
  claim if succeeds {
    every key: List<K> {
      if @at_below(path, key) is some(value) {
        if convert(key, value) returns new_value {
          identical(result.at_below(path, key), new_value)
        }
      } else {
        result.at_below(path, key) is none
      }
    }
  }

  var converted = Tree<K, U>.of(if @value is some(value) { convert(path, value) } else { none })
  for at in @children.walk() {
    invariant every done, _ in converted.children.unordered { not _rest.has(done) }
    invariant every depth: Size {
      if @has_depth(depth) { converted.has_depth(depth) }
    }

    invariant path == old path
    invariant every key: List<K> {
      is_to_come = key.size > path.size and _rest.has(key[path.size])
      if not is_to_come and @at_below(path, key) is some(value) {
        if convert(key, value) returns new_value {
          identical(converted.at_below(path, key), new_value)
        }
      } else {
        converted.at_below(path, key) is none
      }
    }

    part = @children.key_at(at)
    child = @children.value_at(at)
    path.push(part)
    converted.attach(part, child.filter_map(edit path, convert))
    _ = path.pop()
  }

  converted
}

// Returns every entry once, a branch at a time.
pub fn Tree.entries(self) -> List<Entry<K, V>> {
  claim result.size == @count
  claim every entry in result { identical(@at(entry.key), some(entry.value)) }
  claim every key: List<K> {
    result.count(entry => entry.key == key) == if @at(key) is none { 0 } else { 1 }
  }

  claim every prefix: List<K> { count_under(result, prefix) == @count_at(prefix) }
  claim @lists_in_order([], result, 0)

  var entries = List<Entry<K, V>>(), path = List<K>()
  entries.reserve(@count)
  @list_entries(edit path, edit entries)
  entries
}

// The number of these entries whose keys start with a prefix.
pub spec fn count_under<K: Key, V>(entries: [Entry<K, V>], prefix: [K]) -> Int {
  entries.count(entry => prefix.is_prefix_of(entry.key))
}

// Adds the tree's entries to the list, with `path` in front of each key. It doesn't call `each`,
// because a proof can't follow a closure through a recursion.
fn Tree.list_entries(self, edit path: List<K>, edit entries: List<Entry<K, V>>) {
  claim terminates
  claim path == old path
  claim entries.size == old entries.size + @count
  claim identical(entries[..old entries.size], old entries)
  claim every i in old entries.size..entries.size { @holds_below(path, entries[i]) }
  claim every key: List<K> {
    entries.count(entry => entry.key == key) - (old entries).count(entry => entry.key == key)
      == if @at_below(path, key) is none { 0 } else { 1 }
  }

  claim every prefix: List<K> {
    count_under(entries, prefix) - count_under(old entries, prefix) == @count_below(path, prefix)
  }

  claim @lists_in_order(path, entries, old entries.size)

  if @value is some(value) { entries.push(Entry { key: path, value }) }
  for at in @children.walk() {
    invariant path == old path
    invariant entries.size >= old entries.size
    invariant entries.size + _rest.left().sum(rest => rest.value.count) == old entries.size + @count
    invariant identical(entries[..old entries.size], old entries)
    invariant every i in old entries.size..entries.size { @holds_below(path, entries[i]) }
    invariant every key: List<K> {
      is_to_come = key.size > path.size and _rest.has(key[path.size])
      entries.count(entry => entry.key == key) - (old entries).count(entry => entry.key == key)
        == if is_to_come or @at_below(path, key) is none { 0 } else { 1 }
    }

    invariant every prefix: List<K> {
      added = count_under(entries, prefix) - count_under(old entries, prefix)
      is_to_come = prefix.size > path.size and _rest.has(prefix[path.size])
      if prefix.is_prefix_of(path) {
        added == entries.size - old entries.size
      } else {
        added == if is_to_come { 0 } else { @count_below(path, prefix) }
      }
    }

    invariant @lists_in_order(path, entries, old entries.size)
    invariant every i in old entries.size..entries.size {
      if entries[i].key.get(path.size) is some(done) {
        every part: K { not _rest.has(part) or @children.comes_before(done, part) }
      }
    }

    path.push(@children.key_at(at))
    @children.value_at(at).list_entries(edit path, edit entries)
    _ = path.pop()
  }
}

// Adds to a set the parts that each key has at these positions, with `path` in front of that key.
// Like `list_entries`, it does its own walk so that a proof can follow it.
pub fn Tree.pick_from_keys(self, edit path: List<K>, positions: [Size], edit picked: Set<List<K>>) {
  claim path == old path
  claim every parts: List<K> {
    picked.has(parts)
      == ((old picked).has(parts) or any key: List<K> {
        @at_below(path, key) is not none and has_parts(key, positions, parts)
      })
  }

  if @value is not none { picked.add(pick(path, positions)) }
  for at in @children.walk() {
    invariant path == old path
    invariant every parts: List<K> {
      picked.has(parts)
        == ((old picked).has(parts) or any key: List<K> {
          is_to_come = key.size > path.size and _rest.has(key[path.size])
          not is_to_come and @at_below(path, key) is not none and has_parts(key, positions, parts)
        })
    }

    path.push(@children.key_at(at))
    @children.value_at(at).pick_from_keys(edit path, positions, edit picked)
    _ = path.pop()
  }
}

spec fn has_parts<K: Key>(key: [K], positions: [Size], parts: [K]) -> Bool {
  parts.size == positions.size
    and every i, at in positions { at < key.size and parts[i] == key[at] }
}

// The next four speak of whole keys, for a tree that's the branch at `path` of a larger one.
spec fn Tree.at_below(self, path: [K], key: [K]) -> V? {
  if path.is_prefix_of(key) { @at(key[path.size..]) } else { none }
}

spec fn Tree.holds_below(self, path: [K], entry: Entry<K, V>) -> Bool {
  identical(@at_below(path, entry.key), some(entry.value))
}

pub spec fn Tree.lists_in_order(self, path: [K], entries: [Entry<K, V>], start: Size) -> Bool {
  every j in start..entries.size {
    every i in start..j {
      (a, b) = (entries[i].key, entries[j].key)
      min(a.size, b.size) >= path.size and @comes_before(a[path.size..], b[path.size..])
    }
  }
}

spec fn Tree.count_below(self, path: [K], prefix: [K]) -> Int {
  if prefix.is_prefix_of(path) { return @count }
  if path.is_prefix_of(prefix) { @count_at(prefix[path.size..]) } else { 0 }
}
