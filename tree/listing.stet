// Goes through a tree's entries.

part of tree

// Visits the entries in the order that `entries` lists them, with `path` in front of each key.
pub fn Tree.each<K, V, E>(self, edit path: List<K>, visit: fn([K], V) fails E) fails E {
  if @value is some(value) { visit(path, value) }
  for at in @children.walk() {
    path.push(@children.key_at(at))
    @children.value_at(at).each(edit path, visit)
    _ = path.pop()
  }
}

// Returns a tree of the values that `convert` gives, which sees `path` in front of each key.
pub fn Tree.filter_map<K, V, U: Copy + Owned, E>(
  self,
  edit path: List<K>,
  convert: fn([K], V) -> U? fails E,
) -> Tree<K, U> fails E {
  claim every depth: Size {
    if succeeds and @has_depth(depth) { result.has_depth(depth) }
  }

  claim if succeeds { path == old path }
  claim if succeeds {
    every key: List<K> {
      if @at_below(path, key) is some(value) {
        if convert(key, value) returns new_value {
          identical(result.at_below(path, key), new_value)
        }
      } else {
        result.at_below(path, key) is none
      }
    }
  }

  var converted = Tree<K, U>.of(if @value is some(value) { convert(path, value) } else { none })
  for at in @children.walk() {
    invariant every done, _ in converted.children.unordered { not _rest.has(done) }
    invariant every depth: Size {
      if @has_depth(depth) { converted.has_depth(depth) }
    }

    invariant path == old path
    invariant every key: List<K> {
      if not is_to_come(key, path, _rest) and @at_below(path, key) is some(value) {
        if convert(key, value) returns new_value {
          identical(converted.at_below(path, key), new_value)
        }
      } else {
        converted.at_below(path, key) is none
      }
    }

    part = @children.key_at(at)
    child = @children.value_at(at)
    path.push(part)
    converted.attach(part, child.filter_map(edit path, convert))
    _ = path.pop()
  }

  converted
}

// Returns every entry once, a branch at a time.
pub fn Tree.entries(self) -> List<Entry<K, V>> {
  claim result.size == @count
  claim every entry in result { identical(@at(entry.key), some(entry.value)) }
  claim every key: List<K> {
    result.count(entry => entry.key == key) == if @at(key) is none { 0 } else { 1 }
  }

  claim every prefix: List<K> { count_under(result, prefix) == @count_at(prefix) }
  claim @lists_in_order([], result, 0)

  var entries = List<Entry<K, V>>(), path = List<K>()
  entries.reserve(@count)
  @list_entries(edit path, edit entries)
  entries
}

// Adds the tree's entries to the list, with `path` in front of each key. It doesn't call `each`,
// because a proof can't follow a closure through a recursion.
fn Tree.list_entries(self, edit path: List<K>, edit entries: List<Entry<K, V>>) {
  spec before = old entries

  claim terminates
  claim path == old path
  claim entries.size == before.size + @count and @adds_its_own(path, before, entries)
  claim every key: List<K> {
    added_at(key, before, entries) == Int(@at_below(path, key) is not none)
  }

  claim every prefix: List<K> {
    added_under(prefix, before, entries) == @count_below(path, prefix)
  }

  if @value is some(value) { entries.push(Entry { key: path, value }) }
  for at in @children.walk() {
    invariant path == old path
    invariant entries.size + _rest.left().sum(rest => rest.value.count) == before.size + @count
    invariant @adds_its_own(path, before, entries)
    invariant @adds_each_key(path, before, entries, _rest)
    invariant @adds_each_count(path, before, entries, _rest)
    invariant @adds_earlier_children(path, before, entries, _rest)

    path.push(@children.key_at(at))
    @children.value_at(at).list_entries(edit path, edit entries)
    _ = path.pop()
  }
}

// Adds to a set the parts that each key has at these positions, with `path` in front of that key.
// Like `list_entries`, it does its own walk so that a proof can follow it.
pub fn Tree.pick_from_keys(self, edit path: List<K>, positions: [Size], edit picked: Set<List<K>>) {
  claim path == old path
  claim every parts: List<K> {
    picked.has(parts)
      == ((old picked).has(parts) or any key: List<K> {
        @at_below(path, key) is not none and has_parts(key, positions, parts)
      })
  }

  if @value is not none { picked.add(pick(path, positions)) }
  for at in @children.walk() {
    invariant path == old path
    invariant every parts: List<K> {
      picked.has(parts)
        == ((old picked).has(parts) or any key: List<K> {
          not is_to_come(key, path, _rest)
            and @at_below(path, key) is not none
            and has_parts(key, positions, parts)
        })
    }

    path.push(@children.key_at(at))
    @children.value_at(at).pick_from_keys(edit path, positions, edit picked)
    _ = path.pop()
  }
}
