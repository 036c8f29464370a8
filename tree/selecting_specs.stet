// The terms that the claims in selecting.stet use.

part of tree

pub spec fn is_slice<K: Key + Copy + Owned, V: Copy + Owned>(
  slice: Tree<K, V>,
  whole: Tree<K, V>,
  pattern: [K?],
) -> Bool {
  slice.has_depth(free_count(pattern)) and every key: List<K> {
    if matches(key, pattern) { identical(slice.at(free_items(key, pattern)), whole.at(key)) }
  }
}

pub spec fn matches<K: Key>(key: [K], pattern: [K?]) -> Bool {
  key.size == pattern.size and every i, part in pattern { part is none or part == key[i] }
}

pub spec fn free_count<K>(pattern: [K?]) -> Int { pattern.count(part => part is none) }

// The items that are at the pattern's free levels.
pub spec fn free_items<T: Exact, K>(items: [T], pattern: [K?]) -> [T] {
  require items.size == pattern.size
  claim result.size == free_count(pattern)
  claim if pattern.all(part => part is none) { identical(result, items) }

  if pattern.is_empty() { return [] }
  rest = free_items(items[1..], pattern[1..])
  if pattern[0] is none { [items[0]] + rest } else { rest }
}

// Whether `rest` is what's left of `whole` once it has been cut under these parts, and no others.
spec fn is_left_by_cuts<K: Key + Copy + Owned, V: Copy + Owned>(
  rest: Tree<K, V>,
  whole: Tree<K, V>,
  pattern: [K?],
  parts: [K],
) -> Bool {
  rest.has_depth(pattern.size) and every key: List<K> {
    identical(rest.at(key), if is_cut(key, pattern, parts) { none } else { whole.at(key) })
  }
}

// Whether `slice` is what those cuts took.
spec fn is_taken_by_cuts<K: Key + Copy + Owned, V: Copy + Owned>(
  slice: Tree<K, V>,
  whole: Tree<K, V>,
  pattern: [K?],
  parts: [K],
) -> Bool {
  slice.has_depth(free_count(pattern))
    and (every part, _ in slice.children.unordered { parts.has(part) })
    and every key: List<K> {
      if matches(key, pattern) {
        taken = if is_cut(key, pattern, parts) { whole.at(key) } else { none }
        identical(slice.at(free_items(key, pattern)), taken)
      }
    }
}

spec fn is_cut<K: Key>(key: [K], pattern: [K?], parts: [K]) -> Bool {
  matches(key, pattern) and key.size > 0 and parts.has(key[0])
}
