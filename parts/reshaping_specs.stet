// The terms that the claims in reshaping.stet use.

part of levelmap

// Whether `root` has just the entries that are done, each with the part that `part_of` gives it put
// into its key at a position.
spec fn LevelMap.is_deepened_in<K, V, E>(
  self,
  root: Tree<K, V>,
  done: [Entry<K, V>],
  at: Int,
  part_of: fn([K], V) -> K fails E,
) -> Bool {
  every key: List<K> {
    every longer: List<K> {
      if 0 <= at < longer.size and longer.size == @levels.size + 1 and longer.without(at) == key {
        value = if done.any(entry => entry.key == key) { @at(key) } else { none }
        is_under_new_part(root.at(longer), value, key, longer[at], part_of)
      }
    }
  }
}

// Whether `found` is right for a key that has had this part put in. It has to be the value that the
// key had if that's the part that `part_of` gives it, and otherwise none.
spec fn is_under_new_part<K: Key, V, E>(
  found: V?,
  old_value: V?,
  key: [K],
  part: K,
  part_of: fn([K], V) -> K fails E,
) -> Bool {
  if old_value is some(value) {
    if part_of(key, value) returns new_part {
      identical(found, if new_part == part { old_value } else { none })
    }
  } else {
    found is none
  }
}

// Whether a longer key becomes this one when it loses the part at a position.
spec fn meets_at<K: Key>(longer: [K], at: Int, key: [K]) -> Bool {
  0 <= at < longer.size and longer.without(at) == key
}

pub spec fn count_meeting<K: Key, V>(entries: [Entry<K, V>], at: Int, key: [K]) -> Int {
  entries.count(entry => meets_at(entry.key, at, key))
}

// Whether `total` is what `combine` makes of the values that meet at a key, among the first `done`
// entries. This isn't a recursive function, since that would refuse a `combine` that can overflow.
spec fn is_total_after<K: Key, V: Copy + Owned, E>(
  total: V?,
  done: Int,
  entries: [Entry<K, V>],
  at: Int,
  key: [K],
  combine: fn(take V, V) -> V fails E,
) -> Bool {
  0 <= done <= entries.size and every totals: List<V?> {
    if are_running_totals(totals, entries, at, key, combine) { identical(total, totals[done]) }
  }
}

// Whether the list starts with none, and then has a key's total after each entry.
spec fn are_running_totals<K: Key, V: Copy + Owned, E>(
  totals: [V?],
  entries: [Entry<K, V>],
  at: Int,
  key: [K],
  combine: fn(take V, V) -> V fails E,
) -> Bool {
  totals.size == entries.size + 1 and totals[0] is none and every i, entry in entries {
    if not meets_at(entry.key, at, key) {
      identical(totals[i + 1], totals[i])
    } else if totals[i] is some(total) {
      combine(total, entry.value) returns next and identical(totals[i + 1], some(next))
    } else {
      identical(totals[i + 1], some(entry.value))
    }
  }
}
