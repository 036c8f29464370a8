// The proof of `totals`. That of `report` is in reports/.

part of levelmap

// Whether `root` has the summary of each group that isn't still to come, and nothing else.
spec fn has_summaries<K: Key + Copy + Owned, V, S: Copy + Owned, E>(
  root: Tree<K, S>,
  groups: Map<List<K>, List<read Entry<K, V>>>,
  is_to_come: fn(List<K>) -> Bool,
  start: S,
  step: fn(take S, [K], V) -> S fails E,
) -> Bool {
  every key: List<K> {
    if root.at(key) is some(summary) {
      groups.has(key) and is_summary(summary, groups[key], start, step)
    } else {
      is_to_come(key) or not groups.has(key)
    }
  }
}

// To group entries by the parts at some levels' positions is to group them by those levels' names.
proof fn groups_go_by_name<K: Key + Copy + Owned, V: Copy + Owned>(
  map: LevelMap<K, V>,
  groups: Map<List<K>, List<read Entry<K, V>>>,
  entries: [read Entry<K, V>],
  names: [Text],
  positions: [Size],
) {
  require positions.size == names.size
  require every i, name in names { map.levels.find(name) == positions[i] }
  require every entry in entries {
    map.fits(entry.key) and groups.has(pick(entry.key, positions))
  }

  require every key, covered in groups {
    identical(covered, entries.filter(entry => pick(entry.key, positions) == key))
  }

  claim every entry in entries {
    every key: List<K> { groups.has(key) or not map.has_parts(entry.key, names, key) }
  }

  claim every key, covered in groups {
    identical(covered, entries.filter(entry => map.has_parts(entry.key, names, key)))
  }

  prove every entry in entries {
    pick(entry.key, positions) == parts_at(map.levels, entry.key, names)
  }
}
