// Lines up a shallow map against a deeper one, such as prices by product against sales by store and
// product. The deeper map has to have each of the shallow one's levels, anywhere and in any order.
// Two entries are partners if their keys agree at those levels.

part of levelmap

// Returns a map with this one's keys, and `pair(value, partner)` for each value. The partner is
// none where the shallow map has no entry, so `pair` decides whether that's a failure.
pub fn LevelMap.line_up<K, V, W: Copy + Owned, U: Copy + Owned, E>(
  self,
  shallow: LevelMap<K, W>,
  pair: fn(V, read W?) -> U fails E,
) -> LevelMap<K, U> fails LevelError | E {
  claim if not are_among(shallow.levels, @levels) { fails LevelError }
  claim if succeeds {
    result.levels == @levels and every key: List<K> {
      if @at(key) is some(value) {
        partner = shallow.at(parts_at(@levels, key, shallow.levels))
        if pair(value, partner) returns paired { identical(result.at(key), some(paired)) }
      } else {
        result.at(key) is none
      }
    }
  }

  positions = positions_of(shallow.levels, @levels)
  prove every key: List<K> {
    if @fits(key) {
      pick(key, positions) == parts_at(@levels, key, shallow.levels)
    }
  }

  @map((key, value) => pair(value, shallow.root.get(pick(key, positions))))
}

// Returns the entries of this map that `deep.line_up` wouldn't use, since they have no partner.
pub fn LevelMap.unmatched_in<K, V, W: Copy + Owned>(self, deep: LevelMap<K, W>) -> LevelMap<K, V>
    fails LevelError {
  claim succeeds == are_among(@levels, deep.levels)
  claim if succeeds {
    result.levels == @levels and every key: List<K> {
      has_partner = any other: List<K> {
        deep.at(other) is not none and parts_at(deep.levels, other, @levels) == key
      }

      identical(result.at(key), if has_partner { none } else { @at(key) })
    }
  }

  positions = positions_of(@levels, deep.levels)
  var matched = Set<List<K>>(), path = List<K>()
  deep.root.pick_from_keys(edit path, positions, edit matched)
  @filter((key, _) => not matched.has(key))
}
