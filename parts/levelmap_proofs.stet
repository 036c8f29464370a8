// What two of the promises on the type LevelMap come to: that `==` compares entries, and that no
// call changes their order.

part of levelmap

// Two maps are equal just when they have the same levels and the same entries.
pub proof fn equal_means_same_entries<K: Key + Copy + Owned, V: Copy + Owned + Equal>(
  a: LevelMap<K, V>,
  b: LevelMap<K, V>,
) {
  spec agree = a.levels == b.levels and every key: List<K> { a.at(key) == b.at(key) }

  claim (a == b) == agree

  if agree { tree.agreeing_trees_are_equal(a.root, b.root, a.levels.size) }
  if a == b {
    prove every key: List<K> { a.at(key) == b.at(key) } by {
      tree.equal_trees_agree(a.root, b.root, key)
    }
  }
}

// Whether the entries that both maps have are in the same order in each, for use in claims.
pub spec fn LevelMap.keeps_order_of(self, earlier: LevelMap<K, V>) -> Bool {
  @root.keeps_order_of(earlier.root)
}

// That order is the one that `entries` lists them in.
pub proof fn kept_order_shows_in_entries<K: Key + Copy + Owned, V: Copy + Owned>(
  earlier: LevelMap<K, V>,
  later: LevelMap<K, V>,
  a: List<K>,
  b: List<K>,
) {
  require later.keeps_order_of(earlier)
  require later.at(a) is not none, later.at(b) is not none

  claim if is_listed_before(a, b, earlier.entries()) { is_listed_before(a, b, later.entries()) }

  tree.only_one_comes_first(later.root, a, b)
}

spec fn is_listed_before<K: Key, V>(a: [K], b: [K], entries: [Entry<K, V>]) -> Bool {
  entries.find_where(entry => entry.key == a) is some(first)
    and entries.find_where(entry => entry.key == b) is some(second)
    and first < second
}
