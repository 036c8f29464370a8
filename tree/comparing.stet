// Shows that `==`, which compares trees branch by branch, tells whether they have the same entries.
// That only holds because no branch is empty and every count is right.

part of tree

pub proof fn equal_trees_agree<K: Key + Copy + Owned, V: Copy + Owned + Equal>(
  a: Tree<K, V>,
  b: Tree<K, V>,
  key: [K],
) {
  require a == b
  decreases key.size
  claim a.at(key) == b.at(key)

  if key.size > 0
      and a.children.get(key[0]) is some(child)
      and b.children.get(key[0]) is some(twin) {
    equal_trees_agree(child, twin, key[1..])
  }
}

pub proof fn agreeing_trees_are_equal<K: Key + Copy + Owned, V: Copy + Owned + Equal>(
  a: Tree<K, V>,
  b: Tree<K, V>,
  depth: Size,
) {
  require depth <= 1 << 48, a.has_depth(depth), b.has_depth(depth)
  require every key: List<K> { a.at(key) == b.at(key) }
  decreases depth
  claim a == b

  prove a.at([]) == b.at([])
  prove every part, _ in a.children.unordered { b.children.has(part) } by {
    shares_branch(a, b, depth, part)
  }

  prove every part, _ in b.children.unordered { a.children.has(part) } by {
    shares_branch(b, a, depth, part)
  }

  prove every part, child in a.children.unordered { child == b.children.unordered[part] } by {
    twin = b.children.unordered[part]
    prove every key: List<K> { child.at(key) == twin.at(key) } by {
      prove if key.size < depth { a.at([part] + key) == b.at([part] + key) }
    }

    agreeing_trees_are_equal(child, twin, depth - 1)
  }

  prove a.children == b.children

  count_no_more(a.children.unordered.entry_list(), b.children.unordered.entry_list())
  count_no_more(b.children.unordered.entry_list(), a.children.unordered.entry_list())
}

// If each of some branches has a twin among others, they don't count more entries than those do.
proof fn count_no_more<K: Key + Copy + Owned, V: Copy + Owned>(
  branches: [MapEntry<K, Tree<K, V>>],
  others: [MapEntry<K, Tree<K, V>>],
) {
  require every j in 0..branches.size {
    every i in 0..j { branches[i].key != branches[j].key }
  }

  require every branch in branches {
    any other in others {
      other.key == branch.key and other.value.count == branch.value.count
    }
  }

  decreases branches.size
  claim branches.sum(branch => branch.value.count) <= others.sum(other => other.value.count)

  if branches.last() is some(last) {
    at = others.find_where(other => other.key == last.key and other.value.count == last.value.count)
      else never
    count_no_more(branches[..branches.size - 1], others.without(at))
  }
}

proof fn shares_branch<K: Key + Copy + Owned, V: Copy + Owned + Equal>(
  a: Tree<K, V>,
  b: Tree<K, V>,
  depth: Size,
  part: K,
) {
  require depth <= 1 << 48, a.has_depth(depth), a.children.has(part)
  require every key: List<K> { (a.at(key) is none) == (b.at(key) is none) }
  claim b.children.has(part)

  child = a.children.unordered[part]
  has_an_entry(child, depth - 1)
  prove every key: List<K> {
    if child.at(key) is not none { b.children.has(part) }
  } by {
    prove a.at([part] + key) is not none
  }
}

proof fn has_an_entry<K: Key + Copy + Owned, V: Copy + Owned>(tree: Tree<K, V>, depth: Size) {
  require depth <= 1 << 48, tree.has_depth(depth), tree.count > 0
  decreases depth
  claim any key: List<K> { tree.at(key) is not none }

  if tree.value is none {
    first = tree.children.unordered.entry_list()[0]
    has_an_entry(first.value, depth - 1)
    prove every key: List<K> {
      if first.value.at(key) is not none {
        any whole: List<K> { tree.at(whole) is not none }
      }
    } by {
      prove tree.at([first.key] + key) is not none
    }
  }
}
