// A map of maps to any fixed depth, such as sales by region, store and product. Each level has a
// name, each branch knows how many entries are below it, and a branch vanishes with its last entry.

pub module

import ./levels as naming { are_distinct, check_distinct }
import ./tree { Tree }

// Values of type V, under keys that have one K for each level. A map with no levels has room for
// one value, under the key [].
pub type LevelMap<K: Key + Copy + Owned, V: Copy + Owned> {
  pub readonly levels: List<Text>,
  root: Tree<K, V>,
}
  claim are_distinct(@levels)
  // Every key has one part for each level.
  claim every key: List<K> { @root.at(key) is none or key.size == @levels.size }

pub type LevelError = naming.LevelError

// A key didn't have one part for each level.
pub data WrongKeySize { parts: Size, levels: Size }

WrongKeySize is Shown {
  fn text(self) -> LogLine {
    "a key of size {@parts} doesn't fit a map of depth {@levels}"
  }
}

// Returns an empty map with these levels, outermost first.
pub fn LevelMap.new(levels: [Text]) -> LevelMap<K, V> fails LevelError {
  claim succeeds == are_distinct(levels)
  claim if succeeds { result.levels == levels and result.size() == 0 }
  claim if succeeds {
    every key: List<K> { result.at(key) is none }
  }

  check_distinct(levels)
  LevelMap { levels, root: Tree.new() }
}

// What `get` returns, for use in claims. It's none for a key of the wrong size.
pub spec fn LevelMap.at(self, key: [K]) -> V? { @root.at(key) }

// The number of entries.
pub fn LevelMap.size(self) -> Size { @root.count }

pub fn LevelMap.is_empty(self) -> Bool { @root.count == 0 }

pub fn LevelMap.get(self, key: [K]) -> read V? fails WrongKeySize {
  from self
  claim fails == (key.size != @levels.size)
  claim if succeeds { identical(result, @at(key)) }

  @check_key(key)
  @root.get(key)
}

pub fn LevelMap.has(self, key: [K]) -> Bool fails WrongKeySize { @get(key) is not none }

// Adds or replaces an entry, and returns the value that it replaced.
pub fn LevelMap.put(edit self, key: [K], take value: V) -> ignorable V? fails WrongKeySize {
  claim fails == (key.size != @levels.size)
  claim if fails { identical(self, old self) } else { identical(result, (old self).at(key)) }
  claim if succeeds {
    every other: List<K> {
      identical(@at(other), if other == key { some(value) } else { (old self).at(other) })
    }
  }

  @check_key(key)
  @root.put(key, value)
}

// Removes an entry, along with any branches that it leaves empty, and returns its value.
pub fn LevelMap.remove(edit self, key: [K]) -> ignorable V? fails WrongKeySize {
  claim fails == (key.size != @levels.size)
  claim if fails { identical(self, old self) } else { identical(result, (old self).at(key)) }
  claim if succeeds {
    every other: List<K> {
      identical(@at(other), if other == key { none } else { (old self).at(other) })
    }
  }

  @check_key(key)
  @root.remove(key)
}

fn LevelMap.check_key(self, key: [K]) fails WrongKeySize {
  if key.size != @levels.size { fail WrongKeySize { parts: key.size, levels: @levels.size } }
}
