// Checks the level names that a caller gives, and turns them into positions in a key.

// A list of level names was refused, because of the name that this holds.
pub type LevelError = repeated(Text) | unknown(Text) | missing(Text)

LevelError is Shown {
  fn text(self) -> LogLine {
    match self {
      :repeated(name) => "the level {name} is named twice"
      :unknown(name) => "there's no level called {name}"
      :missing(name) => "the level {name} is left out"
    }
  }
}

pub spec fn are_distinct(names: [Text]) -> Bool {
  every j in 0..names.size {
    every i in 0..j { names[i] != names[j] }
  }
}

pub fn check_distinct(names: [Text]) fails LevelError {
  claim succeeds == are_distinct(names)

  for at, name in names {
    if names[..at].has(name) { fail :repeated(name) }
  }
}

pub fn position_of(name: Str, levels: [Text]) -> Size fails LevelError {
  levels.find(name) else fail :unknown(name)
}

// Returns where each of these names is among the levels.
pub fn positions_of(names: [Text], levels: [Text]) -> List<Size> fails LevelError {
  claim succeeds == (are_distinct(names) and are_among(names, levels))
  claim if succeeds { result.size == names.size }
  claim if succeeds {
    every i, name in names { levels.find(name) == result[i] }
  }

  check_distinct(names)
  names.map(name => position_of(name, levels))
}

pub fn check_known(names: [Text], levels: [Text]) fails LevelError {
  if names.first_where(name => not levels.has(name)) is some(name) { fail :unknown(name) }
}

pub fn check_none_missing(names: [Text], levels: [Text]) fails LevelError {
  claim succeeds == are_among(levels, names)

  if levels.first_where(level => not names.has(level)) is some(level) { fail :missing(level) }
}

pub fn pick<K: Copy + Owned>(key: [K], positions: [Size]) -> List<K> {
  require every at in positions { at < key.size }
  claim never panics

  positions.map(at => key[at])
}

pub spec fn are_among(names: [Text], levels: [Text]) -> Bool {
  every name in names { levels.has(name) }
}

// Whether these names are the levels' names, each once, in any order.
pub spec fn is_reordering(names: [Text], levels: [Text]) -> Bool {
  are_distinct(names) and are_among(names, levels) and are_among(levels, names)
}

// The parts that a key has at the levels with these names, in the names' order.
pub spec fn parts_at<K: Exact>(levels: [Text], key: [K], names: [Text]) -> [K] {
  require key.size == levels.size, are_among(names, levels)

  names.map(name => key[levels.find(name) else never])
}

pub proof fn reordering_is_undone<K: Exact>(levels: [Text], key: [K], names: [Text]) {
  require key.size == levels.size, are_distinct(levels), is_reordering(names, levels)
  claim identical(parts_at(names, parts_at(levels, key, names), levels), key)
}
