// Checks the level names that a caller gives, and turns them into positions in a key.

// A list of level names was refused, because of the name that this holds.
pub type LevelError = repeated(Text)

LevelError is Shown {
  fn text(self) -> LogLine {
    match self {
      :repeated(name) => "the level {name} is named twice"
    }
  }
}

pub spec fn are_distinct(names: [Text]) -> Bool {
  every j in 0..names.size {
    every i in 0..j { names[i] != names[j] }
  }
}

pub fn check_distinct(names: [Text]) fails LevelError {
  claim succeeds == are_distinct(names)

  for at, name in names {
    if names[..at].has(name) { fail :repeated(name) }
  }
}
