// Checks the level names that a report is given, and finds what it needs to know of each level.
import ../levels {
  LevelError, are_among, are_distinct, check_distinct, check_known, check_none_missing, position_of,
}

// A level that a report shows. `position` is where its part is in a key.
pub data ShownLevel { name: Text, position: Size, limit: Size? }

pub fn shown_levels(names: [Text], limits: [(Text, Size)], levels: [Text]) -> List<ShownLevel>
    fails LevelError {
  claim succeeds == can_show(names, limits, levels)
  claim if succeeds {
    result.size == names.size and every i, name in names { levels.find(name) == result[i].position }
  }

  claim if succeeds {
    every i, name in names { result[i].limit == limit_on(name, limits) }
  }

  limited = limits.map(limit => limit.0)
  check_known(names, levels)
  check_known(limited, levels)
  check_distinct(names)
  check_distinct(limited)
  check_none_missing(names, limited)

  names.map(name => ShownLevel {
    name,
    position: position_of(name, levels),
    limit: limited.find(name).map(at => limits[at].1),
  })
}

// Whether only these levels are shown, only those that are shown are limited, and neither twice.
pub spec fn can_show(names: [Text], limits: [(Text, Size)], levels: [Text]) -> Bool {
  limited = limits.map(limit => limit.0)
  are_among(names, levels)
    and are_distinct(names)
    and are_among(limited, names)
    and are_distinct(limited)
}

pub spec fn limit_on(name: Str, limits: [(Text, Size)]) -> Size? {
  if limits.find_where(limit => limit.0 == name) is some(at) { limits[at].1 } else { none }
}
