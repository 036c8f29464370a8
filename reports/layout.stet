// Checks the level names that a report is given, and finds what it needs to know of each level.
import ../levels { LevelError, check_distinct, check_known, check_none_missing, position_of }

// A level that a report shows. `position` is where its part is in a key.
pub data ShownLevel { name: Text, position: Size, limit: Size? }

pub fn shown_levels(names: [Text], limits: [(Text, Size)], levels: [Text]) -> List<ShownLevel>
    fails LevelError {
  limited = limits.map(limit => limit.0)
  check_known(names, levels)
  check_known(limited, levels)
  check_distinct(names)
  check_distinct(limited)
  check_none_missing(names, limited)

  names.map(name => ShownLevel {
    name,
    position: position_of(name, levels),
    limit: limited.find(name).map(at => limits[at].1),
  })
}
