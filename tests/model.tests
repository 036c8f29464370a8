// A plain version of a LevelMap, written from the spec. It has no tree and no counts: it's a list
// of rows, and each row names the level of each part. It calls nothing in the package.
// The rows are in the order that the map has to list them, once they've been regrouped.

pub data Row { parts: Map<Text, Int>, value: Text }
pub data Model { levels: List<Text>, rows: List<Row> = [] }

pub fn Model.key_of(self, row: Row) -> List<Int> { @levels.map(level => row.parts[level]) }

pub fn Model.keys(self) -> List<List<Int>> { @rows.map(row => @key_of(row)) }

pub fn Model.get(self, key: [Int]) -> Text? { @rows.first_where(row => @key_of(row) == key)?.value }

pub fn Model.remove(edit self, key: [Int]) -> Text? { @rows.remove(try @keys().find(key)).value }

pub fn Model.put(edit self, key: [Int], value: Str) -> Text? {
  if @keys().find(key) is some(at) { return replace(edit @rows[at].value, value) }
  var parts = Map<Text, Int>()
  for at, level in @levels { parts[level] = key[at] }
  @rows.push(Row { parts, value })
  @regroup()
  none
}

// Brings each branch's rows together, with siblings in the order of their first rows.
pub fn Model.regroup(edit self) {
  keys = @keys()
  @rows = @rows.sorted_by(row => List.filled_by(@levels.size, at => {
    keys.find_where(key => key[..=at] == @key_of(row)[..=at]) else panic("a row has its own key")
  }))
}

pub fn Model.count(self, prefix: [Int]) -> Size {
  @keys().count(key => key[..prefix.size] == prefix)
}

// The parts that come next after a prefix, in the order of their first rows.
pub fn Model.parts_under(self, prefix: [Int]) -> List<Int> {
  Set.of(@keys().filter(key => key[..prefix.size] == prefix).map(key => key[prefix.size])).keys()
}

pub fn Model.cut(edit self, selection: [(Text, Int)]) -> Model {
  var slice = Model { levels: @levels, rows: @rows.filter(row => row.is_in(selection)) }
  @rows.retain(row => not row.is_in(selection))
  for (level, _) in selection { slice.forget_level(level) }
  slice
}

fn Row.is_in(self, selection: [(Text, Int)]) -> Bool {
  selection.all(((level, part)) => @parts[level] == part)
}

// This may leave several rows with the same key.
pub fn Model.forget_level(edit self, level: Str) {
  @levels.retain(other => other != level)
  for edit row in @rows { row.parts.swap_remove(level) }
}

pub fn Model.rename(edit self, level: Str, name: Str) {
  for edit other in @levels {
    if other == level { other = name }
  }

  for edit row in @rows {
    part = row.parts.swap_remove(level) else panic("a row has a part at each level")
    row.parts[name] = part
  }
}

// Whether they have the same levels in the same order, and the same rows in any.
pub fn Model.is_same_as(self, other: Model) -> Bool {
  @levels == other.levels
    and @rows.size == other.rows.size
    and @rows.all(row => other.rows.has(row))
}

// Adds a slice's rows after the others in their branches, even if their keys are taken.
pub fn Model.append(edit self, selection: [(Text, Int)], take slice: Model) {
  for edit row in slice.rows {
    for (level, part) in selection { row.parts[level] = part }
  }

  @rows.append(slice.rows)
  @regroup()
}

// The keys that more than one row has, in order.
pub fn Model.collisions(self) -> List<List<Int>> {
  Set.of(@keys().filter(key => @count(key) > 1)).keys().sorted()
}

// Joins the rows that share a key, the earlier value first.
pub fn Model.join_collisions(edit self) {
  for row in replace(edit @rows, []) {
    key = @key_of(row)
    _ = @put(key, if @get(key) is some(earlier) { "{earlier}+{row.value}" } else { row.value })
  }
}

// Whether a deeper row has this row's part at each of this row's levels.
pub fn Row.is_partner_of(self, deep: Row) -> Bool {
  @parts.all((level, part) => deep.parts[level] == part)
}
