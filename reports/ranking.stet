// Puts the parts of one level in order, and shares entries out among those that are kept.
import ../tree/tree { Entry }
import ./layout { ShownLevel }
import ./report { Heading, Sibling }
import ./summaries { summarize }

// The parts that are kept at one position of a key, each with its place in their order.
pub type Ranking<K: Key + Copy + Owned> { position: Size, places: Map<K, Size> }

// Ranks the parts that these entries have at a level, and keeps as many as its limit allows.
pub fn rank<K: Key + Copy + Owned, V, S: Copy + Owned, E>(
  entries: [read Entry<K, V>],
  level: ShownLevel,
  start: S,
  step: fn(take S, [K], V) -> S fails E,
  order: fn(Str, Sibling<K, S>, Sibling<K, S>) -> Bool fails E,
) -> Ranking<K> fails E {
  // The groups are in the order of their first entries, and the sort keeps that for ties.
  groups = entries.group_by(entry => entry.key[level.position])
  var siblings = groups.map((part, covered) => {
    Sibling { part, count: covered.size, summary: summarize(covered, start, step) }
  })

  siblings.sort_with((a, b) => order(level.name, a, b))
  if level.limit is some(limit) { siblings.truncate(limit) }

  var places = Map<K, Size>()
  for place, sibling in siblings { places[sibling.part] = place }
  Ranking { position: level.position, places }
}

// Returns each heading that any of these entries come under, in order, along with those entries.
pub fn Ranking.split<K, V>(
  self,
  entries: [read Entry<K, V>],
) -> List<(Heading<K>, List<read Entry<K, V>>)> {
  // This doesn't go through `places`, since a row may have entries in only a few of many columns.
  var groups = entries.group_by(entry => @heading_of(entry.key)).into_list()
  groups.sort_by(((heading, _)) => @place_of(heading))
  groups
}

fn Ranking.heading_of(self, key: [K]) -> Heading<K> {
  if @places.has(key[@position]) { :part(key[@position]) } else { :others }
}

fn Ranking.place_of(self, heading: Heading<K>) -> Size {
  match heading {
    :part(part) => @places[part]
    :others => @places.size
  }
}
