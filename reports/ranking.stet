// Puts the parts of one level in order, and shares entries out among those that are kept.

part ranking_proofs, ranking_specs

import ../list_lemmas { counts_add }
import ../tree/tree { Entry }
import ./covering {
  are_first_listed, are_headings, are_in_order, has_other_parts, has_part, parts_in,
}
import ./layout { ShownLevel }
import ./report { Heading, Sibling }
import ./summaries { summarize }

// The parts that are kept at one position of a key, in their order.
pub type Ranking<K: Key + Copy + Owned> { pub readonly position: Size, kept: Set<K> }

// A heading, and the entries that come under it.
pub type Group<K, V> = (Heading<K>, List<read Entry<K, V>>)

// Ranks the parts that these entries have at a level, and keeps as many as its limit allows.
pub fn rank<K: Key + Copy + Owned, V, S: Copy + Owned, E>(
  entries: [read Entry<K, V>],
  level: ShownLevel,
  start: S,
  step: fn(take S, [K], V) -> S fails E,
  order: fn(Str, Sibling<K, S>, Sibling<K, S>) -> Bool fails E,
) -> Ranking<K> fails E {
  // A key that's too short would panic, but saying so here makes this much quicker to prove.
  spec are_long_enough = every entry in entries { level.position < entry.key.size }

  claim if succeeds { result.position == level.position }
  claim if succeeds and are_long_enough { result.is_filled_by(entries) }

  // The groups are in the order of their first entries, and the sort keeps that for ties.
  groups = entries.group_by(entry => entry.key[level.position])
  var siblings = List<Sibling<K, S>>()
  for part, covered in groups {
    invariant every sibling in siblings { groups.has(sibling.part) }

    siblings.push(Sibling { part, count: covered.size, summary: summarize(covered, start, step) })

    // A summary may be large, so those that can no longer be kept are dropped a batch at a time.
    if level.limit is some(limit) and siblings.size / 2 > limit {
      keep_first(edit siblings, level, order)
    }
  }

  keep_first(edit siblings, level, order)
  prove if are_long_enough {
    every part, _ in groups { has_part(entries, level.position, part) }
  }

  Ranking { position: level.position, kept: Set.of(siblings.map(sibling => sibling.part)) }
}

// Sorts the siblings, and drops any that are past the level's limit.
fn keep_first<K, S, E>(
  edit siblings: List<Sibling<K, S>>,
  level: ShownLevel,
  order: fn(Str, Sibling<K, S>, Sibling<K, S>) -> Bool fails E,
) fails E {
  siblings.sort_with((a, b) => order(level.name, a, b))
  if level.limit is some(limit) { siblings.truncate(limit) }
}

// Ranks these parts by where each first comes, and keeps as many as the level's limit allows.
pub fn rank_as_listed<K: Key + Copy + Owned>(parts: [K], level: ShownLevel) -> Ranking<K> {
  claim result.position == level.position
  claim are_first_listed(result.parts(), parts, level.limit)

  var kept = Set<K>()
  for at, part in parts {
    invariant are_first_listed(kept.items().map(item => item.key), parts[..at], level.limit)

    if level.limit != kept.size { kept.add(part) }
  }

  Ranking { position: level.position, kept }
}

// Returns a heading for each part that's kept, in order, and then one for the others if asked.
pub fn Ranking.headings(self, has_others: Bool) -> List<Heading<K>> {
  claim are_headings(result, @parts(), has_others)

  var headings = @kept.map(part => Heading<K>.part(part))
  if has_others { headings.push(:others) }
  headings
}

// Returns a group for each heading that any of these entries come under, in order.
pub fn Ranking.split<K, V>(self, entries: [read Entry<K, V>]) -> List<Group<K, V>> {
  claim @is_split(result, entries) and are_apart(result)
  claim are_in_order(result.map(group => group.0), @all_headings())
  claim result.sum(group => group.1.size) == entries.size

  // This doesn't go through `kept`, since a row may have entries in only a few of many columns.
  by_heading = entries.group_by(entry => @heading_of(entry.key))
  prove every entry in entries { @position < entry.key.size }
  prove every heading, covered in by_heading {
    identical(covered, entries.filter(entry => @puts_under(heading, entry.key)))
      and @puts_under(heading, covered[0].key)
  } by {
    filter_same(
      entries,
      entry => @heading_of(entry.key) == heading,
      entry => @puts_under(heading, entry.key),
    )
  }

  var groups = by_heading.into_list()
  groups.sort_by(((heading, _)) => @place_of(heading))
  proof sizes_add_up(self, groups, entries, groups.size)
  proof order_goes_by_place(self, groups.map(group => group.0))
  groups
}

fn Ranking.heading_of(self, key: [K]) -> Heading<K> {
  if @kept.has(key[@position]) { :part(key[@position]) } else { :others }
}

fn Ranking.place_of(self, heading: Heading<K>) -> Size {
  match heading {
    :part(part) => @kept.position(part) else panic("only a part that's kept has a heading")
    :others => @kept.size
  }
}
