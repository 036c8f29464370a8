// The terms that the claims in ranking.stet use.

part of ranking

// The parts that are kept, in order.
pub spec fn Ranking.parts(self) -> [K] { @kept.items().map(item => item.key) }

// Whether it's the heading of a part that's kept, or of the others.
pub spec fn Ranking.keeps(self, heading: Heading<K>) -> Bool {
  if heading is :part(part) { @kept.has(part) }
}

// Whether an entry with this key comes under the heading.
pub spec fn Ranking.puts_under(self, heading: Heading<K>, key: [K]) -> Bool {
  key.get(@position) is some(part) and match heading {
    :part(shown) => shown == part and @kept.has(part)
    :others => not @kept.has(part)
  }
}

// Every heading that an entry can come under, in order.
pub spec fn Ranking.all_headings(self) -> [Heading<K>] {
  @parts().map(part => Heading<K>.part(part)) + [:others]
}

// Where a heading that's kept is among `all_headings`.
pub spec fn Ranking.place(self, heading: Heading<K>) -> Int {
  if heading is :part(part) and @kept.position(part) is some(at) { at } else { @kept.size }
}

// Whether each group has all of the entries under its heading, and every entry is in a group.
pub spec fn Ranking.is_split<K, V>(
  self,
  groups: [Group<K, V>],
  entries: [read Entry<K, V>],
) -> Bool {
  opaque

  (every entry in entries {
    any group in groups { @puts_under(group.0, entry.key) }
  })
    and every (heading, covered) in groups {
      @keeps(heading)
        and covered.size > 0
        and identical(covered, entries.filter(entry => @puts_under(heading, entry.key)))
    }
}

// Whether no heading comes twice, and nothing follows the others.
pub spec fn are_apart<K: Key, V>(groups: [Group<K, V>]) -> Bool {
  opaque

  every j in 0..groups.size {
    every i in 0..j { groups[i].0 != groups[j].0 and groups[i].0 is not :others }
  }
}

// Whether each part that's kept has some of these entries.
pub spec fn Ranking.is_filled_by<K, V>(self, entries: [read Entry<K, V>]) -> Bool {
  every part: K {
    if @kept.has(part) { has_part(entries, @position, part) }
  }
}

// Whether these are the headings of the parts that are kept, and of any entries that are left.
pub spec fn Ranking.yields_columns<K, V>(
  self,
  columns: [Heading<K>],
  entries: [read Entry<K, V>],
) -> Bool {
  are_headings(columns, @parts(), has_other_parts(entries, @position, @parts()))
}
