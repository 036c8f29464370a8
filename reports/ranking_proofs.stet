// The lemmas about a ranking:
// - `sizes_add_up`: the groups of a split hold as many entries as it was given.
// - `headings_have_places`: the headings are those of the parts that are kept, each at its place.
// - `order_goes_by_place`: sorting headings by their places puts them in the ranking's order.

part of ranking

// No entry is in two groups, so the first `done` of them hold as many as come under their headings.
proof fn sizes_add_up<K: Key + Copy + Owned, V>(
  ranking: Ranking<K>,
  groups: [Group<K, V>],
  entries: [read Entry<K, V>],
  done: Int,
) {
  require ranking.is_split(groups, entries), are_apart(groups), 0 <= done <= groups.size

  claim groups[..done].sum(group => group.1.size)
    == entries.count(entry => is_in_first(done, ranking, groups, entry.key))
  claim if done == groups.size { groups.sum(group => group.1.size) == entries.size }

  if done > 0 {
    sizes_add_up(ranking, groups, entries, done - 1)
    heading = groups[done - 1].0
    counts_add(
      entries,
      entry => is_in_first(done - 1, ranking, groups, entry.key),
      entry => ranking.puts_under(heading, entry.key),
      entry => is_in_first(done, ranking, groups, entry.key),
    )
  }
}

spec fn is_in_first<K: Key + Copy + Owned, V>(
  done: Int,
  ranking: Ranking<K>,
  groups: [Group<K, V>],
  key: [K],
) -> Bool {
  any i, group in groups { i < done and ranking.puts_under(group.0, key) }
}

// The headings are those of the parts that are kept, each at its place.
pub proof fn headings_have_places<K: Key + Copy + Owned>(
  ranking: Ranking<K>,
  columns: [Heading<K>],
  has_others: Bool,
) {
  require are_headings(columns, ranking.parts(), has_others)

  claim parts_in(columns) == ranking.parts()
  claim every part: K { ranking.parts().has(part) == ranking.keeps(:part(part)) }
  claim every column: Heading<K> {
    columns.has(column) == if column is :others { has_others } else { ranking.keeps(column) }
  }

  claim every at, column in columns { ranking.place(column) == at and columns.find(column) == at }
}

// Headings are in the ranking's order just when their places rise.
pub proof fn order_goes_by_place<K: Key + Copy + Owned>(
  ranking: Ranking<K>,
  headings: [Heading<K>],
) {
  require every heading in headings { ranking.keeps(heading) }

  claim are_in_order(headings, ranking.all_headings()) == every j in 0..headings.size {
    every i in 0..j { ranking.place(headings[i]) < ranking.place(headings[j]) }
  }

  headings_have_places(ranking, ranking.all_headings(), true)
}
