// Sums up some of a map's entries, for totals and for reports. The entries are borrowed, so putting
// them into groups copies no keys or values.
import ../tree/tree { Entry }

pub fn borrowed<K, V>(entries: [Entry<K, V>]) -> List<read Entry<K, V>> {
  var borrows = List<read Entry<K, V>>()
  for entry in entries { borrows.push(entry) }
  borrows
}

// Returns what `step` makes of these entries, in their order.
pub fn summarize<K, V, S: Copy + Owned, E>(
  entries: [read Entry<K, V>],
  start: S,
  step: fn(take S, [K], V) -> S fails E,
) -> S fails E {
  var summary = copy start
  for entry in entries { summary = step(summary, entry.key, entry.value) }
  summary
}
