// Sums up some of a map's entries, for totals and for reports. The entries are borrowed, so putting
// them into groups copies no keys or values.
import ../tree/tree { Entry }

pub fn borrowed<K, V>(entries: [Entry<K, V>]) -> List<read Entry<K, V>> {
  claim identical(result, entries)

  var borrows = List<read Entry<K, V>>()
  for entry in entries { borrows.push(entry) }
  borrows
}

// Returns what `step` makes of these entries, in their order.
pub fn summarize<K, V, S: Copy + Owned, E>(
  entries: [read Entry<K, V>],
  start: S,
  step: fn(take S, [K], V) -> S fails E,
) -> S fails E {
  // It's the last of the running summaries. This isn't a recursive spec function, since that would
  // refuse a `step` that can overflow.
  claim if succeeds {
    every running: List<S> {
      if is_running(running, entries, start, step) { identical(result, running[entries.size]) }
    }
  }

  var summary = copy start
  for entry in entries { summary = step(summary, entry.key, entry.value) }
  summary
}

// Whether it's what `summarize` returns. Any real list meets the size limit, but a proof's needn't.
pub spec fn is_summary<K, V, S: Copy + Owned, E>(
  summary: S,
  entries: [read Entry<K, V>],
  start: S,
  step: fn(take S, [K], V) -> S fails E,
) -> Bool {
  entries.size <= Size.max_items()
    and summarize(entries, start, step) returns _
    and if summarize(entries, start, step) returns made { identical(summary, made) }
}

// Whether the list has the start, and then the summary after each entry.
spec fn is_running<K, V, S: Copy + Owned, E>(
  running: [S],
  entries: [read Entry<K, V>],
  start: S,
  step: fn(take S, [K], V) -> S fails E,
) -> Bool {
  running.size == entries.size + 1 and identical(running[0], start) and every i, entry in entries {
    step(running[i], entry.key, entry.value) returns next and identical(running[i + 1], next)
  }
}
