// Sums up a map by some of its levels. A summary begins as `start`, and `step(so_far, key, value)`
// adds each entry that it covers, in the order of `entries`.

part of levelmap

// Returns a map with just these levels, in this order, and a summary wherever there are entries.
pub fn LevelMap.totals<K, V, S: Copy + Owned, E>(
  self,
  levels: [Text],
  start: S,
  step: fn(take S, [K], V) -> S fails E,
) -> LevelMap<K, S> fails LevelError | E {
  check_known(levels, @levels)
  positions = positions_of(levels, @levels)

  var root = Tree<K, S>.new()
  entries = @entries()
  for key, covered in borrowed(entries).group_by(entry => pick(entry.key, positions)) {
    root.put(key, summarize(covered, start, step))
  }

  LevelMap { levels, root }
}
