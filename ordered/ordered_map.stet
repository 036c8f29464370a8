// A hash map whose keys stay in the order that they were added, whichever are removed. A removal
// takes constant time on average, and the map's room stays in line with what it holds.
//
// It's a plain Map, which holds the entries, and an Order, which knows what order they came in. A
// Map keeps its entries in a list, and fills the place of one that's removed with the last. So an
// entry has a *position* in that list and a *slot* in the order, as order.stet shows.
import ./order { Order }

// `unordered` is for claims to read. Its own order changes with each removal, so code uses `walk`.
pub type OrderedMap<K: Key + Copy + Owned, V: Copy + Owned> {
  pub readonly unordered: Map<K, V>,
  order: Order,
}
  claim @order.recorded() <= @unordered.size

OrderedMap is Equal

pub fn OrderedMap.new() -> OrderedMap<K, V> { OrderedMap { unordered: Map(), order: Order.new() } }

// Whether the map has both keys, and a walk comes to `a` first.
pub spec fn OrderedMap.comes_before(self, a: K, b: K) -> Bool {
  @slot(a) is some(first) and @slot(b) is some(second) and first < second
}

spec fn OrderedMap.slot(self, key: K) -> Int? { @order.slot(try @unordered.position(key)) }

pub fn OrderedMap.has(self, key: K) -> Bool { @unordered.has(key) }

pub fn OrderedMap.get(self, key: K) -> edit V? { @unordered.get(key) }

pub fn OrderedMap.key_at(self, position: Size) -> read K { @unordered.key_at(position) }

pub fn OrderedMap.value_at(self, position: Size) -> edit V { @unordered.value_at(position) }

pub fn OrderedMap.get_or_insert(edit self, key: K, take value: V) -> edit V {
  @unordered.get_or_insert(key, value)
}

pub fn OrderedMap.put(edit self, take key: K, take value: V) { _ = @unordered.put(key, value) }

pub fn OrderedMap.remove(edit self, key: K) {
  claim every a: K {
    every b: K {
      @comes_before(a, b) == (a != key and b != key and (old self).comes_before(a, b))
    }
  }

  position = @unordered.position(key) else return
  @order.swap_remove(position, @unordered.size)
  _ = @unordered.swap_remove(key)

  // A copy of a Map gets a table as large as the original's, so the original has to shrink.
  if @order.is_mostly_gaps() {
    @order.close_gaps()
    @unordered.shrink_to_fit()
  }
}

pub fn OrderedMap.keys(self) -> List<K> {
  claim result.all_distinct(key => key) and every key: K { result.has(key) == @has(key) }

  var keys = List<K>()
  for position in @walk() {
    invariant every key: K { keys.has(key) == (@has(key) and not _rest.has(key)) }

    keys.push(@key_at(position))
  }

  keys
}

// Moves the keys and values out, in order. A walk only borrows the map, so it would have to copy
// each value, and a value may be a whole branch. This removes the first entry until there are none.
pub fn OrderedMap.into_list(take self) -> List<(K, V)> {
  claim result.all_distinct(pair => pair.0)
  claim every (key, value) in result { identical((old self).get(key), some(value)) }
  claim every key: K { not (old self).has(key) or result.any(pair => pair.0 == key) }

  var order = take @order, left = @unordered.into_list()
  if order.recorded() == 0 { return left }

  spec all = left
  var pairs = List<(K, V)>()
  pairs.reserve(left.size)
  while not left.is_empty() {
    invariant order.recorded() <= left.size and is_permutation(pairs + left, all)

    (position, _) = order.first_from(order.start())
    order.swap_remove(position, left.size)
    pairs.push(left.swap_remove(position))
  }

  pairs
}

// Visits each entry's position, in order. Reaching a value by `value_at` lets the compiler see that
// a recursion into it ends.
pub fn OrderedMap.walk(self) -> Walk<K, V> {
  claim identical(result.map, self)
  claim every key: K { result.has(key) == @has(key) }

  Walk { map: self, next_slot: @order.start(), end: @order.end(@unordered.size) }
}

pub type Walk<K: Key + Copy + Owned, V: Copy + Owned> {
  pub readonly map: read OrderedMap<K, V>,
  next_slot: Size,
  end: Size,
}
  claim @end == @map.order.slot(@map.unordered.size)

// Whether a key is still to come.
pub spec fn Walk.has(self, key: K) -> Bool { @map.slot(key) is some(slot) and slot >= @next_slot }

// The entries that are still to come, in no particular order.
pub spec fn Walk.left(self) -> [MapEntry<K, V>] {
  @map.unordered.entry_list().filter(entry => @has(entry.key))
}

pub Walk<K, V> is Iterator {
  fn next(edit self) -> Size? {
    spec before = old self

    claim result is none or old @next_slot < @next_slot <= @end
    claim identical(@map, before.map)
    claim if result is some(position) {
      position < @map.unordered.size and before.has(@map.key_at(position)) and every other: K {
        @has(other) == (before.has(other) and other != @map.key_at(position))
          and @has(other) == @map.comes_before(@map.key_at(position), other)
      }
    } else {
      every key: K { not before.has(key) and not @has(key) }
    }

    (position, slot) = @map.order.first_from(@next_slot)
    if slot >= @end { return none }
    @next_slot = slot + 1
    position
  }
}
