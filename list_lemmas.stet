// Lemmas that hold for any list, and know nothing of maps or reports.

// A list with no repeats has each of its items once.
pub proof fn occurs_once<T: Key>(items: [T], item: T) {
  require every j in 0..items.size {
    every i in 0..j { items[i] != items[j] }
  }

  claim items.count_of(item) == if items.has(item) { 1 } else { 0 }

  if items.size > 0 { occurs_once(items[..items.size - 1], item) }
}

// If each item that passes `either` passes just one of the other tests, their counts add up.
pub proof fn counts_add<T: Exact>(
  items: [T],
  first: fn(T) -> Bool,
  second: fn(T) -> Bool,
  either: fn(T) -> Bool,
) {
  require every item in items { Int(either(item)) == Int(first(item)) + Int(second(item)) }
  claim items.count(either) == items.count(first) + items.count(second)

  if items.size > 0 { counts_add(items[..items.size - 1], first, second, either) }
}

// Two filters in a row are one filter by both tests.
pub proof fn filter_twice<T: Exact>(
  items: [T],
  first: fn(T) -> Bool,
  second: fn(T) -> Bool,
  both: fn(T) -> Bool,
) {
  require every item in items { both(item) == (first(item) and second(item)) }
  claim identical(items.filter(first).filter(second), items.filter(both))

  if items.size > 0 { filter_twice(items[..items.size - 1], first, second, both) }
}
