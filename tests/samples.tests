// The small maps and the helpers that the tests with examples share.
import levelmap { LevelMap }

// By region, store and product. It has only four entries, so a test can list them all.
pub fn product_sales() -> LevelMap<Text, Int> {
  var sales = LevelMap<Text, Int>.new(["region", "store", "product"])
  sales.put(["north", "leeds", "tea"], 5)
  sales.put(["north", "leeds", "jam"], 2)
  sales.put(["north", "york", "tea"], 7)
  sales.put(["south", "bath", "jam"], 4)
  sales
}

// By region, store and month. It has enough of each for a report to rank and limit them.
pub fn region_month_sales() -> LevelMap<Text, Int> {
  var sales = no_region_month_sales()
  sales.put(["north", "leeds", "jan"], 5)
  sales.put(["north", "leeds", "feb"], 3)
  sales.put(["north", "york", "jan"], 7)
  sales.put(["north", "hull", "feb"], 8)
  sales.put(["north", "hull", "mar"], 1)
  sales.put(["south", "bath", "jan"], 4)
  sales.put(["south", "bath", "mar"], 30)
  sales.put(["west", "truro", "feb"], 2)
  sales
}

// An empty map with those levels.
pub fn no_region_month_sales() -> LevelMap<Text, Int> { LevelMap.new(["region", "store", "month"]) }

// By store and month. The stores have different months, so removing some tests the order.
pub fn store_month_sales() -> LevelMap<Text, Int> {
  var sales = LevelMap<Text, Int>.new(["store", "month"])
  sales.put(["leeds", "jan"], 5)
  sales.put(["leeds", "feb"], 3)
  sales.put(["leeds", "mar"], 9)
  sales.put(["york", "jan"], 7)
  sales.put(["hull", "jan"], 1)
  sales.put(["hull", "feb"], 8)
  sales.put(["bath", "feb"], 4)
  sales.put(["bath", "mar"], 6)
  sales
}

// The step for a sum.
pub fn add(take sum: Int, _key: [Text], sold: Int) -> Int { sum + sold }

// The entries in their order, each written like "north/leeds/tea 5".
pub fn entry_lines<V: Copy + Owned + Shown>(map: LevelMap<Text, V>) -> List<Text> {
  map.entries().map(entry => "{entry.key.join("/")} {entry.value}")
}
