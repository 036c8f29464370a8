import levelmap { LevelMap }

pub fn sample_sales() -> LevelMap<Text, Int> {
  var sales = LevelMap<Text, Int>.new(["region", "store", "product"])
  sales.put(["north", "leeds", "tea"], 5)
  sales.put(["north", "leeds", "jam"], 2)
  sales.put(["north", "york", "tea"], 7)
  sales.put(["south", "bath", "jam"], 4)
  sales
}

// The entries in their order, each written like "north/leeds/tea 5".
pub fn lines<V: Copy + Owned + Shown>(map: LevelMap<Text, V>) -> List<Text> {
  map.entries().map(entry => "{entry.key.join("/")} {entry.value}")
}
