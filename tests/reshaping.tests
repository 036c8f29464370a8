import levelmap { Collisions, LevelMap }
import ./failures { Stopped }
import ./samples { entry_lines, product_sales }

test "reordering moves each part with its level, and counts the new branches" {
  by_product = product_sales().reordered(["product", "region", "store"])
  expect by_product.levels == ["product", "region", "store"]
  expect entry_lines(by_product)
    == ["tea/north/leeds 5", "tea/north/york 7", "jam/north/leeds 2", "jam/south/bath 4"]
  expect by_product.children(["jam"]) == [("north", 1), ("south", 1)]
  expect by_product.reordered(["region", "store", "product"]) == product_sales()
}

test "a new order has to name each level once" {
  sales = product_sales()
  expect sales.reordered(["product", "region"]) fails :missing("store")
  expect sales.reordered(["product", "region", "shop"]) fails :unknown("shop")
  expect sales.reordered(["product", "region", "store", "region"]) fails :repeated("region")
}

test "swapping two levels leaves the others in place" {
  sales = product_sales()
  expect sales.swapped("product", "region") == sales.reordered(["product", "store", "region"])
  expect sales.swapped("store", "store") == sales
  expect sales.swapped("store", "shop") fails :unknown("shop")
}

test "an empty map can be reordered" {
  expect LevelMap<Int, Int>.new(["a", "b"]).swapped("a", "b") == LevelMap<Int, Int>.new(["b", "a"])
}

test "a new level goes above the one that's named, or else at the bottom" {
  by_size = product_sales()
    .with_level("size", (_, sold) => if sold < 5 { "small" } else { "large" }, above: "store")
  expect by_size.levels == ["region", "size", "store", "product"]
  expect by_size.children(["north"]) == [("large", 2), ("small", 1)]

  by_code = product_sales().with_level("code", (key, _) => key[2].upper_ascii())
  expect by_code.get(["south", "bath", "jam", "JAM"]) == 4
}

test "a new level needs a new name, and a place that exists" {
  expect product_sales().with_level("store", (_, _) => "x") fails :repeated("store")
  expect product_sales().with_level("year", (_, _) => "x", above: "shop") fails :unknown("shop")
}

test "a level can only be removed if no entries would collide" {
  sales = product_sales()
  expect entry_lines(sales.without_level("region"))
    == ["leeds/tea 5", "leeds/jam 2", "york/tea 7", "bath/jam 4"]
  expect sales.without_level("store") fails Collisions { keys: [["north", "tea"]] }
  expect sales.without_level("shop") fails :unknown("shop")
}

test "collapsing a level combines the values that meet, down to a single total" {
  by_region = product_sales().collapsed("store", (a, b) => a + b)
  expect entry_lines(by_region) == ["north/tea 12", "north/jam 2", "south/jam 4"]
  expect by_region.collapsed("region", (a, b) => a + b).collapsed("product", max).get([]) == 12
  expect by_region.collapsed("store", max) fails :unknown("store")
}

test "a collapse passes on its combining function's failure" {
  var sales = product_sales()
  sales.put(["north", "hull", "tea"], Int.max_value())
  expect sales.collapsed("store", (a, b) => a.checked_add(b) else fail Stopped {}) fails Stopped {}
}

test "a level can take any name that's free" {
  var sales = product_sales()
  expect sales.rename("store", "region") fails :repeated("region")
  expect sales.rename("shop", "outlet") fails :unknown("shop")
  sales.rename("store", "store")
  expect sales == product_sales()
  sales.rename("store", "shop")
  expect sales.levels == ["region", "shop", "product"]
    and entry_lines(sales) == entry_lines(product_sales())
}

test "a rename changes the level that's named, to exactly the name that's given" {
  var sales = product_sales(), expected = copy sales.levels
  at = each(0..3)
  name = each("Area", " área ", "STORE", "")
  sales.rename(expected[at], name)
  expected[at] = name
  expect sales.levels == expected and entry_lines(sales) == entry_lines(product_sales())
}

test "level names are compared exactly" {
  var sales = product_sales()
  name = each("Store", "store ", "stor", "")
  expect sales.slice([(name, "leeds")]) fails :unknown(name)
  expect sales.swapped("region", name) fails :unknown(name)
  expect sales.reordered(["region", name, "product"]) fails :unknown(name)
  expect sales.collapsed(name, max) fails :unknown(name)
  expect sales.rename(name, "shop") fails :unknown(name)
  expect sales.with_level(name, (_, _) => "x").levels == ["region", "store", "product", name]
  expect LevelMap<Int, Int>.new(["store", name]).levels == ["store", name]
}

test "a map can have hundreds of levels" {
  depth = 300
  var map = LevelMap<Int, Int>.new(List.filled_by(depth, at => "level {at}"))
  key = List.filled_by(depth, at => at)
  map.put(key, 1)
  expect map.reordered(map.levels.reversed()).get(key.reversed()) == 1
  map.move([("level 150", 150)], [("level 150", 0)])
  expect map.children(key[..150]) == [(0, 1)]
}
