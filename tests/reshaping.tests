import levelmap { LevelMap }
import ./samples { lines, sample_sales }

test "reordering moves each part with its level, and counts the new branches" {
  by_product = sample_sales().reordered(["product", "region", "store"])
  expect by_product.levels == ["product", "region", "store"]
  expect lines(by_product)
    == ["tea/north/leeds 5", "tea/north/york 7", "jam/north/leeds 2", "jam/south/bath 4"]
  expect by_product.children(["jam"]) == [("north", 1), ("south", 1)]
  expect by_product.reordered(["region", "store", "product"]) == sample_sales()
}

test "a new order has to name each level once" {
  sales = sample_sales()
  expect sales.reordered(["product", "region"]) fails :missing("store")
  expect sales.reordered(["product", "region", "shop"]) fails :unknown("shop")
  expect sales.reordered(["product", "region", "store", "region"]) fails :repeated("region")
}

test "swapping two levels leaves the others in place" {
  sales = sample_sales()
  expect sales.swapped("product", "region") == sales.reordered(["product", "store", "region"])
  expect sales.swapped("store", "store") == sales
  expect sales.swapped("store", "shop") fails :unknown("shop")
}

test "an empty map can be reordered" {
  expect LevelMap<Int, Int>.new(["a", "b"]).swapped("a", "b") == LevelMap<Int, Int>.new(["b", "a"])
}
