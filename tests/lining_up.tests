import levelmap { LevelMap }
import ./failures { Stopped }
import ./samples { entry_lines, product_sales }

// Its levels are in the opposite order to those of the sales. The south has no price for jam.
fn sample_prices() -> LevelMap<Text, Text> {
  var prices = LevelMap<Text, Text>.new(["product", "region"])
  prices.put(["tea", "north"], "3.00")
  prices.put(["tea", "south"], "3.50")
  prices.put(["jam", "north"], "2.00")
  prices
}

test "each entry meets the shallow entry that agrees with it by level name" {
  priced = product_sales().line_up(sample_prices(), (sold, price) => "{sold} at {price else "?"}")
  expect priced.levels == product_sales().levels
  expect entry_lines(priced) == [
    "north/leeds/tea 5 at 3.00",
    "north/leeds/jam 2 at 2.00",
    "north/york/tea 7 at 3.00",
    "south/bath/jam 4 at ?",
  ]
}

test "the caller can treat a missing partner as a failure" {
  expect product_sales()
    .line_up(sample_prices(), (_, price) => copy (price else fail Stopped {})) fails Stopped {}
}

test "the shallow entries that have no partner can be listed" {
  expect entry_lines(sample_prices().unmatched_in(product_sales())) == ["tea/south 3.50"]
}

test "the deeper map has to have every level of the shallow one" {
  expect sample_prices().line_up(product_sales(), (_, _) => 0) fails :unknown("store")
  expect product_sales().unmatched_in(sample_prices()) fails :unknown("store")
}

test "the levels are checked even if a map is empty" {
  prices = if each(true, false) { sample_prices() } else { sample_prices().filter((_, _) => false) }
  sales = if each(true, false) { product_sales() } else { product_sales().filter((_, _) => false) }
  expect prices.line_up(sales, (_, _) => 0) fails :unknown("store")
  expect sales.unmatched_in(prices) fails :unknown("store")
}

test "a map can be lined up against its own totals" {
  sales = product_sales()
  totals = sales.collapsed("product", (a, b) => a + b)
  expect sales.line_up(totals, (_, total) => total else 0).get(["north", "leeds", "jam"]) == 7
}
