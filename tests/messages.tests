// What a refusal says when a caller prints it, or lets it reach the log.
import levelmap { LevelMap }
import ./samples { add, product_sales }

fn message_of<E: Shown>(call: fn() fails E) -> Text? {
  call() catch e { return "{e}" }
  none
}

test "a refused graft's message lists the collisions" {
  var sales = product_sales()
  leeds = sales.slice([("store", "leeds")])
  expect message_of(() => sales.graft([("store", "york")], leeds))
    == `entries would be overwritten at [["north", "york", "tea"]]`
}

test "a message lists up to ten collisions, and then says how many there are" {
  count = each(1..=12)
  var grid = LevelMap<Int, Int>.new(["row", "column"])
  for row in 0..count {
    grid.put([row, 0], 1)
    grid.put([row, 1], 1)
  }

  start = "entries would be overwritten at "
    + if count > 10 { "{count} keys, starting with " } else { "" }
  rows = List.filled_by(min(count, 10), row => row)
  whole = "{start}{rows.map(row => [row, 1])}"
  column = grid.slice([("column", 0)])
  expect message_of(() => grid.graft([("column", 1)], column)) == whole
  expect message_of(() => grid.move([("column", 0)], [("column", 1)])) == whole
  expect message_of(() => _ = grid.without_level("column")) == "{start}{rows.map(row => [row])}"
}

test "each call that takes a level's name says which one it doesn't know" {
  var sales = product_sales()
  shops = LevelMap<Text, Int>.new(["shop"])
  shop: List<(Text, Text)> = [("shop", "leeds")]
  unknown = "there's no level called shop"
  expect message_of(() => _ = sales.slice(shop)) == unknown
  expect message_of(() => _ = sales.cut(shop)) == unknown
  expect message_of(() => sales.graft([], shops)) == unknown
  expect message_of(() => sales.graft_with([], shops, max)) == unknown
  expect message_of(() => sales.move(shop, shop)) == unknown
  expect message_of(() => _ = sales.reordered(["shop"])) == unknown
  expect message_of(() => _ = sales.swapped("store", "shop")) == unknown
  expect message_of(() => _ = sales.with_level("year", (_, _) => "", above: "shop")) == unknown
  expect message_of(() => _ = sales.without_level("shop")) == unknown
  expect message_of(() => _ = sales.collapsed("shop", max)) == unknown
  expect message_of(() => sales.rename("shop", "outlet")) == unknown
  expect message_of(() => _ = sales.line_up(shops, (_, _) => 0)) == unknown
  expect message_of(() => _ = shops.unmatched_in(sales)) == unknown
  expect message_of(() => _ = sales.totals(["shop"], 0, add)) == unknown
  expect message_of(() => _ = sales.report(["shop"], 0, add)) == unknown
}

test "the other refusals say what was wrong" {
  sales = product_sales()
  expect message_of(() => _ = LevelMap<Int, Int>.new(["day", "day"]))
    == "the level day is named twice"
  expect message_of(() => _ = sales.reordered(["region", "product"]))
    == "the level store is left out"
  expect message_of(() => _ = sales.has(["north"]))
    == "a key of size 1 doesn't fit a map of depth 3"
}

test "a move whose source leaves out a level says so, as it does of its target" {
  var sales = product_sales()
  store: List<(Text, Text)> = [("store", "york")]
  both: List<(Text, Text)> = [("region", "south"), ("store", "bath")]
  expect message_of(() => sales.move(both, store)) == "the level region is left out"
  expect message_of(() => sales.move(store, both)) == "the level region is left out"
}
