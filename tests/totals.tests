import levelmap { LevelMap }
import ./failures { Stopped }
import ./samples { add, entry_lines, no_region_month_sales, region_month_sales }

test "totals have just the levels that are named, in that order" {
  totals = region_month_sales().totals(["month", "region"], 0, add)
  expect totals.levels == ["month", "region"]
  expect entry_lines(totals)
    == ["jan/north 12", "jan/south 4", "feb/north 11", "feb/west 2", "mar/north 1", "mar/south 30"]
  expect totals.count(["jan"]) == 2
}

test "keeping no levels gives the grand total" {
  grand = region_month_sales().totals([], 0, add)
  expect grand.levels == [] and grand.get([]) == 60
  expect grand.totals([], 1, add).get([]) == 61
}

test "an empty map has no totals" {
  expect no_region_month_sales().totals([], 0, add).is_empty()
  expect no_region_month_sales().totals(["month"], 0, add) == LevelMap<Text, Int>.new(["month"])
}

test "each total begins at the start, and its step sees whole keys in the map's order" {
  totals =
    region_month_sales().totals(["month"], "from", (text, key, sold) => "{text} {key[1]}={sold}")
  expect entry_lines(totals) == [
    "jan from leeds=5 york=7 bath=4",
    "feb from leeds=3 hull=8 truro=2",
    "mar from hull=1 bath=30",
  ]
}

test "totals check their names before the step runs" {
  sales = if each(false, true) { region_month_sales() } else { no_region_month_sales() }
  expect total_unstepped(sales, ["shop"]) fails :unknown("shop")
  expect total_unstepped(sales, ["shop", "shop"]) fails :unknown("shop")
  expect total_unstepped(sales, ["month", "store", "month"]) fails :repeated("month")
}

fn total_unstepped(sales: LevelMap<Text, Int>, levels: [Text]) {
  _ = sales.totals(levels, 0, (_, _, _) => panic("the step was called"))
}

test "a step's failure passes through totals" {
  sales = region_month_sales()
  expect sales.totals(["region"], 0, (sum, _, sold) => {
    if sold == 30 { fail Stopped {} }
    sum + sold
  }) fails Stopped {}

  expect sales.entries() == region_month_sales().entries()
}
