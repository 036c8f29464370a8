import ./samples { entry_lines, product_sales }

test "a slice has the levels that weren't fixed" {
  north = product_sales().slice([("region", "north")])
  expect north.levels == ["store", "product"]
  expect entry_lines(north) == ["leeds/tea 5", "leeds/jam 2", "york/tea 7"]
}

test "a slice at an inner level leaves out the branches that have no match" {
  tea = product_sales().slice([("product", "tea")])
  expect tea.levels == ["region", "store"] and tea.children([]) == [("north", 2)]
}

test "a selection may fix no level or every level, or match nothing" {
  sales = product_sales()
  expect sales.slice([]) == sales
  expect sales.slice([("product", "jam"), ("region", "south"), ("store", "bath")]).get([]) == 4
  expect sales.slice([("store", "truro")]).is_empty()
}

test "a cut takes the slice out, along with the branches that it empties" {
  var sales = product_sales()
  expect entry_lines(sales.cut([("product", "jam")])) == ["north/leeds 2", "south/bath 4"]
  expect sales.children([]) == [("north", 2)]
  expect sales.cut([]).size() == 2 and sales.is_empty()
}

test "a bad selection is refused, and cuts nothing" {
  var sales = product_sales()
  expect sales.slice([("shop", "leeds")]) fails :unknown("shop")
  expect sales.cut([("store", "leeds"), ("shop", "leeds")]) fails :unknown("shop")
  expect sales.cut([("store", "leeds"), ("store", "york")]) fails :repeated("store")
  expect sales == product_sales()
}
