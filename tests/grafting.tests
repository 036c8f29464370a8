import levelmap { Collisions, LevelMap }
import ./failures { Stopped }
import ./samples { entry_lines, product_sales }

test "a slice can be grafted under a new branch" {
  var sales = product_sales()
  leeds = sales.slice([("region", "north"), ("store", "leeds")])
  sales.graft([("store", "truro"), ("region", "west")], leeds)
  expect sales.children([]) == [("north", 3), ("south", 1), ("west", 2)]
  expect entry_lines(sales.slice([("region", "west")])) == ["truro/tea 5", "truro/jam 2"]
}

test "a slice's levels are matched by name, whatever their order" {
  var sales = product_sales()
  tea = sales.slice([("product", "tea")])
  sales.graft([("product", "cocoa")], tea.swapped("region", "store"))
  expect sales.slice([("product", "cocoa")]) == tea and sales.count(["north"]) == 5
}

test "a graft that would overwrite is refused whole, and lists every collision" {
  var sales = product_sales(), north = sales.slice([("region", "north")])
  north.remove(["leeds", "jam"])
  north.put(["hull", "tea"], 1)

  // These collide even though their values are equal.
  expect sales.graft([("region", "north")], north) fails Collisions {
    keys: [["north", "leeds", "tea"], ["north", "york", "tea"]],
  }

  expect sales == product_sales()
}

test "a slice and its selection have to cover each level once" {
  var sales = product_sales()
  leeds = sales.slice([("region", "north"), ("store", "leeds")])
  expect sales.graft([("region", "west")], leeds) fails :missing("store")
  expect sales.graft([("region", "west"), ("shop", "truro")], leeds) fails :unknown("shop")
  expect sales.graft([("region", "west")], product_sales()) fails :repeated("region")

  by_year = LevelMap<Text, Int>.new(["store", "product", "year"])
  expect sales.graft([("region", "west")], by_year) fails :unknown("year")
  expect sales == product_sales()
}

test "grafting an empty slice adds no branch" {
  var sales = product_sales()
  sales.graft([("region", "west")], LevelMap.new(["store", "product"]))
  expect sales == product_sales()
}

test "a combining function gets the existing value and then the incoming one" {
  var sales = product_sales()
  leeds = sales.slice([("store", "leeds")])
  sales.graft_with([("store", "york")], leeds, (existing, incoming) => existing * 100 + incoming)
  expect entry_lines(sales.slice([("store", "york")])) == ["north/tea 705", "north/jam 2"]
  expect sales.count(["north"]) == 4
}

test "a combining function that fails partway changes nothing" {
  var sales = product_sales(), more = product_sales()
  more.put(["east", "ely", "tea"], 1)
  expect sales.graft_with([], more, (a, b) => if a < 5 {
    fail Stopped {}
  } else {
    a + b
  }) fails Stopped {}

  expect sales == product_sales()
}

test "a move takes a slice from one branch to another" {
  var sales = product_sales()
  sales.move([("region", "south")], [("region", "north")])
  expect sales.children([]) == [("north", 4)] and sales.get(["north", "bath", "jam"]) == 4
}

test "a move that's refused, or goes nowhere, removes nothing" {
  var sales = product_sales()
  expect sales.move([("store", "leeds")], [("store", "york")]) fails Collisions {
    keys: [["north", "york", "tea"]],
  }

  expect sales.move([("store", "leeds")], [("region", "west")]) fails :missing("region")
  sales.move([("store", "leeds"), ("product", "tea")], [("product", "tea"), ("store", "leeds")])
  expect entry_lines(sales) == entry_lines(product_sales())
}

test "a move's target has to fix the same levels, even if its source matches nothing" {
  var sales = product_sales()
  source: List<(Text, Text)> = [("store", "truro")]
  expect sales.move(source, [("region", "west")]) fails :missing("region")
  expect sales.move(source, [("store", "hull"), ("product", "tea")]) fails :missing("product")
  expect sales.move(source, []) fails :missing("store")
  expect sales.move(source, [("shop", "hull")]) fails :unknown("shop")
  sales.move(source, [("store", "leeds")])
  expect entry_lines(sales) == entry_lines(product_sales())
}
