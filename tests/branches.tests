import levelmap { LevelMap, WrongKeySize }
import ./failures { Stopped }
import ./samples { product_sales }

test "each branch counts the entries below it" {
  sales = product_sales()
  expect sales.count([]) == 4 and sales.count(["north"]) == 3
  expect sales.count(["north", "leeds"]) == 2 and sales.count(["north", "leeds", "tea"]) == 1
  expect sales.count(["west"]) == 0 and sales.children(["west"]) == []
  expect sales.children(["north"]) == [("leeds", 2), ("york", 1)]
  expect sales.children(["north", "leeds", "tea"]) == []
}

test "a prefix can't be longer than a key" {
  expect product_sales().count(["a", "b", "c", "d"]) fails WrongKeySize { parts: 4, levels: 3 }
  expect product_sales().children(["a", "b", "c", "d"]) fails WrongKeySize { parts: 4, levels: 3 }
}

test "a branch vanishes with its last entry" {
  var sales = product_sales()
  sales.remove(["south", "bath", "jam"])
  sales.remove(["north", "york", "tea"])
  expect sales.children([]) == [("north", 2)] and sales.children(["north"]) == [("leeds", 2)]
}

test "each stops at its closure's first failure" {
  var stores = List<Text>()
  expect product_sales().each((key, sold) => {
    stores.push(key[1])
    if sold < 5 { fail Stopped {} }
  }) fails Stopped {}

  expect stores == ["leeds", "leeds"]
}

test "maps with the same entries are equal, however they came about" {
  var sales = product_sales()
  sales.put(["west", "truro", "tea"], 1)
  expect sales != product_sales()
  sales.remove(["west", "truro", "tea"])
  sales.remove(["north", "leeds", "tea"])
  sales.put(["north", "leeds", "tea"], 5)
  expect sales == product_sales()
  expect LevelMap<Int, Int>.new(["a", "b"]) != LevelMap<Int, Int>.new(["b", "a"])
}

test "maps of the same size aren't equal if a value or a key differs" {
  var other_value = product_sales(), other_key = product_sales()
  other_value.put(["south", "bath", "jam"], 5)
  other_key.move([("store", "bath")], [("store", "wells")])
  expect other_value != product_sales() and other_key != product_sales()
}
