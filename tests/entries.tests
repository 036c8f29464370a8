import levelmap { Collisions, LevelMap, WrongKeySize }
import ./failures { Stopped }
import ./samples { entry_lines, product_sales }

test "an entry can be read, replaced and removed" {
  var sales = product_sales()
  expect sales.size() == 4 and sales.get(["north", "york", "tea"]) == 7
  expect sales.put(["north", "york", "tea"], 8) == 7 and sales.size() == 4
  expect sales.remove(["north", "york", "tea"]) == 8 and sales.size() == 3
  expect not sales.has(["north", "york", "tea"])
  expect sales.remove(["north", "york", "tea"]) is none and sales.size() == 3
}

test "a key needs one part for each level" {
  var sales = product_sales()
  key = List.filled(each(0, 2, 4), Text("north"))
  refusal = WrongKeySize { parts: key.size, levels: 3 }
  expect sales.get(key) fails refusal
  expect sales.has(key) fails refusal
  expect sales.put(key, 1) fails refusal
  expect sales.remove(key) fails refusal
  expect sales.update(key, 0, sold => sold += 1) fails refusal
  expect sales.size() == 4 and sales == product_sales()
}

test "two levels can't share a name" {
  expect LevelMap<Int, Int>.new(["day", "hour", "day"]) fails :repeated("day")
}

test "a map with no levels holds one value at most" {
  var total = LevelMap<Text, Int>.new([])
  expect total.get([]) is none and not total.has([]) and total.is_empty()
  total.put([], 3)
  expect total.has([]) and not total.is_empty()
  expect total.put([], 4) == 3 and total.size() == 1
  expect total.remove([]) == 4 and total.is_empty()
}

test "update changes a value in place, or starts a new one" {
  var sales = product_sales()
  sales.update(["north", "york", "tea"], 0, sold => sold += 3)
  sales.update(["west", "truro", "tea"], 0, sold => sold += 3)
  expect sales.get(["north", "york", "tea"]) == 10 and sales.get(["west", "truro", "tea"]) == 3
  expect sales.size() == 5
}

test "an update that fails leaves no empty branch behind" {
  var sales = product_sales()
  expect sales.update(["west", "truro", "tea"], 0, _ => fail Stopped {}) fails Stopped {}
  expect sales == product_sales()
}

test "an update that fails keeps an existing entry in its place, with what was done to it" {
  var sales = product_sales()
  expect sales.update(["north", "leeds", "tea"], 0, sold => {
    sold += 1
    fail Stopped {}
  }) fails Stopped {}

  expect entry_lines(sales)
    == ["north/leeds/tea 6", "north/leeds/jam 2", "north/york/tea 7", "south/bath/jam 4"]
}

test "filter drops the branches that it empties" {
  tea = product_sales().filter((key, _) => key[2] == "tea")
  expect tea.children([]) == [("north", 2)]
}

test "map keeps every key, even where the new value is an empty optional" {
  large = product_sales().map((_, sold) => if sold >= 5 { some("{sold}") } else { none })
  expect large.size() == 4 and large.has(["south", "bath", "jam"])
  expect large.entries().filter_map(entry => entry.value) == ["5", "7"]
}

test "an entry whose value is an empty optional is still an entry" {
  var stock = LevelMap<Text, Int?>.new(["store"])
  stock.put(["leeds"], none)
  stock.put(["york"], none)
  expect stock.put(["york"], none) is not none and stock.size() == 2
  expect stock.move([("store", "york")], [("store", "leeds")]) fails Collisions {
    keys: [["leeds"]],
  }

  expect stock.without_level("store") fails Collisions { keys: [[]] }
  expect stock.collapsed("store", (_, _) => some(2)).entries()[0].value == 2
  expect stock.filter((_, _) => true) == stock

  stock.update(["york"], 9, left => left = (left else 0) + 1)
  expect stock.remove(["leeds"]) is not none
  expect stock.entries().map(entry => entry.value) == [some(1)]
}
