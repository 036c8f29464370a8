import levelmap { LevelMap, WrongKeySize }
import ./samples { sample_sales }

test "an entry can be read, replaced and removed" {
  var sales = sample_sales()
  expect sales.size() == 4 and sales.get(["north", "york", "tea"]) == 7
  expect sales.put(["north", "york", "tea"], 8) == 7 and sales.size() == 4
  expect sales.remove(["north", "york", "tea"]) == 8 and sales.size() == 3
  expect not sales.has(["north", "york", "tea"])
  expect sales.remove(["north", "york", "tea"]) is none and sales.size() == 3
}

test "a key needs one part for each level" {
  var sales = sample_sales()
  key = List.filled(each(0, 2, 4), Text("north"))
  refusal = WrongKeySize { parts: key.size, levels: 3 }
  expect sales.get(key) fails refusal
  expect sales.put(key, 1) fails refusal
  expect sales.remove(key) fails refusal
  expect sales.update(key, 0, sold => sold += 1) fails refusal
  expect sales.size() == 4
}

test "two levels can't share a name" {
  expect LevelMap<Int, Int>.new(["day", "hour", "day"]) fails :repeated("day")
}

test "a map with no levels holds one value at most" {
  var total = LevelMap<Text, Int>.new([])
  expect total.get([]) is none
  total.put([], 3)
  expect total.put([], 4) == 3 and total.size() == 1
  expect total.remove([]) == 4 and total.is_empty()
}

test "update changes a value in place, or starts a new one" {
  var sales = sample_sales()
  sales.update(["north", "york", "tea"], 0, sold => sold += 3)
  sales.update(["west", "truro", "tea"], 0, sold => sold += 3)
  expect sales.get(["north", "york", "tea"]) == 10 and sales.get(["west", "truro", "tea"]) == 3
  expect sales.size() == 5
}

data Closed {}

test "an update that fails leaves no empty branch behind" {
  var sales = sample_sales()
  expect sales.update(["west", "truro", "tea"], 0, _ => fail Closed {}) fails Closed {}
  expect sales == sample_sales()
}

test "filter drops the branches that it empties" {
  tea = sample_sales().filter((key, _) => key[2] == "tea")
  expect tea.children([]) == [("north", 2)]
}

test "map keeps every key, even where the new value is an empty optional" {
  large = sample_sales().map((_, sold) => if sold >= 5 { some("{sold}") } else { none })
  expect large.size() == 4 and large.has(["south", "bath", "jam"])
  expect large.entries().filter_map(entry => entry.value) == ["5", "7"]
}
