// A program that uses the package. It keeps a shop's sales by region, store and product.
import levelmap { Collisions, LevelMap }

data NoPrice {}

fn main() {
  var sales = LevelMap<Text, Int>.new(["region", "store", "product"])
  sales.put(["north", "leeds", "tea"], 5)
  sales.put(["north", "leeds", "jam"], 2)
  sales.put(["north", "york", "tea"], 7)
  sales.update(["south", "bath", "jam"], 0, sold => sold += 4)
  print_map("Sales", sales)
  print_map("Tea", sales.slice([("product", "tea")]))

  var prices = LevelMap<Text, Int>.new(["product"])
  prices.put(["tea"], 300)
  prices.put(["jam"], 250)
  takings = sales.line_up(prices, (sold, price) => sold * (price else fail NoPrice {}))
  print_map("Takings", takings.collapsed("store", (a, b) => a + b).swapped("region", "product"))

  // York closes, and Leeds takes over its sales. Both sold tea, so a plain move is refused.
  sales.move([("store", "york")], [("store", "leeds")]) catch Collisions { keys } {
    for key in keys {
      Console.print("Refused: {key.join("/")} would be overwritten")
    }
  }

  york = sales.cut([("store", "york")])
  sales.graft_with([("store", "leeds")], york, (a, b) => a + b)

  // Bath and the south vanish along with their only entry.
  sales.remove(["south", "bath", "jam"])
  print_map("Sales", sales)
}

fn print_map(title: Str, map: LevelMap<Text, Int>) {
  Console.print("{title} by {map.levels.join(", ")}")
  print_branch(map, [])
}

fn print_branch(map: LevelMap<Text, Int>, prefix: List<Text>) {
  decreases map.levels.size - prefix.size

  for (part, count) in map.children(prefix) {
    key = (copy prefix) + [part]
    indent = "  ".repeat(key.size)
    if key.size < map.levels.size {
      Console.print("{indent}{part} ({count.with_noun("entry", "entries")})")
      print_branch(map, key)  // allow(deep-input): it goes one call deeper for each level.
    } else if map.get(key) is some(value) {
      Console.print("{indent}{part}: {value}")
    }
  }
}
