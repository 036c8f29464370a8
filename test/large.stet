// Times each kind of call on a map of a million entries, and checks what it returns.
import levelmap { Collisions, LevelMap }

// The number of parts at each of the three levels.
const side = 100

type Sales = LevelMap<Text, Int>

data WrongAnswer { call: Text }

fn main() {
  names = List.filled_by(side, n => "name {n}")
  total = side.pow(3)
  var sales = Sales.new(["region", "store", "product"])
  time("put", () => {
    each_key(names, key => { sales.put(key, 1) })
    sales.size() == total
  })

  time("get", () => {
    var found = 0
    each_key(names, key => if sales.get(key) == 1 { found += 1 })
    found == total
  })

  time("entries", () => sales.entries().size == total)
  time("swapped", () => sales.swapped("region", "product").size() == total)
  time("with_level and without_level", () => {
    sales.with_level("year", (_, _) => "2026", above: "store").without_level("year") == sales
  })

  time("collapsed", () => sales.collapsed("store", (a, b) => a + b).get(names[..2]) == side)
  time("slice", () => sales.slice([("product", names[0])]).size() == side * side)

  prices = sales.slice([("store", names[0])])
  time("line_up", () => sales.line_up(prices, (_, price) => price is not none).size() == total)
  time("unmatched_in", () => prices.unmatched_in(sales).is_empty())
  time("refused graft", () => {
    sales.graft([], copy sales) catch Collisions { keys } { return keys.size == total }
    false
  })

  time("graft_with", () => {
    sales.graft_with([], copy sales, (a, b) => a + b)
    sales.get([names[0], names[1], names[0]]) == 2
  })

  for level in ["region", "product"] {
    time("cut and graft each {level}", () => {
      for name in names {
        slice = sales.cut([(level, name)])
        sales.graft([(level, name)], slice)
      }

      sales.size() == total
    })
  }

  time("remove", () => {
    each_key(names, key => { sales.remove(key) })
    sales.is_empty() and sales.children([]) == []
  })
}

fn each_key<E>(names: [Text], visit: fn([Text]) fails E) fails E {
  for region in names {
    for store in names {
      for product in names { visit([region, store, product]) }
    }
  }
}

fn time<E>(call: Str, is_right: fn() -> Bool fails E) fails WrongAnswer | E {
  start = Clock.monotonic()
  if not is_right() { fail WrongAnswer { call } }
  Console.print("{call}: {(Clock.monotonic() - start).ms()} ms")
}
