// Times each kind of call on a map of a million entries, and checks what it returns.
import levelmap { Collisions, Heading, LevelMap }
import ./answers { WrongAnswer, confirm }

// The number of parts at each of the three levels.
const side = 100

type Sales = LevelMap<Text, Int>

fn main() {
  names = List.filled_by(side, n => "name {n}")
  total = side.pow(3)
  var sales = Sales.new(["region", "store", "product"])
  time("put", () => {
    each_key(names, key => { sales.put(key, 1) })
    sales.size() == total
  })

  time("get", () => {
    var found = 0
    each_key(names, key => if sales.get(key) == 1 { found += 1 })
    found == total
  })

  time("entries", () => sales.entries().size == total)
  time("swapped", () => sales.swapped("region", "product").size() == total)
  time("with_level and without_level", () => {
    sales.with_level("year", (_, _) => "2026", above: "store").without_level("year") == sales
  })

  time("collapsed", () => sales.collapsed("store", (a, b) => a + b).get(names[..2]) == side)
  time("totals", () => sales.totals(["product", "region"], 0, add).get(names[..2]) == side)
  time("report", () => {
    sales.report(["product", "store", "region"], 0, add).rows.size == 1 + side + side * side + total
  })

  time("slice", () => sales.slice([("product", names[0])]).size() == side * side)

  prices = sales.slice([("store", names[0])])
  time("line_up", () => sales.line_up(prices, (_, price) => price is not none).size() == total)
  time("unmatched_in", () => prices.unmatched_in(sales).is_empty())
  time("refused graft", () => {
    sales.graft([], copy sales) catch Collisions { keys } { return keys.size == total }
    false
  })

  time("graft_with", () => {
    sales.graft_with([], copy sales, (a, b) => a + b)
    sales.get([names[0], names[1], names[0]]) == 2
  })

  for level in ["region", "product"] {
    time("cut and graft each {level}", () => {
      for name in names {
        slice = sales.cut([(level, name)])
        sales.graft([(level, name)], slice)
      }

      sales.size() == total
    })
  }

  time("remove", () => {
    each_key(names, key => { sales.remove(key) })
    sales.is_empty() and sales.children([]) == []
  })

  time_wide_reports()
  time_removals()
}

data TooSlow { took: Duration }
data Found { day: Int }

// Removing stays quick however many siblings there are.
fn time_removals() {
  count = 200_000
  var days = LevelMap<Int, Int>.new(["day"])
  start = Clock.monotonic()
  time("drop the oldest day and add a new one", () => {
    for day in 0..count { days.put([day], 0) }
    for day in 0..count {
      days.remove([day])
      days.put([day + count], 0)
    }

    days.entries().map(entry => entry.key[0]) == List.filled_by(count, n => count + n)
  })

  took = Clock.monotonic() - start
  if took >= 1s { fail TooSlow { took } }

  time("cut every other day", () => {
    for day in count..2 * count by 2 { _ = days.cut([("day", day)]) }
    days.children([]).map(child => child.0) == List.filled_by(count / 2, n => count + 2 * n + 1)
  })

  time("find the oldest day and move it", () => {
    for _ in 0..count {
      days.each((key, _) => fail Found { day: key[0] }) catch Found { day } {
        days.move([("day", day)], [("day", day + count)]) catch Collisions { .. } { return false }
      }
    }

    days.children([]).map(child => child.0) == List.filled_by(count / 2, n => 3 * count + 2 * n + 1)
  })
}

// A million entries make 100,000 rows and as many columns, so nearly every cell is left out.
fn time_wide_reports() {
  width = 100_000
  var sales = Sales.new(["store", "day"])
  for store in 0..width {
    for n in 0..10 {
      sales.put(["store {store}", "day {(store + n * 7919) % width}"], store)
    }
  }

  time("wide totals", () => sales.totals(["day", "store"], 0, add).size() == sales.size())
  time("wide report", () => {
    report =
      sales.report(["store"], 0, add, across: "day", order: (_, a, b) => a.summary > b.summary)
    report.columns.size == width
      and report.rows.size == width + 1
      and report.rows[1..].all(row => row.cells.size == 10)
  })

  // Half of the listed days have no sales, and half of the days with sales aren't listed.
  days = List.filled_by(width, n => "day {width + width / 2 - 1 - n}")
  time("wide report with listed columns", () => {
    report = sales.report(["store"], 0, add, across: "day", columns: days + days)
    filled = report.rows[0].cells.map(cell => cell.column)
    report.columns == days.map(day => Heading<Text>.part(day)) + [:others]
      and filled == report.columns[width / 2..]
      and report.rows.size == width + 1
      and report.rows[1..].all(row => row.cells.sum(cell => Int(cell.count)) == 10)
  })

  // This would take quadratic time if a summary were copied at each step.
  time("wide report of lists, with limits", () => {
    limits: List<(Text, Size)> = [("store", width / 2), ("day", width / 2)]
    report = sales.report(
      ["store"],
      List<Int>(),
      (list, _, sold) => list + [sold],
      across: "day",
      limits: limits,
    )
    report.columns.size == width / 2 + 1 and report.rows.last()?.summary.size == sales.size() / 2
  })
}

fn add(take sum: Int, _key: [Text], sold: Int) -> Int { sum + sold }

fn each_key<E>(names: [Text], visit: fn([Text]) fails E) fails E {
  for region in names {
    for store in names {
      for product in names { visit([region, store, product]) }
    }
  }
}

fn time<E>(call: Str, is_right: fn() -> Bool fails E) fails WrongAnswer | E {
  start = Clock.monotonic()
  confirm(call, is_right())
  Console.print("{call}: {(Clock.monotonic() - start).ms()} ms")
}
