// Checks the program's peak memory after each of some large jobs.
import levelmap { Heading, LevelMap, Sibling }
import random
import unix { Process }
import ./answers { WrongAnswer, confirm }

type Sales = LevelMap<Int, Int>

data TooMuchMemory { job: Text, megabytes: Int }

const most_parts = 100_000

fn main() {
  measure_grafts(:oldest_first)
  measure_grafts(:by_cuts)
  for level in ["store", "product"] {
    for way in Shrinking.all { measure_copies(level, way) }
  }

  measure_top_stores()
  for placing in Placing.all {
    for preference in Preference.all { measure_limits(placing, preference) }
  }
}

type Shrinking = oldest_first | newest_first | at_random | two_out_one_in | by_cuts | by_moves

// A store that once had many products is grafted onto a thousand others.
fn measure_grafts(way: Shrinking) {
  measure("graft slices of a store whose products shrank {way}", 100, () => {
    var sales = shrunk("product", way)
    for store in 1..=1000 { sales.graft([("store", store)], sales.slice([("store", 0)])) }
    sales.size() == 10_010
  })
}

// However a level came down to ten parts, every kind of copy is as small as ten entries.
fn measure_copies(level: Str, way: Shrinking) {
  measure("copy a map whose {level} level shrank {way}", 100, () => {
    sales = shrunk(level, way)
    var copies = List<Sales>()
    for _ in 0..200 {
      var grafted = Sales.new(sales.levels), whole = copy sales
      grafted.graft([], sales)
      copies.push(grafted)
      copies.push(sales)
      copies.push(sales.slice([]))
      copies.push(sales.slice([(other_than(level), 0)]))
      copies.push(whole.cut([(other_than(level), 0)]))
      copies.push(sales.map((_, sold) => sold))
    }

    copies.all(copied => copied.size() == 10)
  })
}

fn shrunk(level: Str, way: Shrinking) -> Sales {
  var sales = Sales.new(["store", "product"]), rng = random.new(1)
  var parts = List.filled_by(most_parts, n => Int(n))
  for part in parts { sales.put(key_with(level, part), 1) }
  if way is :newest_first { parts.reverse() }
  if way is :at_random { rng.shuffle(edit parts) }

  other = other_than(level)
  for part in parts[10..] {
    match way {
      :oldest_first | :newest_first | :at_random => sales.remove(key_with(level, part))
      :two_out_one_in => {
        sales.put(key_with(level, -part), 1)
        sales.remove(key_with(level, part))
        sales.remove(key_with(level, -part))
      }
      :by_cuts => _ = sales.cut([(level, part)])
      :by_moves => {
        sales.move([(level, part), (other, 0)], [(level, part), (other, 1)])
        _ = sales.cut([(level, part), (other, 1)])
      }
    }
  }

  sales
}

fn key_with(level: Str, part: Int) -> [Int; 2] {
  if level == "store" { [part, 0] } else { [0, part] }
}

fn other_than(level: Str) -> Text {
  if level == "store" { "product" } else { "store" }
}

// A summary that takes 8 KB: how many times each value from 0 to 999 came.
type Counts = List<Int>

fn no_counts() -> Counts { List.filled(1000, 0) }

fn count_value(take counts: Counts, _key: [Int], value: Int) -> Counts {
  counts[value] += 1
  counts
}

fn most_999s(_level: Str, a: Sibling<Int, Counts>, b: Sibling<Int, Counts>) -> Bool {
  a.summary[999] > b.summary[999]
}

fn headings_of(parts: [Int]) -> List<Heading<Int>> {
  parts.map(part => Heading<Int>.part(part)) + [:others]
}

fn measure_top_stores() {
  var sales = Sales.new(["store"])
  for store in 0..300_000 { sales.put([store], store % 1000) }
  limits: List<(Text, Size)> = [("store", 5)]

  measure("the first five stores", 200, () => {
    rows = sales.report(["store"], no_counts(), count_value, limits: limits).rows
    rows.flat_map(row => row.parts) == headings_of([0, 1, 2, 3, 4])
      and rows.map(row => Int(row.count)) == [300_000, 1, 1, 1, 1, 1, 299_995]
  })

  measure("the best five stores", 200, () => {
    rows = sales.report(["store"], no_counts(), count_value, limits: limits, order: most_999s).rows
    rows.flat_map(row => row.parts) == headings_of([999, 1999, 2999, 3999, 4999])
  })

  measure("the first five stores across", 200, () => {
    report = sales.report([], no_counts(), count_value, across: "store", limits: limits)
    report.columns == headings_of([0, 1, 2, 3, 4])
  })
}

type Placing = outer_rows | inner_rows | columns | listed_columns
type Preference = tied | earliest_wins | latest_wins

// Wherever a limit is, and whichever siblings it keeps, those that it leaves out aren't held.
fn measure_limits(placing: Placing, preference: Preference) {
  var sales = Sales.new(["region", "store"])
  stores = List.filled_by(40_000, n => Int(n))
  for store in stores { sales.put([0, store], store % 1000) }

  down: List<Text> = match placing {
    :outer_rows => ["store", "region"]
    :inner_rows => ["region", "store"]
    :columns | :listed_columns => ["region"]
  }

  measure("limit the {placing}, where the order is {preference}", 200, () => {
    [0, 1, 500].all(limit => {
      report = sales.report(
        down,
        no_counts(),
        count_value,
        across: if placing is :columns | :listed_columns { "store" } else { none },
        limits: [("store", limit)],
        order: (_, a, b) => match preference {
          :tied => false
          :earliest_wins => a.part < b.part
          :latest_wins => a.part > b.part
        },
        columns: if placing is :listed_columns { stores } else { none },
      )
      others = report.rows[0].cells.last()?.count else report.rows.last()?.count
      others == stores.size - limit
    })
  })
}

// The peak never falls, so the jobs with lower limits have to come first.
fn measure<E>(job: Str, limit_megabytes: Int, is_right: fn() -> Bool fails E)
    fails WrongAnswer | TooMuchMemory | E {
  confirm(job, is_right())
  :ok(_, _, peak) = Process.resource_usage() else panic("the peak memory can't be read")
  megabytes = peak / 1_000_000
  if megabytes >= limit_megabytes { fail TooMuchMemory { job, megabytes } }
  Console.print("{job}: {megabytes} MB")
}
