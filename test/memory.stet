// Checks the program's peak memory after each of some large jobs.
import levelmap { LevelMap }
import unix { Process }

type Sales = LevelMap<Int, Int>

data WrongAnswer { job: Text }
data TooMuchMemory { job: Text, megabytes: Int }

const most_products = 100_000

fn main() {
  measure("graft slices of a store that was large", 100, () => {
    var sales = one_large_store()
    for product in 10..most_products { sales.remove([0, product]) }
    for store in 1..=1000 { sales.graft([("store", store)], sales.slice([("store", 0)])) }
    sales.size() == 10_010
  })

  measure("graft slices of a store whose products were cut", 100, () => {
    var sales = one_large_store()
    for product in 10..most_products { _ = sales.cut([("product", product)]) }
    for store in 1..=1000 { sales.graft([("store", store)], sales.slice([("store", 0)])) }
    sales.size() == 10_010
  })
}

fn one_large_store() -> Sales {
  var sales = Sales.new(["store", "product"])
  for product in 0..most_products { sales.put([0, product], 1) }
  sales
}

// The peak never falls, so the jobs with lower limits have to come first.
fn measure<E>(job: Str, limit_megabytes: Int, is_right: fn() -> Bool fails E)
    fails WrongAnswer | TooMuchMemory | E {
  if not is_right() { fail WrongAnswer { job } }
  :ok(_, _, peak) = Process.resource_usage() else panic("the peak memory can't be read")
  megabytes = peak / 1_000_000
  if megabytes >= limit_megabytes { fail TooMuchMemory { job, megabytes } }
  Console.print("{job}: {megabytes} MB")
}
