// Writes every type of result as JSON and as bytes, and reads it back.
import bytes { Bytes }
import json { Json }
import local/levelmap { Entry, Heading, Report }
import ./samples { Name, Part, Results, add, map_with_no_levels, results_of, store_month_sales }

data Listing is Json { entries: List<Entry<Text, Int>> }
data Reply is Json { report: Report<Text, Int> }
data Saved is Bytes { results: Results<Text, Int> }

fn main() {
  print_json()

  // Each reads back if its parts do, even an optional, which can't be printed.
  Console.print("{reads_back<Text, Text>("york", "tea")}")
  Console.print("{reads_back<u8, F64>(1, 0.5)}")
  Console.print("{reads_back<Name, List<Int>>(Name { word: "york" }, [1, 2])}")
  Console.print("{reads_back<Part, Name>(:year(2026), Name { word: "tea" })}")
  Console.print("{reads_back<(Int, Text), Map<Text, Int>>((1, "a"), Map.of_pairs([("tea", 1)]))}")
  Console.print("{reads_back<Int, Int?>(1, none)} {reads_back<Int, Int?>(1, 2)}")

  saved = Saved { results: results_of<Text, Int>("york", 7) }
  Console.print("{bytes.try_decode<Saved>(bytes.encode(saved)) == saved}")
}

fn print_json() {
  sales = store_month_sales()
  york = sales.slice([("store", "york")])
  Console.print(json.encode(york.entries()))
  Console.print(json.encode(map_with_no_levels().entries()))
  Console.print(json.encode(Listing { entries: york.entries() }))
  Console.print(json.encode(sales.report(["store"], 0, add, limits: [("store", 1)])))
  Console.print(json.encode(Reply { report: york.report([], 0, add, across: "month") }))
  Console.print(json.encode(Heading<Text>.others))
}

fn reads_back<K: Key + Copy + Owned + Json, S: Equal + Copy + Owned + Json>(
  part: K,
  value: S,
) -> Bool {
  results = results_of(part, value)
  json.try_decode<Results<K, S>>(json.encode(results)) == results
}
