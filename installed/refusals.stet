// Makes each call that can be refused. It only compiles if all of their failures can be printed.
import local/levelmap { LevelMap }

fn print_refusal<E: Shown>(call: fn() fails E) {
  call() catch e { Console.print("{e}") }
}

fn main() {
  print_refusal(() => {
    var map = LevelMap<Text, Int>.new(["store"])
    map.put(["york"], 1)
    map.update(["york"], 0, sold => sold = 2)
    map.remove(["leeds"])
    _ = (map.get(["york"]), map.has(["york"]), map.count([]), map.children([]))
    map.graft_with([], map.slice([]), max)
    _ = map.cut([("store", "leeds")])
    map.move([], [])
    _ = map.reordered(["store"]).swapped("store", "store").collapsed("store", max)
    _ = map.with_level("year", (_, _) => "2026").without_level("year")
    _ = map.line_up(map, (sold, _) => sold).unmatched_in(map)
    _ = map.totals([], 0, (_, _, sold) => sold).report([], 0, (_, _, sold) => sold)
    map.rename("store", "shop")
    map.graft([], map.slice([]))
  })
}
