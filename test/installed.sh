#!/bin/sh
# Adds the package to a new program, as a user does. The other tests can't show what that's like,
# since a failure that holds a text or a list prints by its parts only until it's installed.
set -eu

package=$PWD
program=$(mktemp -d)
trap 'rm -rf "$program"' EXIT
cd "$program"
mkdir src
cp "$package/package.stet" .

expect_output() {
  stet run src/main.stet > actual < /dev/null
  diff - actual
}

# The README's example prints what its comments say.
awk '/^```/ { inside = /stet/; next } inside' "$package/README.md" > src/main.stet
stet add "$package" local/levelmap
sed -n 's|.*Console.print.*  // ||p' src/main.stet | expect_output

# Each call that can be refused is here, and it only compiles if all of its failures can be printed.
cat > src/main.stet <<'END'
import local/levelmap { LevelMap }

fn print_refusal<E: Shown>(call: fn() fails E) {
  call() catch e { Console.print("{e}") }
}

fn main() {
  print_refusal(() => {
    var map = LevelMap<Text, Int>.new(["store"])
    map.put(["york"], 1)
    map.update(["york"], 0, sold => sold = 2)
    map.remove(["leeds"])
    _ = (map.get(["york"]), map.has(["york"]), map.count([]), map.children([]))
    map.graft_with([], map.slice([]), max)
    _ = map.cut([("store", "leeds")])
    map.move([], [])
    _ = map.reordered(["store"]).swapped("store", "store").collapsed("store", max)
    _ = map.with_level("year", (_, _) => "2026").without_level("year")
    _ = map.line_up(map, (sold, _) => sold).unmatched_in(map)
    map.rename("store", "shop")
    map.graft([], map.slice([]))
  })
}
END
echo 'entries would be overwritten at [["york"]]' | expect_output
