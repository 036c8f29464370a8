// Uses variant keys, list values, and functions that could panic on a value that they aren't given.
// `stet prove` then proves the package's claims for these too. A claim that only held for functions
// that never panic would pass everywhere else, and slow down the proofs of a program like this one.
import levelmap { Collisions, LevelMap }
import ./answers { WrongAnswer, confirm }

type Part = year(Int) | name(Text)
type Marks = LevelMap<Part, List<Int>>

fn main() {
  var marks = Marks.new(["year", "pupil"])
  marks.put([:year(2026), :name("ann")], [4, 9])
  marks.update([:year(2026), :name("bo")], [7], list => list.push(list[0] + 1))

  by_year = marks.collapsed("pupil", (a, b) => a + b)
  confirm("collapsed", by_year.get([:year(2026)]) == [4, 9, 7, 8])

  graded = marks.with_level("grade", (_, list) => :name(if list[0] > 5 { "pass" } else { "fail" }))
  confirm("with_level", graded.has([:year(2026), :name("bo"), :name("pass")]))

  tripled = marks.filter((_, list) => list[0] > 5).map((_, list) => list[0] * 3)
  confirm("filter and map", tripled.entries().map(entry => entry.value) == [21])

  gaps = marks.line_up(by_year, (list, all) => list[0] - (all else panic("each year is there"))[0])
  confirm("line_up", gaps.entries().map(entry => entry.value) == [0, 3])

  firsts = marks.totals(["year"], List<Int>(), (all, _, list) => all + [list[0]])
  confirm("totals", firsts.get([:year(2026)]) == [4, 7])

  best = marks.report(
    ["pupil"],
    0.0,
    (sum, _, list) => sum + F64(list[0]),
    across: "year",
    limits: [("pupil", 1)],
    order: (_, a, b) => a.summary > b.summary,
  )
  confirm("report", best.rows.map(row => row.cells[0].summary) == [11.0, 7.0, 4.0])

  years: List<Part> = [:year(2025), :year(2026)]
  listed =
    marks.report([], 0.0, (sum, _, list) => sum + F64(list[0]), across: "year", columns: years)
  confirm("listed columns", listed.columns == [:part(:year(2025)), :part(:year(2026))])

  marks.move([("year", :year(2026))], [("year", :year(2027))]) catch Collisions { .. } {
    fail WrongAnswer { job: "move" }
  }

  confirm("move", marks.count([:year(2027)]) == 2 and marks.size() == 2)
}
