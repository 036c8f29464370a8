// Gives each call any names at all, with any number of mistakes among them. If it's refused, the
// reason has to be true of what the caller wrote.
import levelmap { LevelError }
import ./drawn { Depth, Subject }

type Name = a | b | c | d | e

test "a LevelError names a mistake that the caller made" (
  depth: Depth,
  first: [Name?; 4],
  second: [Name?; 4],
  one: Name,
  other: Name,
) {
  levels = Name.all[..depth].map(name => Text(name.name))
  var map = Subject.new(levels)
  (names, more) = (texts_of(first), texts_of(second))
  (source, target) = (names.map(name => (name, 0)), more.map(name => (name, 1)))
  slice = Subject.new(Set.of(more).keys())
  (x, y) = (Text(one.name), Text(other.name))

  expect_fair(names, [names], () => _ = Subject.new(names))
  expect_fair(levels, [names], () => _ = map.slice(source))
  expect_fair(levels, [names], () => _ = map.cut(source))
  expect_fair(levels, [names], () => _ = map.reordered(names))
  expect_fair(levels, [names], () => _ = map.totals(names, 0, (_, _, _) => 0))
  expect_fair(levels, [names + [x], more], () => {
    _ = map.report(names, 0, (_, _, _) => 0, across: x, limits: more.map(name => (name, Size(1))))
  })

  expect_fair(levels, [names + slice.levels], () => map.graft(source, slice))
  expect_fair(levels, [names + slice.levels], () => map.graft_with(source, slice, (a, _) => a))
  expect_fair(levels, [names, more], () => map.move(source, target))
  expect_fair(levels, [slice.levels], () => _ = map.line_up(slice, (_, _) => 0))
  expect_fair(levels, [slice.levels], () => _ = slice.unmatched_in(map))
  expect_fair(levels, [[x], [y]], () => _ = map.swapped(x, y))
  expect_fair(levels, [levels + [x], [y]], () => _ = map.with_level(x, (_, _) => 0, above: y))
  expect_fair(levels, [[x]], () => _ = map.without_level(x))
  expect_fair(levels, [[x]], () => _ = map.collapsed(x, (a, _) => a))
  expect_fair(levels, [[x], levels.filter(level => level != x) + [y]], () => map.rename(x, y))
}

fn texts_of(names: [Name?]) -> List<Text> { names.filter_map(name => some(Text((try name).name))) }

// `lists` has the names that the call was given. A name may be in two lists, but not twice in one.
fn expect_fair<E>(levels: [Text], lists: [List<Text>], call: fn() fails LevelError | E) fails E {
  call() catch LevelError(reason) {
    expect match reason {
      :repeated(name) => lists.any(list => list.count(other => other == name) > 1)
      :unknown(name) => not levels.has(name) and lists.any(list => list.has(name))
      :missing(name) => levels.has(name) and lists.any(list => not list.has(name))
    }
  }
}
