// Passes in functions that fail partway through a call. The call has to stop there, pass the
// failure on and, unless it's an update, leave the map as it was.
import ./drawn { Slice, Subject, free_in, slices_for }
import ./model { Model }

// What any test's function fails with, to show that a call passes its failure on.
pub data Stopped {}

// Fails at one of the calls that it's told to expect, which `number` chooses.
type Fuse { calls_left: Int }

fn Fuse.new(number: u8, calls: Size) -> Fuse { Fuse { calls_left: Int(number) % calls + 1 } }

fn Fuse.pass<T>(edit self, take result: T) -> T fails Stopped {
  @calls_left -= 1
  if @calls_left == 0 { fail Stopped {} }
  result
}

// Expects `call` to fail with its fuse, and not to use the fuse after that.
fn expect_stops<E>(number: u8, calls: Size, call: fn(edit Fuse) fails Stopped | E) fails E {
  if calls == 0 { return }
  var fuse = Fuse.new(number, calls), has_failed = false
  call(edit fuse) catch Stopped {} { has_failed = true }
  expect has_failed and fuse.calls_left == 0
}

pub fn fail_in_walks(map: Subject, model: Model, number: u8, fresh: Str) {
  rows = model.rows.size
  expect_stops(number, rows, fuse => map.each((_, _) => fuse.pass(())))
  expect_stops(number, rows, fuse => _ = map.map((_, _) => fuse.pass(0)))
  expect_stops(number, rows, fuse => _ = map.filter((_, _) => fuse.pass(true)))
  expect_stops(number, rows, fuse => _ = map.filter_map((_, _) => fuse.pass(some(0))))
  expect_stops(number, rows, fuse => _ = map.with_level(fresh, (_, _) => fuse.pass(0)))
  expect_stops(number, rows, fuse => _ = map.line_up(map, (_, _) => fuse.pass(0)))
  expect_stops(
    number,
    rows,
    fuse => _ = map.totals(model.levels.last_items(1), 0, (_, _, _) => fuse.pass(0)),
  )
  fail_in_report(map, number)
  for level in model.levels {
    var shallower = copy model
    shallower.forget_level(level)
    joins = rows - Set.of(shallower.keys()).size
    expect_stops(number, joins, fuse => _ = map.collapsed(level, (a, _) => fuse.pass(a)))
  }
}

// The first report counts the calls of each function, so that the others can fail at any of them.
fn fail_in_report(map: Subject, number: u8) {
  var down = copy map.levels, steps = 0, comparisons = 0
  across = down.pop()
  _ = map.report(down, (), (_, _, _) => steps += 1, across: across, order: (_, _, _) => {
    comparisons += 1
    false
  })

  expect_stops(
    number,
    steps,
    fuse => _ = map.report(down, 0, (_, _, _) => fuse.pass(0), across: across),
  )
  expect_stops(number, comparisons, fuse => {
    _ = map.report(down, 0, (_, _, _) => 0, across: across, order: (_, _, _) => fuse.pass(false))
  })
}

pub fn fail_in_graft(
  edit map: Subject,
  model: Model,
  number: u8,
  selection: [(Text, Int)],
  plan: Slice,
) {
  (slice, model_slice) = slices_for(free_in(model, selection), plan, "incoming")
  var grafted = copy model
  grafted.append(selection, model_slice)
  before = map.entries()
  expect_stops(number, grafted.collisions().size, fuse => {
    map.graft_with(selection, slice, (_, incoming) => fuse.pass(copy incoming))
  })

  expect map.entries() == before
}

// A new entry isn't added, but what was done to an existing value stays.
pub fn fail_in_update(edit map: Subject, edit model: Model, key: [Int], fresh: Str) {
  expect map.update(key, "new", value => {
    value.add(fresh)
    fail Stopped {}
  }) fails Stopped {}

  if model.get(key) is some(value) { _ = model.put(key, "{value}{fresh}") }
}
