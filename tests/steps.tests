// Takes generated steps in a LevelMap and in the model, and compares the two after each. Every
// value is a different text, so one that's lost, doubled or combined the wrong way round shows.
// They have to agree on the order of the entries too.
import levelmap { Collisions, Entry }
import ./drawn {
  Choices, Depth, Part, Parts, Slice, Subject, free_in, key_for, max_levels, selection_for,
  shuffled, slices_for,
}
import ./failures { fail_in_graft, fail_in_update, fail_in_walks }
import ./mistakes { Mistake, make_mistake }
import ./model { Model, Row }

type Step =
  | put(Parts)
  | remove(Parts)
  | update(Parts)
  | drop_keys_with(Part)
  | convert(Part)
  | reorder(u8)
  | swap(Depth, Depth)
  | cut(Choices)
  | cut_and_restore(Choices)
  | graft(Choices, Slice)
  | graft_with(Choices, Slice)
  | move(Choices, Parts)
  | add_level(Depth)
  | remove_level(Depth)
  | collapse(Depth)
  | rename(Depth, Depth)
  | line_up(Choices, Slice)
  | failed_update(Parts)
  | failed_call(u8, Choices, Slice)
  | mistake(Mistake)

test "a LevelMap agrees with a list of rows" (depth: Depth, start: List<Parts>, steps: List<Step>) {
  levels = List.filled_by(depth, at => "level {at}")
  var map = Subject.new(levels), model = Model { levels }
  for number, parts in start {
    take_step(edit map, edit model, :put(parts), "start {number}")
  }

  for number, step in steps {
    before = copy map
    model_before = copy model
    take_step(edit map, edit model, step, "step {number}")
    model.regroup()
    expect_same(map, model)
    expect (map == before) == model.is_same_as(model_before)
  }
}

// `fresh` is a text that no earlier step has used.
fn take_step(edit map: Subject, edit model: Model, step: Step, fresh: Str) {
  match step {
    :put(parts) => put(edit map, edit model, key_for(model, parts), fresh)
    :remove(parts) => remove(edit map, edit model, key_for(model, parts))
    :update(parts) => update(edit map, edit model, key_for(model, parts), fresh)
    :drop_keys_with(part) => drop_keys_with(edit map, edit model, part)
    :convert(part) => convert(edit map, edit model, part)
    :reorder(seed) => reorder(edit map, edit model, shuffled(model.levels, seed))
    :swap(first, second) => swap_levels(edit map, edit model, first, second)
    :cut(choices) => cut(edit map, edit model, choices)
    :cut_and_restore(choices) => cut_and_restore(edit map, edit model, choices)
    :graft(choices, plan) => graft(edit map, edit model, choices, plan, fresh)
    :graft_with(choices, plan) => graft_with(edit map, edit model, choices, plan, fresh)
    :move(choices, parts) => move(edit map, edit model, choices, parts)
    :add_level(at) => add_level(edit map, edit model, at, fresh)
    :remove_level(at) => remove_level(edit map, edit model, at)
    :collapse(at) => collapse(edit map, edit model, at)
    :rename(at, like) => rename(edit map, edit model, at, like, fresh)
    :line_up(choices, plan) => line_up(map, model, choices, plan, fresh)
    :failed_update(parts) => fail_in_update(edit map, edit model, key_for(model, parts), fresh)
    :failed_call(number, choices, plan) => {
      fail_in_walks(map, model, number, fresh)
      fail_in_graft(edit map, model, number, selection_for(model, choices), plan)
    }
    :mistake(mistake) => make_mistake(edit map, model, mistake, fresh)
  }
}

fn put(edit map: Subject, edit model: Model, key: [Int], fresh: Str) {
  expect map.put(key, fresh) == model.put(key, fresh)
}

fn remove(edit map: Subject, edit model: Model, key: [Int]) {
  expect map.remove(key) == model.remove(key)
}

fn update(edit map: Subject, edit model: Model, key: [Int], fresh: Str) {
  map.update(key, "new", value => value.add(fresh))
  _ = model.put(key, "{model.get(key) else "new"}{fresh}")
}

fn drop_keys_with(edit map: Subject, edit model: Model, part: Part) {
  map = map.filter((key, _) => not key.has(part))
  model.rows.retain(row => not row.parts.values().has(part))
}

fn convert(edit map: Subject, edit model: Model, part: Part) {
  map = map
    .map((key, value) => "{value}@{key}")
    .filter_map((key, value) => if key.last() == Int(part) { none } else { some("{value}!") })
  model.rows = model.rows
    .filter(row => model.key_of(row).last() != Int(part))
    .map(row => Row { ..row, value: "{row.value}@{model.key_of(row)}!" })
}

fn reorder(edit map: Subject, edit model: Model, levels: [Text]) {
  reordered = map.reordered(levels)
  expect reordered.reordered(model.levels) == map
  map = reordered
  model.levels = levels
}

fn swap_levels(edit map: Subject, edit model: Model, first: Depth, second: Depth) {
  if max(first, second) >= model.levels.size { return }
  map = map.swapped(model.levels[first], model.levels[second])
  model.levels.swap(first, second)
}

fn cut(edit map: Subject, edit model: Model, choices: Choices) {
  selection = selection_for(model, choices)
  expected = model.cut(selection)
  expect_same(map.slice(selection), expected)
  expect_same(map.cut(selection), expected)
}

fn cut_and_restore(edit map: Subject, edit model: Model, choices: Choices) {
  selection = selection_for(model, choices)
  slice = map.cut(selection)
  map.graft(selection, slice)
  model_slice = model.cut(selection)
  model.append(selection, model_slice)
}

fn graft(edit map: Subject, edit model: Model, choices: Choices, plan: Slice, fresh: Str) {
  selection = selection_for(model, choices)
  (slice, model_slice) = slices_for(free_in(model, selection), plan, fresh)
  var grafted = copy model
  grafted.append(selection, model_slice)
  expect_unless_collides(edit model, grafted, () => map.graft(selection, slice))
}

fn graft_with(edit map: Subject, edit model: Model, choices: Choices, plan: Slice, fresh: Str) {
  selection = selection_for(model, choices)
  (slice, model_slice) = slices_for(free_in(model, selection), plan, fresh)
  map.graft_with(selection, slice, (a, b) => "{a}+{b}")
  model.append(selection, model_slice)
  model.join_collisions()
}

fn move(edit map: Subject, edit model: Model, choices: Choices, parts: Parts) {
  source = selection_for(model, choices)
  target = List.filled_by(source.size, at => (source[at].0, Int(parts[at])))

  // The rows arrive before they leave, so a branch that they stay under never vanishes.
  var moved = copy model, rest = copy model
  if source != target {
    moved.append(target, rest.cut(source))
    _ = moved.cut(source)
  }

  expect_unless_collides(edit model, moved, () => map.move(source, target))
}

fn add_level(edit map: Subject, edit model: Model, at: Depth, fresh: Str) {
  if model.levels.size == max_levels { return }
  deeper =
    map.with_level(fresh, (key, value) => (key.sum() + value.size) % 3, above: model.levels.get(at))
  expect deeper.without_level(fresh) == map
  map = deeper
  model.levels.insert(min(at, model.levels.size), fresh)
  for edit row in model.rows {
    row.parts[fresh] = (row.parts.values().sum() + row.value.size) % 3
  }
}

fn remove_level(edit map: Subject, edit model: Model, at: Depth) {
  level = model.levels.get(at) else return
  var shallower = copy model
  shallower.forget_level(level)
  expect_unless_collides(edit model, shallower, () => map = map.without_level(level))
}

fn collapse(edit map: Subject, edit model: Model, at: Depth) {
  level = model.levels.get(at) else return
  map = map.collapsed(level, (a, b) => "{a}+{b}")
  model.forget_level(level)
  model.join_collisions()
}

fn rename(edit map: Subject, edit model: Model, at: Depth, like: Depth, fresh: Str) {
  level = model.levels.get(at) else return

  // The name is often another level's but for its case, and sometimes exactly a level's.
  name = model.levels.get(like)?.upper_ascii() else " New {fresh} "
  if name != level and model.levels.has(name) {
    expect map.rename(level, name) fails :repeated(name)
    return
  }

  map.rename(level, name)
  model.rename(level, name)
}

fn line_up(deep: Subject, model: Model, choices: Choices, plan: Slice, fresh: Str) {
  (shallow, model_shallow) = slices_for(free_in(model, selection_for(model, choices)), plan, fresh)
  var paired = copy model, unmatched = copy model_shallow
  for edit row in paired.rows {
    partner = model_shallow.rows.first_where(other => other.is_partner_of(row))
    row.value = "{row.value}&{partner?.value else "nothing"}"
  }

  unmatched.rows.retain(other => not model.rows.any(row => other.is_partner_of(row)))
  expect_same(deep.line_up(shallow, (value, partner) => "{value}&{partner else "nothing"}"), paired)
  expect_same(shallow.unmatched_in(deep), unmatched)
}

// If rows of `next` collide, the change has to be refused with their keys. Otherwise it has to
// succeed, and the model becomes `next`.
fn expect_unless_collides<E>(edit model: Model, next: Model, change: fn() fails Collisions<Int> | E)
    fails E {
  expected = next.collisions()
  change() catch Collisions { keys } {
    expect not keys.is_empty() and keys.sorted() == expected
    return
  }

  expect expected.is_empty()
  model = next
}

fn expect_same(map: Subject, model: Model) {
  expect map.levels == model.levels and map.size() == model.rows.size
  expect map.entries().map(entry => (entry.key, entry.value))
    == model.rows.map(row => (model.key_of(row), row.value))
  expect map.is_empty() == model.rows.is_empty()

  var visited = List<Entry<Int, Text>>()
  map.each((key, value) => visited.push(Entry { key, value }))
  expect visited == map.entries()
  expect_same_branch(map, model, [])
}

// The map has just the branches that the model has rows under, each with the right count.
fn expect_same_branch(map: Subject, model: Model, prefix: List<Int>) {
  expect map.count(prefix) == model.count(prefix)
  if prefix.size == model.levels.size {
    expect map.get(prefix) == model.get(prefix) and map.children(prefix) == []
    expect map.has(prefix) == (model.get(prefix) is not none)
    return
  }

  children = model.parts_under(prefix).map(part => (part, model.count(prefix + [part])))
  expect map.children(prefix) == children
  for (part, _) in children { expect_same_branch(map, model, prefix + [part]) }
}
