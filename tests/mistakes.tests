// Generated calls that have to be refused. Each mistake is made in every call that could be given
// it, and is the only thing wrong with that call, so there's just one right refusal.
import levelmap { LevelError, WrongKeySize }
import ./drawn {
  Choices, Depth, Parts, Slice, Subject, free_in, max_levels, selection_for, shuffled, slices_for,
}
import ./model { Model }

type KeySize = Int where 0 <= it <= max_levels + 1

// `at` chooses the level that's misnamed, repeated or left out.
data Call { at: Depth, choices: Choices, plan: Slice }

pub type Mistake =
  | wrong_key_size(Parts, KeySize)
  | unknown_level(Call)
  | repeated_level(Call)
  | missing_level(Call)

pub fn make_mistake(edit map: Subject, model: Model, mistake: Mistake, fresh: Str) {
  before = map.entries()
  match mistake {
    :wrong_key_size(parts, size) => {
      give_key(edit map, model, List.filled_by(size, at => Int(parts[at % max_levels])))
    }
    :unknown_level(call) => name_unknown_level(edit map, model, call, fresh)
    :repeated_level(call) => repeat_level(edit map, model, call)
    :missing_level(call) => leave_out_level(edit map, model, call)
  }

  // Not even the order has changed.
  expect map.entries() == before
}

fn give_key(edit map: Subject, model: Model, key: [Int]) {
  if key.size == model.levels.size { return }
  refusal = WrongKeySize { parts: key.size, levels: model.levels.size }
  expect map.get(key) fails refusal
  expect map.has(key) fails refusal
  expect map.put(key, "refused") fails refusal
  expect map.remove(key) fails refusal
  expect map.update(key, "refused", value => value.add("refused")) fails refusal
  if key.size > model.levels.size {
    expect map.count(key) fails refusal
    expect map.children(key) fails refusal
  }
}

fn name_unknown_level(edit map: Subject, model: Model, call: Call, fresh: Str) {
  // Where it can, the name differs from a level's only by case.
  name = model.levels.get(call.at)?.upper_ascii() else "Unknown"
  if model.levels.has(name) { return }
  refusal = LevelError.unknown(name)

  good = selection_for(model, call.choices)
  bad = shuffled(good + [(name, 0)], call.plan.seed)
  expect_selection_refused(edit map, model, good, bad, call.plan, refusal)
  expect_graft_refused(edit map, good, free_in(model, good) + [name], call.plan, refusal)

  expect map.reordered(shuffled(model.levels + [name], call.plan.seed)) fails refusal
  expect map.swapped(name, name) fails refusal
  for level in model.levels {
    expect map.swapped(level, name) fails refusal
    expect map.swapped(name, level) fails refusal
  }

  expect map.with_level(fresh, (_, _) => 0, above: name) fails refusal
  expect map.without_level(name) fails LevelError(error) and error == refusal
  expect map.collapsed(name, (a, _) => a) fails refusal
  expect map.rename(name, fresh) fails refusal
  expect map.rename(name, name) fails refusal

  (shallow, _) = slices_for(free_in(model, good) + [name], call.plan, fresh)
  expect map.line_up(shallow, (_, _) => 0) fails refusal
  expect shallow.unmatched_in(map) fails refusal
}

fn repeat_level(edit map: Subject, model: Model, call: Call) {
  level = model.levels.get(call.at) else return
  refusal = LevelError.repeated(level)

  twice = shuffled(model.levels + [level], call.plan.seed)
  expect Subject.new(twice) fails refusal
  expect map.reordered(twice) fails refusal
  expect map.with_level(
    level,
    (_, _) => 0,
    above: model.levels.get(call.plan.seed % 5),
  ) fails refusal
  for other in model.levels {
    if other != level { expect map.rename(other, level) fails refusal }
  }

  // The second part is sometimes the same as the first.
  (others, fixed) = selections_around(level, model, call)
  bad = shuffled(fixed + [(level, call.plan.seed % 3)], call.plan.seed)
  expect_selection_refused(edit map, model, fixed, bad, call.plan, refusal)

  // The slice has a level that the selection fixes too.
  expect_graft_refused(edit map, fixed, free_in(model, others), call.plan, refusal)
}

fn leave_out_level(edit map: Subject, model: Model, call: Call) {
  level = model.levels.get(call.at) else return
  refusal = LevelError.missing(level)

  rest = model.levels.filter(other => other != level)
  expect map.reordered(shuffled(rest, call.plan.seed)) fails refusal

  (others, fixed) = selections_around(level, model, call)
  expect_graft_refused(edit map, others, free_in(model, fixed), call.plan, refusal)
  expect map.move(fixed, others) fails LevelError(error) and error == refusal
  expect map.move(others, fixed) fails LevelError(error) and error == refusal
}

// A selection that leaves this level free, and the same one with the level fixed.
fn selections_around(
  level: Text,
  model: Model,
  call: Call,
) -> (List<(Text, Int)>, List<(Text, Int)>) {
  others = selection_for(model, call.choices).filter(pair => pair.0 != level)
  (others, others + [(level, call.choices[call.at] else 0)])
}

// `bad` is `good` with one more pair.
fn expect_selection_refused(
  edit map: Subject,
  model: Model,
  good: [(Text, Int)],
  bad: [(Text, Int)],
  plan: Slice,
  refusal: LevelError,
) {
  expect map.slice(bad) fails refusal
  expect map.cut(bad) fails refusal
  expect map.move(bad, good) fails LevelError(error) and error == refusal
  expect map.move(good, bad) fails LevelError(error) and error == refusal
  expect map.move(bad, bad) fails LevelError(error) and error == refusal
  expect_graft_refused(edit map, bad, free_in(model, good), plan, refusal)
}

fn expect_graft_refused(
  edit map: Subject,
  selection: [(Text, Int)],
  slice_levels: [Text],
  plan: Slice,
  refusal: LevelError,
) {
  (slice, _) = slices_for(slice_levels, plan, "refused")
  expect map.graft(selection, slice) fails LevelError(error) and error == refusal
  expect map.graft_with(selection, slice, (_, incoming) => incoming) fails refusal
}
