// The values that generated steps draw, and the keys, selections and slices that they stand for.
import levelmap { LevelMap }
import random
import ./model { Model }

pub type Subject = LevelMap<Int, Text>

pub const max_levels = 4

// With so few parts, steps often meet at the same key.
pub type Part = Int where 0 <= it <= 2
pub type Depth = Int where 0 <= it <= max_levels

// A step uses as many of these parts as it needs.
pub type Parts = [Part; max_levels]

// For each level, the part that a selection fixes there, if any.
pub type Choices = [Part?; max_levels]

// A slice to graft or line up. The seed chooses the order of its levels.
pub data Slice { keys: List<Parts>, seed: u8 }

pub fn key_for(model: Model, parts: Parts) -> List<Int> {
  List.filled_by(model.levels.size, at => Int(parts[at % max_levels]))
}

// It's reversed, since a selection needn't follow the order of the levels.
pub fn selection_for(model: Model, choices: Choices) -> List<(Text, Int)> {
  var selection = List<(Text, Int)>()
  for at, level in reverse model.levels {
    if choices[at] is some(part) { selection.push((level, part)) }
  }

  selection
}

// The levels that a selection leaves free.
pub fn free_in(model: Model, selection: [(Text, Int)]) -> List<Text> {
  fixed = selection.map(pair => pair.0)
  model.levels.filter(level => not fixed.has(level))
}

// The same entries as a map and as a model, with these levels in some order.
pub fn slices_for(names: [Text], plan: Slice, fresh: Str) -> (Subject, Model) {
  levels = shuffled(copy names, plan.seed)
  var slice = Subject.new(levels), model_slice = Model { levels }
  for number, parts in plan.keys {
    key = key_for(model_slice, parts)
    expect slice.put(key, "{fresh}.{number}") == model_slice.put(key, "{fresh}.{number}")
  }

  (slice, model_slice)
}

pub fn shuffled<T: Copy + Owned>(take items: List<T>, seed: u8) -> List<T> {
  var rng = random.new(seed)
  rng.shuffle(edit items)
  items
}
