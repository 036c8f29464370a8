// Keeps the positions 0, 1, 2 and so on in a row of slots. One that's removed leaves a gap.

// `start` is past the gaps at the front, so that dropping the oldest doesn't slow finding the next.
pub type Slots { positions: List<Size?>, slot_of: List<Size>, pub readonly start: Size }
  claim every at, slot in @slot_of { @start <= slot < @positions.size and @positions[slot] == at }
  claim every slot, held in @positions {
    if held is some(at) { @slot_of.get(at) == slot }
  }
  claim @start <= @positions.size and @slot_of.size <= @positions.size

pub fn Slots.new() -> Slots { Slots { positions: [], slot_of: [], start: 0 } }

// The number of slots, including gaps.
pub fn Slots.size(self) -> Size { @positions.size }

pub fn Slots.filled(self) -> Size { @slot_of.size }

// Where a position is, or where `fill_to` would put it.
pub spec fn Slots.slot(self, at: Int) -> Int {
  if 0 <= at < @filled() { @slot_of[at] } else { @size() + at - @filled() }
}

// Returns the first position that's in this slot or a later one, along with its slot.
pub fn Slots.first_from(self, least: Size) -> (Size, Size) {
  claim result.1 == @slot(result.0) and result.1 >= least
  claim every at: Size { @slot(at) < least or at == result.0 or @slot(at) > result.1 }

  for slot in least..@size() {
    if @positions[slot] is some(at) { return (at, slot) }
  }

  slot = max(least, @size())
  (slot - @size() + @filled(), slot)
}

// Gives each position below `size` a slot at the end, if it has none yet.
pub fn Slots.fill_to(edit self, size: Size) {
  require size >= @filled()

  claim @filled() == size
  claim every at: Size { @slot(at) == (old self).slot(at) }

  @positions.reserve(size - @slot_of.size)
  @slot_of.reserve(size - @slot_of.size)
  for at in @slot_of.size..size {
    @slot_of.push(@positions.size)
    @positions.push(at)
  }
}

// Takes a position out, and gives its number to the highest one.
pub fn Slots.swap_remove(edit self, at: Size) {
  require at < @filled()

  claim @filled() == (old self).filled() - 1
  claim every other in 0..@filled() {
    @slot(other) == (old self).slot(if other == at { @filled() } else { other })
  }

  @positions[@slot_of.swap_remove(at)] = none
  if @slot_of.get(at) is some(slot) { @positions[slot] = at }
  while @start < @positions.size and @positions[@start] is none { @start += 1 }
}

pub fn Slots.close_gaps(edit self) {
  claim @filled() == (old self).filled()
  claim every a: Size {
    every b: Size {
      (@slot(a) < @slot(b)) == ((old self).slot(a) < (old self).slot(b))
    }
  }

  var positions = List<Size?>(), slot_of = copy @slot_of
  for done, held in @positions {
    invariant every at, slot in slot_of {
      @slot_of[at] >= done or (slot < positions.size and positions[slot] == at)
    }

    invariant every slot, kept in positions {
      kept is some(at) and slot_of.get(at) == slot and @slot_of[at] < done
    }

    invariant every a, first in @slot_of {
      every b, second in @slot_of {
        if first < second < done { slot_of[a] < slot_of[b] }
      }
    }

    at = held else continue
    slot_of[at] = positions.size
    positions.push(at)
  }

  proof pigeonhole_in_range(slot_of, slot => slot, 0, positions.size)
  self = Slots { positions, slot_of, start: 0 }
}
