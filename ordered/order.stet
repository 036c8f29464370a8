// Remembers the order in which a list's items were pushed, though each removal moves the last item
// into the place of the one that's removed.
//
// An item's *position* is its index in the list, and its *slot* is its place in the order. A
// removal changes the last item's position but not its slot, and leaves a gap among the slots.
// This is how things stand after a, b, c and d are pushed, and b is removed:
//
//     position   0  1  2          slot          0  1     2  3
//     item       a  d  c          item          a  gap   c  d
//     slot_of    0  3  2          position_in   0  none  2  1

// Slots are only recorded when something is removed. Items that were pushed since then take the
// slots after those. So a push needn't tell the order, and a list that has lost nothing pays for
// one empty pointer.
pub type Order { slots: Box<Slots>? }

type Slots {
  // For each position, the slot of the item that's there.
  slot_of: List<Size>,
  // For each slot, the position of the item that's in it, or none for a gap.
  position_in: List<Size?>,
  // This is past the gaps at the front, so that dropping the oldest doesn't slow finding the next.
  start: Size,
}
  claim every position, slot in @slot_of {
    @start <= slot < @position_in.size and @position_in[slot] == position
  }
  claim every slot, held in @position_in {
    if held is some(position) { @slot_of.get(position) == slot }
  }
  claim @start <= @position_in.size and @slot_of.size <= @position_in.size

// This lets `==` ignore the order of whatever holds one, as it does a Map's.
Order is Equal {
  fn equals(self, _other: Self) -> Bool { true }
}

pub fn Order.new() -> Order { Order { slots: none } }

// The number of items whose slots are recorded. The list has at least that many.
pub fn Order.recorded(self) -> Size { @slots?.slot_of.size else 0 }

// The slot of the item at a position, whether or not it's recorded.
pub spec fn Order.slot(self, position: Int) -> Int {
  if @slots is some(slots) { slots.slot(position) } else { position }
}

spec fn Slots.slot(self, position: Int) -> Int {
  if 0 <= position < @slot_of.size { return @slot_of[position] }
  @position_in.size + position - @slot_of.size
}

// No item has a lower slot.
pub fn Order.start(self) -> Size {
  claim every position: Size { result <= @slot(position) }

  @slots?.start else 0
}

// The slot just after the items of a list that has this size.
pub fn Order.end(self, size: Size) -> Size {
  require @recorded() <= size

  claim result == @slot(size)

  slots = @slots else return size
  slots.position_in.size + size - slots.slot_of.size
}

// Returns the position and the slot of the first item that's in this slot or a later one. If
// there's none, the position is past the end of the list.
pub fn Order.first_from(self, least: Size) -> (Size, Size) {
  claim result.1 == @slot(result.0) and result.1 >= least
  claim every other: Size {
    @slot(other) < least or other == result.0 or @slot(other) > result.1
  }

  slots = @slots else return (least, least)
  for slot in least..slots.position_in.size {
    if slots.position_in[slot] is some(position) { return (position, slot) }
  }

  slot = max(least, slots.position_in.size)
  (slot - slots.position_in.size + slots.slot_of.size, slot)
}

// Follows a `swap_remove` from a list that had this size.
pub fn Order.swap_remove(edit self, position: Size, size: Size) {
  require position < size, @recorded() <= size

  claim @recorded() < size
  claim every other in 0..size - 1 {
    @slot(other) == (old self).slot(if other == position { size - 1 } else { other })
  }

  if size == 1 {
    @slots = none
    return
  }

  var slots = @slots.take() else Box.of(Slots { slot_of: [], position_in: [], start: 0 })
  slots.record_up_to(size)
  slots.make_gap(position)
  @slots = slots
}

// Records the slot of each position below `size`, if that hasn't been done.
fn Slots.record_up_to(edit self, size: Size) {
  require size >= @slot_of.size

  claim @slot_of.size == size
  claim every position: Size { @slot(position) == (old self).slot(position) }

  @position_in.reserve(size - @slot_of.size)
  @slot_of.reserve(size - @slot_of.size)
  for position in @slot_of.size..size {
    @slot_of.push(@position_in.size)
    @position_in.push(position)
  }
}

// Empties the slot of the item at a position, and notes that the last item has moved there.
fn Slots.make_gap(edit self, position: Size) {
  require position < @slot_of.size

  @position_in[@slot_of.swap_remove(position)] = none
  if @slot_of.get(position) is some(slot) { @position_in[slot] = position }
  while @start < @position_in.size and @position_in[@start] is none { @start += 1 }
}

pub fn Order.is_mostly_gaps(self) -> Bool {
  @slots is some(slots) and slots.position_in.size / 2 > slots.slot_of.size
}

// Gives the items new slots, in the same order but with no gaps.
pub fn Order.close_gaps(edit self) {
  claim @recorded() == (old self).recorded()
  claim every a: Size {
    every b: Size {
      (@slot(a) < @slot(b)) == ((old self).slot(a) < (old self).slot(b))
    }
  }

  edit slots = @slots else return
  var slot_of = copy slots.slot_of, position_in = List<Size?>()
  for done, held in slots.position_in {
    invariant every position, slot in slot_of {
      slots.slot_of[position] >= done or (slot < position_in.size and position_in[slot] == position)
    }

    invariant every slot, kept in position_in {
      kept is some(position) and slot_of.get(position) == slot and slots.slot_of[position] < done
    }

    invariant every a, first in slots.slot_of {
      every b, second in slots.slot_of {
        if first < second < done { slot_of[a] < slot_of[b] }
      }
    }

    position = held else continue
    slot_of[position] = position_in.size
    position_in.push(position)
  }

  proof pigeonhole_in_range(slot_of, slot => slot, 0, position_in.size)
  slots.slot_of = slot_of
  slots.position_in = position_in
  slots.start = 0
}
