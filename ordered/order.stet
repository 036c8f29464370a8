// Remembers the order in which a list's items were pushed, though each removal moves the last item
// into the gap. It knows the items only by their positions.
import ./slots { Slots }

// Items that were pushed since the last removal have no slots yet, and follow those that do. So a
// push needn't tell the order, and a list that has lost nothing pays for one empty pointer.
pub type Order { slots: Box<Slots>? }

// This lets `==` ignore the order of whatever holds one, as it does a Map's.
Order is Equal {
  fn equals(self, _other: Self) -> Bool { true }
}

pub fn Order.new() -> Order { Order { slots: none } }

// The number of items that have slots. The list has at least that many.
pub fn Order.filled(self) -> Size { @slots?.filled() else 0 }

// Items come in the order of their slots.
pub spec fn Order.slot(self, at: Int) -> Int {
  if @slots is some(slots) { slots.slot(at) } else { at }
}

// No item has a lower slot.
pub fn Order.start(self) -> Size {
  claim every at: Size { result <= @slot(at) }

  @slots?.start else 0
}

// The slot just after the items of a list that has this size.
pub fn Order.end(self, size: Size) -> Size {
  require @filled() <= size

  claim result == @slot(size)

  if @slots is some(slots) { slots.size() + size - slots.filled() } else { size }
}

// Returns the position and the slot of the first item that's in this slot or a later one. If
// there's none, the position is past the end of the list.
pub fn Order.first_from(self, least: Size) -> (Size, Size) {
  claim result.1 == @slot(result.0) and result.1 >= least
  claim every at: Size { @slot(at) < least or at == result.0 or @slot(at) > result.1 }

  if @slots is some(slots) { slots.first_from(least) } else { (least, least) }
}

// Follows a `swap_remove` from a list that had this size.
pub fn Order.swap_remove(edit self, at: Size, size: Size) {
  require at < size, @filled() <= size

  claim @filled() < size
  claim every other in 0..size - 1 {
    @slot(other) == (old self).slot(if other == at { size - 1 } else { other })
  }

  if size == 1 {
    @slots = none
    return
  }

  var slots = @slots.take() else Box.of(Slots.new())
  slots.fill_to(size)
  slots.swap_remove(at)
  @slots = slots
}

pub fn Order.is_mostly_gaps(self) -> Bool {
  @slots is some(slots) and slots.size() / 2 > slots.filled()
}

pub fn Order.close_gaps(edit self) {
  claim @filled() == (old self).filled()
  claim every a: Size {
    every b: Size {
      (@slot(a) < @slot(b)) == ((old self).slot(a) < (old self).slot(b))
    }
  }

  if edit @slots is some(slots) { slots.close_gaps() }
}
