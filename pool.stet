// Numbered slots that are used again once they've been freed.

pub type Pool<T: Plain> { pub slots: List<T> = [], vacant: List<Size> = [] }

pub fn Pool.new() -> Pool<T> { Pool {} }

// Stores a value, and returns its slot.
pub fn Pool.add(edit self, value: T) -> Size {
  if @vacant.pop() is some(slot) {
    @slots[slot] = value
    return slot
  }

  @slots.push(value)
  @slots.size - 1
}

pub fn Pool.free(edit self, slot: Size) { @vacant.push(slot) }
