// Holds pieces, and changes them in place with a log that can undo each change.
import arrays
import ./geometry { Point }
import ./piece { Piece, Side, Slot }

// What a piece was like before one change.
type Step =
  | moved(Slot, u32, Point)
  | linked(Slot, u32, Slot)
  | inserted(Slot, u32)
  | rewritten(Slot, u32, u32)  // Its old sides are this range of `saved`.

pub type Store {
  pub strips: [List<Piece>; 256] = arrays.map([0; 256], _ => List<Piece>()),
  steps: List<Step> = [],
  saved: List<Side> = [],
}

pub fn Store.new() -> Store { Store {} }

pub inline fn Store.piece(self, slot: Slot) -> edit Piece { @strips[slot.strip()][slot.index()] }

pub fn Store.move(edit self, slot: Slot, k: Int, to: Point) {
  @steps.push(:moved(slot, u32(k), replace(edit @piece(slot).sides[k].start, to)))
}

// Has the side that starts at this corner lead across to another piece.
pub fn Store.link(edit self, slot: Slot, corner: Point, across: Slot) {
  k = @piece(slot).side_from(corner)
  @steps.push(:linked(slot, u32(k), replace(edit @piece(slot).sides[k].across, across)))
}

// Adds a corner partway along the side that starts at `corner`.
pub fn Store.divide(edit self, slot: Slot, corner: Point, point: Point) {
  edit piece = @piece(slot)
  k = piece.side_from(corner)
  piece.sides.reserve_exact(1)
  piece.sides.insert(k + 1, Side { start: point, across: piece.sides[k].across })
  @steps.push(:inserted(slot, u32(k + 1)))
}

// Replaces all of a piece's sides with `size` new ones.
pub inline fn Store.rewrite(edit self, slot: Slot, size: Size, side: fn(Int) -> Side) {
  edit sides = @strips[slot.strip()][slot.index()].sides
  @steps.push(:rewritten(slot, u32(@saved.size), u32(@saved.size + sides.size)))
  @saved.extend(sides)
  sides.clear()
  sides.reserve_exact(size)
  for k in 0..size { sides.push(side(k)) }
}

pub fn Store.commit(edit self) {
  @steps.clear()
  @saved.clear()
}

pub fn Store.undo(edit self) {
  while @steps.pop() is some(step) {
    match step {
      :moved(slot, k, point) => @piece(slot).sides[k].start = point
      :linked(slot, k, across) => @piece(slot).sides[k].across = across
      :inserted(slot, k) => @piece(slot).sides.remove(k)
      :rewritten(slot, start, end) => @piece(slot).sides = copy @saved[start..end]
    }
  }

  @saved.clear()
}
