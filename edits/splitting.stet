// Splitting a parcel along a straight cut. Each end of the cut is made a corner first, so that the
// cut is a diagonal. If it turns out not to be one, the undo log takes those corners away again.
part of editor

pub fn Editor.split_piece(edit self, split: Split, slot: Slot, new_slot: Slot)
    fails Refusal | OutOfReach {
  @claim_parcel(slot)
  @store.claim(new_slot)
  if not @store.piece(new_slot).is_vacant() { fail Refusal.id_in_use }
  if @store.piece(slot).sides.size > @most_sides_in_piece() { fail OutOfReach {} }

  var from = @make_corner(slot, split.from)
  size_before = @store.piece(slot).sides.size
  to = @make_corner(slot, split.to)
  size = @store.piece(slot).sides.size
  from += Int((size > size_before) & (to <= from))
  if not ring.is_diagonal(@store.piece(slot).sides, from, to) { fail Refusal.cut_not_inside }

  right = Run.between(from, to, size)
  whole = @store.take_out(slot)
  _ = @store.take_out(new_slot)
  @store.make_room(slot, size - right.size + 1)
  @store.put_back(slot, whole, Run.between(to, from, size))
  @store.push(slot, Side { start: split.from, across: new_slot })

  @store.make_room(new_slot, right.size + 1)
  @store.put_back(new_slot, whole, right)
  @store.push(new_slot, Side { start: split.to, across: slot })
  @relink(new_slot, 0, right.size)
}

// Makes a point on the piece's boundary a corner, for the neighbor too, unless it's one already.
inline fn Editor.make_corner(edit self, slot: Slot, point: Point) -> Int
    fails Refusal | OutOfReach {
  sides = @store.piece(slot).sides[..]
  if ring.find_corner(sides, point) is some(k) { return k }
  k = ring.find_side(sides, point) else fail Refusal.not_on_boundary
  @divide_twin(sides[k].across, sides[after(k, sides.size)].start, point)
  @store.divide(slot, k, point)
  k + 1
}

// Adds a corner to the twin of an edge, which starts at that edge's `end`.
pub fn Editor.divide_twin(edit self, across: Slot, end: Point, point: Point) fails OutOfReach {
  if across == nowhere { return }
  @store.claim(across)
  @store.divide(across, @store.piece(across).side_from(end), point)
  if @is_crowded(@store.piece(across)) { @crowded.push(across) }
}
