// Splitting a parcel along a straight cut. Each end of the cut is made a corner first, so that the
// cut is a diagonal. If it turns out not to be one, the undo log takes those corners away again.
part of editor

pub fn Editor.split_piece(edit self, split: Split, slot: Slot, new_slot: Slot)
    fails Refusal | OutOfReach {
  claim if succeeds { @store.own_area() == old @store.own_area() }

  @claim_parcel(slot)
  @claim_whole(new_slot)
  if not @store.piece(new_slot).is_vacant() { fail Refusal.id_in_use }
  if @store.piece(slot).sides.size > @most_sides_in_piece() { fail OutOfReach {} }

  (first, second) = find_ends(@store.piece(slot).sides, split)
  var from = @make_corner(slot, first)
  to = @make_corner(slot, second)
  size = @store.piece(slot).sides.size
  from += Int(second.is_new & (to <= from))
  if not ring.is_diagonal(@store.piece(slot).sides, from, to) { fail Refusal.cut_not_inside }

  sides = @store.piece(slot).sides[..]
  left_of_cut = Side { start: sides[from].start, across: new_slot }
  right_of_cut = Side { start: sides[to].start, across: slot }
  right = Run.between(from, to, size)
  whole = @store.take_out(slot)
  @fill(slot, whole, Run.between(to, from, size), left_of_cut)
  @fill(new_slot, whole, right, right_of_cut)
  @relink(new_slot, 0, right.size)
}

// Makes a vacant piece a run of saved sides, and the cut that closes it.
inline fn Editor.fill(edit self, slot: Slot, whole: Saved, run: Run, cut: Side) {
  spec ring = (old @store).saved_sides()[whole.start..whole.end]
  spec last = run.last(ring.size)

  proved require whole.start <= whole.end <= @store.saved_sides().size
  proved require run.is_part_of(ring.size) and cut.start == ring[last].start
  proved require @store.held(slot).sides.size == 0 and @store.held(slot).long == nowhere

  claim @store.has_only_changed(slot, old @store)
    and @store.saved_sides() == (old @store).saved_sides()
  claim @store.own_area()
    == old @store.own_area()
      + area.between(ring, run.first, last)
      + area.share(cut.start, ring[run.first].start)

  @store.make_room(slot, run.size + 1)
  @store.put_back(slot, whole, run)
  spec open = @store.held(slot).sides
  @store.push(slot, cut)
  proof area.pushed(open, @store.held(slot).sides)
}

// Finds both ends of a cut on the boundary as it is. The second is numbered as it will be once the
// first is a corner.
pub inline fn find_ends<T: Cornered>(boundary: [T], split: Split) -> (End, End) fails Refusal {
  first = ring.find_end(boundary, split.from) else fail Refusal.not_on_boundary
  second = ring.find_end(boundary, split.to) else fail Refusal.not_on_boundary
  if first.is_new & second.is_new & (first.edge == second.edge) { fail Refusal.cut_not_inside }
  (first, End { ..second, edge: second.edge + Int(first.is_new & (second.edge > first.edge)) })
}

// Makes an end of the cut a corner, unless it's one already, and returns which it is.
inline fn Editor.make_corner(edit self, slot: Slot, end: End) -> Int fails OutOfReach {
  claim @store.has_only_divided_since(old @store)

  if end.is_new { @add_corner(slot, end.edge, end.point) }
  end.edge + Int(end.is_new)
}

// Adds a corner to a piece's edge k, and to its twin.
pub fn Editor.add_corner(edit self, slot: Slot, k: Int, point: Point) fails OutOfReach {
  claim @store.has_only_divided_since(old @store)

  sides = @store.piece(slot).sides[..]
  (across, end) = (sides[k].across, sides[after(k, sides.size)].start)
  if across != nowhere {
    @store.claim(across)
    @store.divide(across, @store.piece(across).side_from(end), point)
    if @is_crowded(@store.piece(across)) { @crowded.push(across) }
  }

  @store.divide(slot, k, point)
}
