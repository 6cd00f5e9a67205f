// Splitting a parcel along a straight cut. Each end of the cut is made a corner first, so that the
// cut is a diagonal. If it turns out not to be one, the undo log takes those corners away again.
//
// An end that's just off a side *bends* it, and a sliver of land changes hands. If the parcel that
// loses it stays simple and counterclockwise, the sliver was all its own, so no others are checked.
part of editor

pub fn Editor.split_piece(edit self, split: Split, slot: Slot, new_slot: Slot, longs: [Long])
    fails Refusal | OutOfReach {
  claim if succeeds { @store.own_area() == old @store.own_area() }

  @claim_parcel(slot)
  @claim_whole(new_slot)
  if not @store.piece(new_slot).is_vacant() { fail Refusal.id_in_use }
  if @store.piece(slot).sides.size > @most_sides_in_piece() { fail OutOfReach {} }

  (first, second) = find_ends(@store.piece(slot).sides, split)
  var from = @make_corner(slot, first, longs)
  to = @make_corner(slot, second, longs)
  size = @store.piece(slot).sides.size
  from += Int(second.is_new & (to <= from))
  if not ring.is_diagonal(@store.piece(slot).sides, from, to) { fail Refusal.cut_not_inside }

  sides = @store.piece(slot).sides[..]
  left_of_cut = Side { start: sides[from].start, across: new_slot }
  right_of_cut = Side { start: sides[to].start, across: slot }
  right = Run.between(from, to, size)
  whole = @store.take_out(slot)
  @fill(slot, whole, Run.between(to, from, size), left_of_cut)
  @fill(new_slot, whole, right, right_of_cut)
  @relink(new_slot, 0, right.size)
}

// Makes a vacant piece a run of saved sides, and the cut that closes it.
inline fn Editor.fill(edit self, slot: Slot, whole: Saved, run: Run, cut: Side) {
  spec ring = (old @store).saved_sides()[whole.start..whole.end]
  spec last = run.last(ring.size)

  proved require whole.start <= whole.end <= @store.saved_sides().size
  proved require run.is_part_of(ring.size) and cut.start == ring[last].start
  proved require @store.held(slot).sides.size == 0 and @store.held(slot).long == nowhere

  claim @store.has_only_changed(slot, old @store)
    and @store.saved_sides() == (old @store).saved_sides()
  claim @store.own_area()
    == old @store.own_area()
      + area.between(ring, run.first, last)
      + area.share(cut.start, ring[run.first].start)

  @store.make_room(slot, run.size + 1)
  @store.put_back(slot, whole, run)
  spec open = @store.held(slot).sides
  @store.push(slot, cut)
  proof area.pushed(open, @store.held(slot).sides)
}

// Finds both ends of a cut on the boundary as it is. The second is numbered as it will be once the
// first is a corner.
pub inline fn find_ends<T: Cornered>(boundary: [T], split: Split) -> (End, End) fails Refusal {
  first = ring.find_end(boundary, split.from) else fail Refusal.not_on_boundary
  second = ring.find_end(boundary, split.to) else fail Refusal.not_on_boundary

  // Two new corners of one side would be joined by the boundary itself.
  if first.is_new & second.is_new & (first.edge == second.edge) { fail Refusal.cut_not_inside }
  (first, End { ..second, edge: second.edge + Int(first.is_new & (second.edge > first.edge)) })
}

// Makes an end of the cut a corner, unless it's one already, and returns which it is.
inline fn Editor.make_corner(edit self, slot: Slot, end: End, longs: [Long]) -> Int
    fails Refusal | OutOfReach {
  claim @store.has_only_divided_since(old @store)

  if end.is_new { @add_corner(slot, end.edge, end.point, longs) }
  end.edge + Int(end.is_new)
}

// Adds a corner to a piece's edge k, and to its twin. The point has to be near that edge. Then it's
// in the edge's box, so no stretch is pushed out of its own, though a bend may leave its lane.
pub fn Editor.add_corner(edit self, slot: Slot, k: Int, point: Point, longs: [Long])
    fails Refusal | OutOfReach {
  // What one parcel gains by a bend, the parcel across it loses.
  claim @store.has_only_divided_since(old @store)

  sides = @store.piece(slot).sides[..]
  (start, end, across) = (sides[k].start, sides[after(k, sides.size)].start, sides[k].across)
  inward = geometry.side_of(start, end, point)
  if across == nowhere {
    if inward != 0 { fail Refusal.changes_outline }
    return @store.divide(slot, k, start, point, end)
  }

  @store.claim(across)
  twin = @store.piece(across).side_from(end)
  @store.divide(across, twin, end, point, start)
  @store.divide(slot, k, start, point, end)
  if @is_crowded(@store.piece(across)) { @crowded.push(across) }

  if inward == 0 { return }

  // If the piece that's being split is a stretch, it's about to get a new lane anyway.
  @note_bend(across, point, longs)
  if inward > 0 { @check_bend(slot, k, longs) } else { @check_bend(across, twin, longs) }
}

// Checks that a parcel is still simple and counterclockwise, now that this piece's edge k is bent.
fn Editor.check_bend(edit self, slot: Slot, k: Int, longs: [Long]) fails Refusal | OutOfReach {
  claim @store.has_only_claimed_since(old @store)

  (sides, listed) = (@store.piece(slot).sides[..], @store.piece(slot).long)
  (bend, next) = (sides[k + 1].start, after(k + 1, sides.size))

  // The corner is in place already, so this is a move that goes nowhere.
  sweep = Sweep(sides[k].start, bend, bend, sides[next].start)
  if listed != nowhere { return @check_long(sweep, longs[listed.index()]) }
  if not sweep.keeps_sound(sides, k, next) { fail Refusal.would_overlap }
}
