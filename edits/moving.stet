// Moving a corner. If each parcel around it stays simple and counterclockwise, and the outline
// stays where it was, then the parcels still tile the same land, so no others have to be read.
part of editor

// `listed` is the slot that the directory has for the parcel. If that's a piece, it's claimed
// already.
pub fn Editor.move_corner(edit self, move: Move, listed: Slot, longs: [Long])
    fails Refusal | OutOfReach {
  // What one parcel gains along an edge, the parcel across it loses.
  claim if succeeds { @store.own_area() == old @store.own_area() }

  (slot, k) = @find_corner(listed, move.from, longs) else fail Refusal.no_such_corner
  if move.from == move.to { return }
  start = @move_in_parcel(move, slot, k, longs)

  // Visit the parcels counterclockwise around the corner, until that comes back to the first.
  var left = start
  while left.incoming != nowhere {
    invariant @store.own_area() == old @store.own_area() + gain(move, left.previous, start.next)

    if left.incoming == slot { return assert_adjoining(left, start) }
    neighbor = @move_in_neighbor(move, left.incoming, longs)
    assert_adjoining(left, neighbor)
    left = neighbor
  }

  // It reached the outline instead, so the rest are clockwise from the first.
  var right = start
  while right.outgoing != nowhere {
    invariant @store.own_area() == old @store.own_area() + gain(move, left.previous, right.next)

    neighbor = @move_in_neighbor(move, right.outgoing, longs)
    assert_adjoining(neighbor, right)
    right = neighbor
  }

  if not stays_on_outline(move, left.previous, right.next) { fail Refusal.changes_outline }
}

// What the land between the edges from `previous` and to `next` gains by a move.
spec fn gain(move: Move, previous: Point, next: Point) -> Int {
  swept(previous, move.from, move.to) - swept(next, move.from, move.to)
}

// `second` is the next wedge counterclockwise, so its outgoing edge is the twin of the incoming
// one.
inline fn assert_adjoining(first: Wedge, second: Wedge) {
  if first.previous != second.next { panic("an edge has its twin") }
}

// Returns the piece and the side of a parcel's edge that starts at this point.
fn Editor.find_corner(edit self, listed: Slot, point: Point, longs: [Long]) -> (Slot, Int)?
    fails OutOfReach {
  claim @store.own_area() == old @store.own_area()

  if not listed.is_long() {
    return (listed, try ring.find_corner(@store.piece(listed).sides, point))
  }

  parcel = longs[listed.index()]
  @store.effort += parcel.boxes.size
  for position, box in parcel.boxes {
    if not box.has(point) { continue }
    slot = parcel.stretches[position]
    @store.claim(slot)
    if ring.find_corner(@store.piece(slot).edges(), point) is some(k) { return (slot, k) }
  }

  none
}

inline fn Editor.move_in_neighbor(edit self, move: Move, slot: Slot, longs: [Long]) -> Wedge
    fails Refusal | OutOfReach {
  @store.claim(slot)
  @move_in_parcel(move, slot, @store.piece(slot).side_from(move.from), longs)
}

// Moves corner k of a piece, if its parcel stays simple and counterclockwise.
fn Editor.move_in_parcel(edit self, move: Move, slot: Slot, k: Int, longs: [Long]) -> Wedge
    fails Refusal | OutOfReach {
  claim if succeeds {
    @store.own_area() == old @store.own_area() + gain(move, result.previous, result.next)
  }

  listed = @store.piece(slot).long
  if listed == nowhere { return @move_in_piece(move, slot, k) }

  parcel = longs[listed.index()]
  position = parcel.position_of(slot)
  if k < @store.piece(slot).edges().size { return @move_in_stretch(move, parcel, position, k) }
  @move_in_stretch(move, parcel, after(position, parcel.stretches.size), 0)
}

// One parcel's two edges at a corner: the points at their far ends, and the pieces across them.
data Wedge { previous: Point, next: Point, incoming: Slot, outgoing: Slot }

inline fn Editor.move_in_piece(edit self, move: Move, slot: Slot, k: Int) -> Wedge
    fails Refusal | OutOfReach {
  sides = @store.piece(slot).sides[..]
  (previous, next) = (before(k, sides.size), after(k, sides.size))
  wedge = Wedge {
    previous: sides[previous].start,
    next: sides[next].start,
    incoming: sides[previous].across,
    outgoing: sides[k].across,
  }

  sweep = Sweep(wedge.previous, move.from, move.to, wedge.next)
  if not sweep.keeps_sound(sides, previous, next) { fail Refusal.would_overlap }
  @store.move(slot, k, move.from, move.to)
  wedge
}

fn Editor.move_in_stretch(edit self, move: Move, parcel: Long, position: Int, k: Int) -> Wedge
    fails Refusal | OutOfReach {
  claim if succeeds {
    @store.own_area() == old @store.own_area() + gain(move, result.previous, result.next)
  }

  // A stretch's first corner is also where the one before it ends.
  earlier = if k > 0 { position } else { before(position, parcel.stretches.size) }
  (slot, earlier_slot) = (parcel.stretches[position], parcel.stretches[earlier])
  @store.claim(slot)
  @store.claim(earlier_slot)
  previous = if k > 0 { k - 1 } else { @store.piece(earlier_slot).sides.size - 2 }
  (incoming, sides) = (@store.piece(earlier_slot).sides[previous], @store.piece(slot).sides[..])
  wedge = Wedge {
    previous: incoming.start,
    next: sides[k + 1].start,
    incoming: incoming.across,
    outgoing: sides[k].across,
  }

  is_chained = @store.piece(slot).is_stretch()
    and @store.piece(earlier_slot).is_stretch()
    and (k > 0 or slot != earlier_slot)
  if not is_chained { panic("a long parcel is a chain of stretches") }

  @check_long(Sweep(wedge.previous, move.from, move.to, wedge.next), parcel)
  @store.move(slot, k, move.from, move.to)
  @note_moved_corner(parcel, position, move.to)
  if k == 0 {
    @store.move(earlier_slot, previous + 1, move.from, move.to)
    @note_moved_corner(parcel, earlier, move.to)
  }

  wedge
}

// A corner of the outline, between the corners `a` and `b`, may only slide along a straight
// stretch.
fn stays_on_outline(move: Move, a: Point, b: Point) -> Bool {
  claim if result { gain(move, a, b) == 0 }

  geometry.is_on_segment(move.from, a, b) and geometry.is_on_segment(move.to, a, b)
}
