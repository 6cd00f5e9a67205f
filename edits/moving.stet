// Moving a corner. If each parcel around it stays simple and counterclockwise, and the outline
// stays where it was, then the parcels still tile the same land, so no others have to be read.
part of editor

pub fn Editor.move_corner(edit self, move: Move, slot: Slot) fails Refusal {
  k = @store.piece(slot).sides.find_where(side => side.start == move.from) else fail :no_such_corner
  if move.from == move.to { return }
  start = @move_in_piece(move, slot, k)

  // Visit the parcels counterclockwise around the corner, until that comes back to the first.
  var left = start
  while left.incoming != nowhere {
    if left.incoming == slot { return }
    left = @move_in_piece(move, left.incoming, @store.piece(left.incoming).side_from(move.from))
  }

  // It reached the outline instead, so the rest are clockwise from the first.
  var right = start
  while right.outgoing != nowhere {
    right = @move_in_piece(move, right.outgoing, @store.piece(right.outgoing).side_from(move.from))
  }

  if not stays_on_outline(move, left.previous, right.next) { fail :changes_outline }
}

// One parcel's two edges at a corner: the points at their far ends, and the pieces across them.
data Wedge { previous: Point, next: Point, incoming: Slot, outgoing: Slot }

// Moves corner k of a piece, if its parcel stays simple and counterclockwise.
fn Editor.move_in_piece(edit self, move: Move, slot: Slot, k: Int) -> Wedge fails Refusal {
  sides = @store.piece(slot).sides[..]
  (previous, next) = (before(k, sides.size), after(k, sides.size))
  wedge = Wedge {
    previous: sides[previous].start,
    next: sides[next].start,
    incoming: sides[previous].across,
    outgoing: sides[k].across,
  }

  sweep = Sweep(wedge.previous, move, wedge.next)
  if sweep.folds() { fail :would_overlap }

  var at = next, outside = 0
  while at != previous {
    end = after(at, sides.size)
    (start_beyond, end_beyond) =
      (sweep.box.beyond(sides[at].start), sweep.box.beyond(sides[end].start))
    if start_beyond & end_beyond == 0 and sweep.clashes(sides[at].start, sides[end].start) {
      fail :would_overlap
    }

    outside |= end_beyond
    at = end
  }

  if outside == 0 and sweep.added_area() + piece.doubled_area(sides) <= 0 { fail :would_overlap }
  @store.move(slot, k, move.to)
  wedge
}

// A corner's move as one parcel sees it, between its corners `previous` and `next`.
//
// All of the land that changes hands is in `box`. So only an edge that reaches the box can be hit,
// and the parcel can only be turned inside out if all of its corners are in there.
data Sweep { previous: Point, from: Point, to: Point, next: Point, box: Bounds }

fn Sweep.new(previous: Point, move: Move, next: Point) -> Sweep {
  box = Bounds.of(previous, next).union(Bounds.of(move.from, move.to))
  Sweep { previous, from: move.from, to: move.to, next, box }
}

// Whether the two moved edges would run along each other.
fn Sweep.folds(self) -> Bool { geometry.doubles_back(@previous, @to, @next) }

// Whether a moved edge would meet the edge from `start` to `end`, which stays where it is, anywhere
// but at a corner that joins them.
fn Sweep.clashes(self, start: Point, end: Point) -> Bool {
  hits_incoming = if end == @previous {
    geometry.doubles_back(start, end, @to)
  } else {
    geometry.segments_meet(@previous, @to, start, end)
  }

  hits_incoming
    or if start == @next {
      geometry.doubles_back(@to, start, end)
    } else {
      geometry.segments_meet(@to, @next, start, end)
    }
}

// Returns twice the area that the parcel gains.
fn Sweep.added_area(self) -> i128 {
  geometry.turn(@previous, @to, @next) - geometry.turn(@previous, @from, @next)
}

// A corner of the outline, between the corners `a` and `b`, may only slide along a straight
// stretch.
fn stays_on_outline(move: Move, a: Point, b: Point) -> Bool {
  geometry.is_on_segment(move.from, a, b) and geometry.is_on_segment(move.to, a, b)
}
