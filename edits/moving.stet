// Moving a corner. If each parcel around it stays simple and counterclockwise, and the outline
// stays where it was, then the parcels still tile the same land, so no others have to be read.
part of editor

fn Editor.move_corner(edit self, move: Move) fails Refusal | S.Failure {
  @load_parcel(move.parcel)
  k = @ring.points.find(move.from) else fail Refusal.no_such_corner
  (first, corner) = (@ring.ids[k], @ring.edges[k].corner)

  @write(:corner(corner, move.to))
  @ring.points[k] = move.to
  start = @check_wedge(k)

  // Visit the parcels counterclockwise around the corner, until that comes back to the first.
  var left = start
  while left.incoming_twin is some(outgoing) {
    if outgoing == first { return }
    @load_ring(outgoing)
    left = @check_wedge(0)
  }

  // It reached the outline instead, so the rest are clockwise from the first.
  var right = start
  while right.outgoing_twin is some(incoming) {
    @load_ring(incoming)
    right = @check_wedge(1)
  }

  if not stays_on_outline(move, left.previous, right.next) { fail Refusal.changes_outline }
}

// One parcel's two sides at a corner: the points at their far ends, and the edges across them.
data Wedge { previous: Point, next: Point, incoming_twin: EdgeId?, outgoing_twin: EdgeId? }

// Checks that the ring is still a parcel now that its corner k has moved.
fn Editor.check_wedge(self, k: Int) -> Wedge fails Refusal {
  if not geometry.is_sound_after_move(@ring.points, k) { fail :would_overlap }

  previous = before(k, @ring.size())
  Wedge {
    previous: @ring.points[previous],
    next: @ring.points[after(k, @ring.size())],
    incoming_twin: @ring.edges[previous].twin,
    outgoing_twin: @ring.edges[k].twin,
  }
}

// A corner of the outline, between the corners `a` and `b`, may only slide along a straight
// stretch.
fn stays_on_outline(move: Move, a: Point, b: Point) -> Bool {
  move.from == move.to
    or (geometry.is_on_segment(move.from, a, b) and geometry.is_on_segment(move.to, a, b))
}
