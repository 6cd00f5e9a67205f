// An edit's copy of one parcel's boundary, and the tests that splits and merges make on it.
import ./geometry { Point, after, before, turn }
import ./piece { Slot }

// A side, with the piece that it was read from. That's the piece that its twin links to.
pub data Edge { start: Point, across: Slot, home: Slot }

pub fn find_corner(ring: [Edge], point: Point) -> Int? {
  ring.find_where(edge => edge.start == point)
}

// Returns a side that the point is on.
pub fn find_side(ring: [Edge], point: Point) -> Int? {
  for k, edge in ring {
    if geometry.is_on_segment(point, edge.start, ring[after(k, ring.size)].start) { return k }
  }

  none
}

// Appends the edges from corner `first` around to corner `last`.
pub inline fn copy_run(ring: [Edge], first: Int, last: Int, edit out: List<Edge>) {
  var k = first
  while k != last {
    out.push(ring[k])
    k = after(k, ring.size)
  }
}

// Whether the segment between two corners is strictly inside the ring, apart from its ends.
pub fn is_diagonal(ring: [Edge], from: Int, to: Int) -> Bool {
  (a, b) = (ring[from].start, ring[to].start)
  if not heads_inside(ring, from, b) { return false }

  for k in 0..ring.size {
    end = after(k, ring.size)
    if k == from or k == to or end == from or end == to { continue }
    if geometry.segments_meet(a, b, ring[k].start, ring[end].start) { return false }
  }

  true
}

// Whether a line from corner k toward the target starts out strictly inside the ring.
fn heads_inside(ring: [Edge], k: Int, target: Point) -> Bool {
  (previous, next) = (ring[before(k, ring.size)].start, ring[after(k, ring.size)].start)
  is_left_of_incoming = turn(previous, ring[k].start, target) > 0
  is_left_of_outgoing = turn(ring[k].start, next, target) > 0
  if turn(previous, ring[k].start, next) >= 0 {
    is_left_of_incoming and is_left_of_outgoing
  } else {
    is_left_of_incoming or is_left_of_outgoing
  }
}

// Up to this many pairs of corners, comparing them all is faster than hashing.
const most_pairs_to_compare = 2048

// Whether any corner is in both runs.
pub fn share_a_corner(first: [Edge], second: [Edge]) -> Bool {
  if first.size * second.size > most_pairs_to_compare {
    (fewer, more) = if first.size < second.size { (first, second) } else { (second, first) }
    corners = Set.of(fewer.map(edge => edge.start))
    return more.any(edge => corners.has(edge.start))
  }

  first.any(edge => find_corner(second, edge.start) is not none)
}
