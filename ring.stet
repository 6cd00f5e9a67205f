// The tests that splits and merges make on a parcel's boundary, which is a *ring* of edges.
import ./geometry { Bounds, Point, after, before, side_of }
import ./proofs/area

pub trait Cornered {
  corner(self) -> Point
    claim never panics
    claim terminates
}

pub inline fn find_corner<T: Cornered>(ring: [T], point: Point) -> Int? {
  ring.find_where(edge => edge.corner() == point)
}

// An end of a cut. It's the corner that `edge` starts at, or else a new one for that edge.
pub data End { point: Point, edge: Int, is_new: Bool }

pub inline fn find_end<T: Cornered>(ring: [T], point: Point) -> End? {
  spec is_on_boundary = any k in 0..ring.size { is_on_edge(ring, k, point) }

  // A point of the boundary is given an edge that it's on, however near it is to another.
  claim if is_on_boundary { result is some(end) and is_on_edge(ring, end.edge, point) }

  // Any other is given the only edge that it's near, or none if there's no such edge.
  claim every k in 0..ring.size {
    is_on_boundary or (result?.edge == k) == is_only_near_edge(ring, k, point)
  }

  claim if result is some(end) {
    end.point == point
      and 0 <= end.edge < ring.size
      and end.is_new == (ring[end.edge].corner() != point)
  }

  if find_corner(ring, point) is some(edge) { return End { point, edge, is_new: false } }
  End { point, edge: try (find_side(ring, point) else find_near_side(ring, point)), is_new: true }
}

spec fn is_on_edge<T: Cornered>(ring: [T], k: Int, point: Point) -> Bool {
  0 <= k < ring.size
    and geometry.is_on_segment(point, ring[k].corner(), ring[after(k, ring.size)].corner())
}

spec fn is_near_edge<T: Cornered>(ring: [T], k: Int, point: Point) -> Bool {
  0 <= k < ring.size
    and geometry.is_near_segment(point, ring[k].corner(), ring[after(k, ring.size)].corner())
}

spec fn is_only_near_edge<T: Cornered>(ring: [T], k: Int, point: Point) -> Bool {
  is_near_edge(ring, k, point)
    and every i in 0..ring.size { i == k or not is_near_edge(ring, i, point) }
}

// Returns an edge that the point is on.
fn find_side<T: Cornered>(ring: [T], point: Point) -> Int? {
  for k, edge in ring {
    (start, end) = (edge.corner(), ring[after(k, ring.size)].corner())
    if side_of(start, end, point) == 0 and Bounds.of(start, end).has(point) { return k }
  }

  none
}

// Returns the edge that the point is near, if there's just one.
fn find_near_side<T: Cornered>(ring: [T], point: Point) -> Int? {
  claim every k in 0..ring.size { (result == k) == is_only_near_edge(ring, k, point) }
  claim if result is some(k) { is_near_edge(ring, k, point) }

  var found: Int? = none
  for k, edge in ring {
    invariant every i in 0..k { is_near_edge(ring, i, point) == (found == i) }
    invariant if found is some(i) { 0 <= i < k }

    if geometry.is_near_segment(point, edge.corner(), ring[after(k, ring.size)].corner()) {
      if found is some(earlier) {
        prove is_near_edge(ring, earlier, point) and is_near_edge(ring, k, point)
        return none
      }

      found = k
    }
  }

  found
}

// Some edges in a row, which may go on past the end of a ring to its start.
pub data Run { first: Int, size: Int }

// Returns the edges from corner `first` around to corner `last`.
pub fn Run.between(first: Int, last: Int, ring_size: Size) -> Run {
  Run { first, size: last - first + ring_size * Int(last < first) }
}

// Returns where the run ends, if it's shorter than its ring.
pub spec fn Run.last(self, ring_size: Int) -> Int {
  @first + @size - if @first + @size >= ring_size { ring_size } else { 0 }
}

pub spec fn Run.is_part_of(self, ring_size: Int) -> Bool {
  0 <= @first < ring_size and 0 < @size < ring_size
}

// Returns where the run's edge k is in the ring.
pub inline fn Run.at(self, k: Int, ring_size: Size) -> Int {
  @first + k - ring_size * Int(@first + k >= ring_size)
}

// Whether the segment between two corners is strictly inside the ring, apart from its ends.
pub fn is_diagonal<T: Cornered>(ring: [T], from: Int, to: Int) -> Bool {
  claim if result { from != to and 0 <= from < ring.size and 0 <= to < ring.size }

  (a, b) = (ring[from].corner(), ring[to].corner())
  (previous, next) = (ring[before(from, ring.size)].corner(), ring[after(from, ring.size)].corner())
  if not heads_inside(previous, a, next, b) { return false }

  // Most edges lie wholly on one side of the cut's line.
  var start = ring[ring.size - 1].corner(), start_side = side_of(a, b, start)
  for edge in ring {
    end = edge.corner()
    end_side = side_of(a, b, end)
    is_adjoining = (start == a) | (start == b) | (end == a) | (end == b)
    if (start_side * end_side <= 0) & (not is_adjoining)
        and geometry.segments_meet(a, b, start, end) {
      return false
    }

    (start, start_side) = (end, end_side)
  }

  true
}

// Whether a line from a corner toward the target starts out strictly inside the ring. It has to be
// left of both of the corner's edges, or of either if the corner is a dent.
inline fn heads_inside(previous: Point, corner: Point, next: Point, target: Point) -> Bool {
  is_dent = side_of(previous, corner, next) < 0
  Int(side_of(previous, corner, target) > 0) + Int(side_of(corner, next, target) > 0) + Int(is_dent)
    >= 2
}

// Returns the edges that two rings keep when they're joined, or none if together they'd surround
// something. `shared_edge` is any edge of `first` whose twin is in `second`.
pub fn join<T: Cornered>(first: [T], second: [T], shared_edge: Int) -> (Run, Run)? {
  // The runs make one ring, with the area of both.
  claim if result is some((kept, gained)) {
    (last, other_last) = (kept.last(first.size), gained.last(second.size))
    kept.is_part_of(first.size)
      and gained.is_part_of(second.size)
      and first[last].corner() == second[gained.first].corner()
      and second[other_last].corner() == first[kept.first].corner()
      and area.between(first, kept.first, last) + area.between(second, gained.first, other_last)
        == area.inside(first) + area.inside(second)
  }

  (size, other_size) = (first.size, second.size)

  // The edges that they share go from `start` to `end` in `first`, and the opposite way in
  // `second`.
  var start = shared_edge, end = after(start, size)
  var other_end = find_corner(second, first[start].corner()) else panic("an edge has its twin")
  var other_start = before(other_end, other_size)
  if first[end].corner() != second[other_start].corner() { panic("an edge has its twin") }
  assert_partial(start, end, other_start, other_end)
  while first[before(start, size)].corner() == second[after(other_end, other_size)].corner() {
    invariant are_twins(first, start, end, second, other_start, other_end)

    (start, other_end) = (before(start, size), after(other_end, other_size))
    assert_partial(start, end, other_start, other_end)
  }

  while first[after(end, size)].corner() == second[before(other_start, other_size)].corner() {
    invariant are_twins(first, start, end, second, other_start, other_end)

    (end, other_start) = (after(end, size), before(other_start, other_size))
    assert_partial(start, end, other_start, other_end)
  }

  (kept, other_kept) =
    (Run.between(end, start, size), Run.between(other_end, other_start, other_size))
  if meet_again(first, kept, second, other_kept) { return none }
  (kept, other_kept)
}

inline fn assert_partial(start: Int, end: Int, other_start: Int, other_end: Int) {
  if start == end or other_start == other_end {
    panic("no parcel shares its whole boundary with one other")
  }
}

// Whether parts of two rings run opposite ways between the same two corners, and their shares of
// the area cancel out.
spec fn are_twins<T: Cornered>(
  first: [T],
  start: Int,
  end: Int,
  second: [T],
  other_start: Int,
  other_end: Int,
) -> Bool {
  0 <= start < first.size
    and 0 <= end < first.size
    and start != end
    and 0 <= other_start < second.size
    and 0 <= other_end < second.size
    and other_start != other_end
    and first[start].corner() == second[other_end].corner()
    and first[end].corner() == second[other_start].corner()
    and area.between(first, start, end) + area.between(second, other_start, other_end) == 0
}

// Whether two runs have a corner in common, apart from their ends.
inline fn meet_again<T: Cornered>(first: [T], run: Run, second: [T], other_run: Run) -> Bool {
  if run.size * other_run.size > most_pairs_to_compare {
    corners = Set.of(List.filled_by(run.size - 1, k => first[run.at(k + 1, first.size)].corner()))
    for k in 1..other_run.size {
      if corners.has(second[other_run.at(k, second.size)].corner()) { return true }
    }

    return false
  }

  // Each corner sets one bit of a filter, so that few have to be searched for.
  var filter: u64 = 0
  for k in 1..run.size { filter |= filter_bit(first[run.at(k, first.size)].corner()) }
  for k in 1..other_run.size {
    corner = second[other_run.at(k, second.size)].corner()
    if filter & filter_bit(corner) != 0 and find_corner(first, corner) is not none { return true }
  }

  false
}

// Up to this many pairs of corners, searching is faster than a Set.
const most_pairs_to_compare = 2048

inline fn filter_bit(point: Point) -> u64 {
  u64(1) << ((u32.wrap(point.x) *% 0x9e37_79b1 +% u32.wrap(point.y) *% 0x85eb_ca6b) >> 26)
}
