// Why the tests on segments and boxes can be trusted.
part of geometry

// `segments_meet` never misses a point that two segments share, even between whole numbers. The
// point is `t / whole` of the way from a to b, and `u / whole` of the way from c to d.
pub proof fn no_crossing_is_missed(
  a: Point,
  b: Point,
  c: Point,
  d: Point,
  t: Int,
  u: Int,
  whole: Int,
) {
  require 0 <= t <= whole, 0 <= u <= whole, whole > 0
  require blend(a.x, b.x, t, whole) == blend(c.x, d.x, u, whole)
  require blend(a.y, b.y, t, whole) == blend(c.y, d.y, u, whole)

  claim segments_meet(a, b, c, d)

  ranges_overlap(a.x, b.x, c.x, d.x, t, u, whole)
  ranges_overlap(a.y, b.y, c.y, d.y, t, u, whole)
  straddles(a, b, c, d, t, u, whole)
  straddles(c, d, a, b, u, t, whole)
}

// The shortcut by `beyond` passes over an edge just when the edge's own box misses this one.
pub proof fn beyond_is_exact(box: Bounds, a: Point, b: Point) {
  claim (box.beyond(a) & box.beyond(b) == 0) == box.meets(Bounds.of(a, b))
}

// This is `whole` times the number that's `t / whole` of the way from p to q.
spec fn blend(p: Int, q: Int, t: Int, whole: Int) -> Int { p * (whole - t) + q * t }

proof fn ranges_overlap(a: Int, b: Int, c: Int, d: Int, t: Int, u: Int, whole: Int) {
  require 0 <= t <= whole, 0 <= u <= whole, whole > 0
  require blend(a, b, t, whole) == blend(c, d, u, whole)

  claim min(a, b) <= max(c, d) and min(c, d) <= max(a, b)
}

// If the segments share a point, c and d aren't both to one side of the line from a to b.
proof fn straddles(a: Point, b: Point, c: Point, d: Point, t: Int, u: Int, whole: Int) {
  require 0 <= t <= whole, 0 <= u <= whole, whole > 0
  require blend(a.x, b.x, t, whole) == blend(c.x, d.x, u, whole)
  require blend(a.y, b.y, t, whole) == blend(c.y, d.y, u, whole)

  claim side_of(a, b, c) * side_of(a, b, d) <= 0

  // The shared point is on the line, and its turn is a blend of theirs.
  prove blend(turn(a, b, c), turn(a, b, d), u, whole) == 0
}
