// Why `is_near_segment` is exact. Both halves are about the point that's `t / whole` of the way
// from a to b, which needn't be a whole-number one.
part of geometry

// If any point of the segment is less than one unit away in both x and y, the answer is yes.
pub proof fn no_near_segment_is_missed(point: Point, a: Point, b: Point, t: Int, whole: Int) {
  require a != b, is_within_one_unit(point, a, b, t, whole)

  claim is_near_segment(point, a, b)

  (x, y) = (gap(point.x, a.x, b.x, t, whole), gap(point.y, a.y, b.y, t, whole))
  is_in_range(point.x, a.x, b.x, t, whole)
  is_in_range(point.y, a.y, b.y, t, whole)
  turn_is_small(b.x - a.x, b.y - a.y, x, y, whole, turn(a, b, point))
}

// If the answer is yes, there's such a point. It's the one that's as far off in x as in y.
pub proof fn no_far_segment_is_near(point: Point, a: Point, b: Point) {
  require is_near_segment(point, a, b)

  claim is_within_one_unit(point, a, b, steps(a, point), steps(a, b))

  (t, whole, offset) = (steps(a, point), steps(a, b), turn(a, b, point))

  // It's off by the turn over `whole`, both ways.
  prove gap(point.x, a.x, b.x, t, whole).abs() == offset.abs()
  prove gap(point.y, a.y, b.y, t, whole).abs() == offset.abs()
}

spec fn is_within_one_unit(point: Point, a: Point, b: Point, t: Int, whole: Int) -> Bool {
  (x, y) = (gap(point.x, a.x, b.x, t, whole), gap(point.y, a.y, b.y, t, whole))
  0 <= t <= whole and x.abs() < whole and y.abs() < whole
}

// How far it is from a to b, going along x and then along y.
spec fn steps(a: Point, b: Point) -> Int { (Int(b.x) - a.x).abs() + (Int(b.y) - a.y).abs() }

// This is `whole` times the way from p to the number that's `t / whole` of the way from a to b.
spec fn gap(p: Int, a: Int, b: Int, t: Int, whole: Int) -> Int { blend(a, b, t, whole) - p * whole }

proof fn is_in_range(p: Int, a: Int, b: Int, t: Int, whole: Int) {
  require 0 <= t <= whole, gap(p, a, b, t, whole).abs() < whole

  claim min(a, b) <= p <= max(a, b)
}

proof fn turn_is_small(dx: Int, dy: Int, x: Int, y: Int, whole: Int, offset: Int) {
  require dx != 0 or dy != 0
  require x.abs() < whole, y.abs() < whole, dy * x - dx * y == whole * offset

  claim offset.abs() < dx.abs() + dy.abs()
}
