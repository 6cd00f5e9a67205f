// Why `is_near_segment` is exact. Both halves are about the point that's `t / whole` of the way
// from a to b, which needn't be a whole-number one.
part of geometry

// If any point of the segment is less than one unit away, the answer is yes.
pub proof fn no_near_segment_is_missed(point: Point, a: Point, b: Point, t: Int, whole: Int) {
  require a != b, is_within_one_unit(point, a, b, t, whole)

  claim is_near_segment(point, a, b)

  (x, y) = (gap(point.x, a.x, b.x, t, whole), gap(point.y, a.y, b.y, t, whole))
  is_in_range(point.x, a.x, b.x, t, whole, y)
  is_in_range(point.y, a.y, b.y, t, whole, x)
  turn_is_small(b.x - a.x, b.y - a.y, x, y, whole, turn(a, b, point))
}

// If the answer is yes, the foot of the perpendicular is such a point.
pub proof fn no_far_segment_is_near(point: Point, a: Point, b: Point) {
  require is_near_segment(point, a, b)

  claim is_within_one_unit(point, a, b, dot(a, b, point), dot(a, b, b))

  (t, whole, offset) = (dot(a, b, point), dot(a, b, b), turn(a, b, point))
  (x, y) = (gap(point.x, a.x, b.x, t, whole), gap(point.y, a.y, b.y, t, whole))
  foot_is_near(b.x - a.x, b.y - a.y, x, y, whole, offset)
}

spec fn is_within_one_unit(point: Point, a: Point, b: Point, t: Int, whole: Int) -> Bool {
  (x, y) = (gap(point.x, a.x, b.x, t, whole), gap(point.y, a.y, b.y, t, whole))
  0 <= t <= whole and x * x + y * y < whole * whole
}

// The dot product of the lines from a to b and from a to c.
spec fn dot(a: Point, b: Point, c: Point) -> Int {
  (b.x - a.x) * (c.x - a.x) + (b.y - a.y) * (c.y - a.y)
}

// This is `whole` times the way from p to the number that's `t / whole` of the way from a to b.
spec fn gap(p: Int, a: Int, b: Int, t: Int, whole: Int) -> Int { blend(a, b, t, whole) - p * whole }

proof fn is_in_range(p: Int, a: Int, b: Int, t: Int, whole: Int, other: Int) {
  require 0 <= t <= whole
  require gap(p, a, b, t, whole) * gap(p, a, b, t, whole) + other * other < whole * whole

  claim min(a, b) <= p <= max(a, b)

  is_less_by_squares(gap(p, a, b, t, whole), whole)
}

proof fn is_less_by_squares(n: Int, limit: Int) {
  require limit >= 0, n * n < limit * limit

  claim -limit < n < limit
}

// No way to the line is shorter than the perpendicular.
proof fn turn_is_small(dx: Int, dy: Int, x: Int, y: Int, whole: Int, offset: Int) {
  require dx != 0 or dy != 0
  require x * x + y * y < whole * whole, dy * x - dx * y == whole * offset

  claim offset * offset < dx * dx + dy * dy

  (across, along, length) = (dy * x - dx * y, dx * x + dy * y, dx * dx + dy * dy)

  // This is Pythagoras, on the parts of (x, y) that run across the line and along it.
  prove across * across + along * along == length * (x * x + y * y)
  cancels(offset * offset, length, x * x + y * y, whole * whole, along * along)
}

proof fn cancels(m: Int, n: Int, less: Int, more: Int, rest: Int) {
  require n > 0, 0 <= less < more, rest >= 0, m * more + rest == n * less

  claim m < n
}

proof fn foot_is_near(dx: Int, dy: Int, x: Int, y: Int, whole: Int, offset: Int) {
  require x == dy * offset, y == -dx * offset, whole == dx * dx + dy * dy, offset * offset < whole

  claim x * x + y * y < whole * whole
}
