// Exact tests on points and polygons. A polygon is a list of its corners, and its side k runs from
// corner k to the next one. Products are taken in 128 bits, so no coordinate is too large.
part proofs/crossing, proofs/nearness, scan_line

import ./proofs/area { share }
import ./ring { Cornered }

// x grows to the east, and y to the north.
pub data Point { x: i32, y: i32 }

Point is Ordered

// Returns a number that's in the same order as the points are, and is quicker to compare.
pub fn Point.rank(self) -> Int { Int(@x) * (1 << 32) + (Int(@y) - i32.min_value()) }

pub Point is Cornered {
  fn corner(self) -> Point { self }
}

// Returns twice the area of the triangle. It's positive if c is left of the line from a to b.
pub fn turn(a: Point, b: Point, c: Point) -> i128 {
  claim result == share(a, b) + share(b, c) + share(c, a)

  i128(Int(b.x) - a.x) * i128(Int(c.y) - a.y) - i128(Int(b.y) - a.y) * i128(Int(c.x) - a.x)
}

// Returns an edge's share of twice the area on its left.
pub fn edge_share(a: Point, b: Point) -> i128 { i128(Int(a.x) * b.y) - Int(b.x) * a.y }

// Returns 1 if c is left of the line from a to b, -1 if it's right of it, and 0 if it's on it.
pub inline fn side_of(a: Point, b: Point, c: Point) -> Int {
  claim result == Int(turn(a, b, c) > 0) - Int(turn(a, b, c) < 0)

  (left, right) =
    (i128(Int(b.x) - a.x) * i128(Int(c.y) - a.y), i128(Int(b.y) - a.y) * i128(Int(c.x) - a.x))
  Int(left > right) - Int(left < right)
}

// Returns twice the area, which is always a whole number. It's negative for a clockwise polygon.
pub fn doubled_area(polygon: [Point]) -> i128 {
  claim result == area.inside(polygon)

  var total: i128 = 0
  for k in 2..polygon.size {
    invariant polygon.size < 2
      or total == area.up_to(polygon, k - 1) + share(polygon[k - 1], polygon[0])

    total += turn(polygon[0], polygon[k - 1], polygon[k])
  }

  total
}

// These two step around a polygon of `size` corners.
pub fn after(k: Int, size: Size) -> Int { (k + 1) * Int(k + 1 != size) }

pub fn before(k: Int, size: Size) -> Int { k - 1 + size * Int(k == 0) }

// Whether the point is on the segment from a to b, counting its ends.
pub fn is_on_segment(point: Point, a: Point, b: Point) -> Bool {
  Bounds.of(a, b).has(point) and turn(a, b, point) == 0
}

// Whether some point of the segment between two different points is less than one unit from this
// one in x, and also in y. That is, whether it passes through the square around the point.
//
// A whole-number point outside the segment's box is too far. For one inside it, the square's
// corners have to lie on both sides of the line.
pub fn is_near_segment(point: Point, a: Point, b: Point) -> Bool {
  claim never panics

  Bounds.of(a, b).has(point) and turn(a, b, point).abs() < turn_per_unit(a, b)
}

// Returns the most that `turn(a, b, c)` changes if c moves by one unit in x and one in y.
pub fn turn_per_unit(a: Point, b: Point) -> Int { (Int(b.x) - a.x).abs() + (Int(b.y) - a.y).abs() }

// A box that's square to the axes, and includes its border.
pub data Bounds { west: i32, east: i32, south: i32, north: i32 }

pub fn Bounds.of(a: Point, b: Point) -> Bounds {
  Bounds { west: min(a.x, b.x), east: max(a.x, b.x), south: min(a.y, b.y), north: max(a.y, b.y) }
}

pub fn Bounds.width(self) -> Int { Int(@east) - @west }
pub fn Bounds.height(self) -> Int { Int(@north) - @south }
pub fn Bounds.length(self) -> Int { max(@width(), @height()) }

pub fn Bounds.union(self, other: Bounds) -> Bounds {
  Bounds {
    west: min(@west, other.west),
    east: max(@east, other.east),
    south: min(@south, other.south),
    north: max(@north, other.north),
  }
}

// Returns the box with a margin all around, as far as there are coordinates for it.
pub fn Bounds.widened(self, margin: Int) -> Bounds {
  require margin >= 0

  Bounds {
    west: i32(max(@west - margin, i32.min_value())),
    east: i32(min(@east + margin, i32.max_value())),
    south: i32(max(@south - margin, i32.min_value())),
    north: i32(min(@north + margin, i32.max_value())),
  }
}

pub spec fn Bounds.holds(self, point: Point) -> Bool {
  @west <= point.x <= @east and @south <= point.y <= @north
}

pub fn Bounds.has(self, point: Point) -> Bool {
  claim result == @holds(point)

  @meets(Bounds.of(point, point))
}

// Returns how far the box would have to be widened to hold the point.
pub fn Bounds.distance_to(self, point: Point) -> Int {
  (x, y) = (Int(point.x), Int(point.y))
  max(max(max(@west - x, x - @east), max(@south - y, y - @north)), 0)
}

pub fn Bounds.meets(self, other: Bounds) -> Bool {
  claim every point: Point {
    if @holds(point) and other.holds(point) { result }
  }

  (@west <= other.east) & (other.west <= @east) & (@south <= other.north) & (other.south <= @north)
}

// Returns a bit for each of the box's four borders that the point lies beyond. A segment misses the
// box if its ends have a bit in common.
pub fn Bounds.beyond(self, point: Point) -> Int {
  Int(point.x < @west)
    + 2 * Int(point.x > @east)
    + 4 * Int(point.y < @south)
    + 8 * Int(point.y > @north)
}

// Whether the segments from a to b and from c to d have any point in common.
pub fn segments_meet(a: Point, b: Point, c: Point, d: Point) -> Bool {
  Bounds.of(a, b).meets(Bounds.of(c, d))
    and (side_of(a, b, c) * side_of(a, b, d) <= 0) & (side_of(c, d, a) * side_of(c, d, b) <= 0)
}

// Whether a path through the three points stands still or runs back over itself.
pub fn doubles_back(a: Point, b: Point, c: Point) -> Bool {
  is_on_segment(c, a, b) or is_on_segment(a, b, c)
}

// Whether the polygon has at least three corners, and never crosses or touches itself.
pub fn is_simple(polygon: [Point]) -> Bool {
  polygon.size >= 3 and (circles_its_middle(polygon) or stays_clear(polygon))
}

// Whether the boundary goes exactly once around its middle, and never turns back. Then it's simple,
// and most parcels are like that.
fn circles_its_middle(polygon: [Point]) -> Bool {
  var sum_x: i128 = 0, sum_y: i128 = 0
  for corner in polygon { (sum_x, sum_y) = (sum_x + corner.x, sum_y + corner.y) }
  middle = Point { x: i32(sum_x / polygon.size), y: i32(sum_y / polygon.size) }

  var leftward = 0, rightward = 0, rises = 0, start = polygon[polygon.size - 1]
  for end in polygon {
    swept = turn(middle, start, end)
    leftward += Int(swept > 0)
    rightward += Int(swept < 0)
    rises += Int((start.y <= middle.y) & (end.y > middle.y))
    start = end
  }

  rises == 1 and max(leftward, rightward) == polygon.size
}
