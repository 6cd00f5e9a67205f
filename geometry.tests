import random
import ./model
import ./samples { at }

fn polygon_of(pairs: [(i32, i32)]) -> List<Point> { pairs.map(((x, y)) => Point { x, y }) }

test "area is positive counterclockwise, and negative clockwise" {
  triangle = polygon_of([(0, 0), (3, 0), (0, 1)])
  expect doubled_area(triangle) == 3 and doubled_area(triangle.reversed()) == -3
}

test "the largest square is measured exactly" {
  (low, high) = (i32.min_value(), i32.max_value())
  square = polygon_of([(low, low), (high, low), (high, high), (low, high)])
  expect is_simple(square)
  expect doubled_area(square) == i128(2) * 0xffff_ffff * 0xffff_ffff
}

test "a point that's exactly one unit from a segment in both x and y isn't near it" {
  expect not is_near_segment(at(3, 1), at(0, 0), at(4, 4))
  expect is_near_segment(at(2, 1), at(0, 0), at(3, 4))
  expect not is_near_segment(at(2, 1), at(0, 0), at(9, 0))
  expect not is_near_segment(at(10, 1), at(0, 0), at(9, 1))

  // This is the first of those again, nearly as long as can be. Then it's turned by a hair.
  (a, b) = (at(-2_000_000_000, -2_000_000_000), at(2_000_000_000, 2_000_000_000))
  expect not is_near_segment(at(a.x + 3, a.y + 1), a, b)
  expect is_near_segment(at(a.x + 3, a.y + 1), a, at(b.x + 1, b.y))
  expect not is_near_segment(at(a.x + 3, a.y + 1), a, at(b.x - 1, b.y))
}

test "the far corner of the largest box isn't near its diagonal" {
  (low, high) = (i32.min_value(), i32.max_value())
  expect not is_near_segment(at(low, high), at(low, low), at(high, high))
  expect is_near_segment(at(high - 1, high), at(low, low), at(high, high))
}

test "the model agrees on which points are near a short segment" {
  grid = List.filled_by(81, k => at(i32(k % 9 - 4), i32(k / 9 - 4)))
  for b in grid.filter(end => end != at(0, 0)) {
    for point in grid {
      expect is_near_segment(point, at(0, 0), b) == model.is_near(point, at(0, 0), b)
    }
  }
}

test "the model agrees on which points are near any segment" (a: Point, b: Point, share: u16) {
  if a == b { return }
  (x, y) = (a.x + (Int(b.x) - a.x) * share / 0xffff, a.y + (Int(b.y) - a.y) * share / 0xffff)
  for k in 0..25 {
    point = at(i32.of(x + k % 5 - 2) else continue, i32.of(y + k / 5 - 2) else continue)
    expect is_near_segment(point, a, b) == model.is_near(point, a, b)
  }
}

test "a simple polygon may have dents, and corners on a straight side" {
  expect is_simple(polygon_of([(0, 0), (2, 0), (4, 0), (4, 4), (2, 1), (0, 4)]))
}

test "a polygon that crosses or touches itself isn't simple" {
  expect not is_simple(polygon_of([(0, 0), (4, 4), (4, 0), (0, 4)]))
  expect not is_simple(polygon_of([(0, 0), (4, 0), (4, 4), (2, 0), (0, 4)]))
  expect not is_simple(polygon_of([(0, 0), (6, 0), (4, 0), (4, 4)]))
  expect not is_simple(polygon_of([(0, 0), (4, 0), (4, 0), (4, 4)]))
}

test "a star that goes twice around its middle isn't simple" {
  expect not is_simple(polygon_of([(0, 10), (-6, -8), (10, 3), (-10, 3), (6, -8)]))
}

test "a line or a point isn't a polygon" {
  expect not is_simple(polygon_of([(0, 0), (1, 1), (2, 2)]))
  expect not is_simple(polygon_of([(0, 0), (1, 1)]))
  expect not is_simple([])
}

test "the model agrees on which polygons are simple" (seed: Int) {
  var rng = random.new(seed)
  for _ in 0..100 {
    polygon =
      List.filled_by(rng.between(3, 7), _ => Point { x: i32(rng.below(5)), y: i32(rng.below(5)) })
    expect is_simple(polygon) == (model.is_proper(polygon) or model.is_proper(polygon.reversed()))
  }
}

test "a boundary with many corners in line is checked without comparing every pair" {
  var polygon = List.filled_by(50_000, k => Point { x: 0, y: i32(k) })
  polygon.push(Point { x: -5, y: 0 })
  expect is_simple(polygon)
  polygon[20_000].x = -5
  expect not is_simple(polygon)
}

// Each of these is simple, and has about 30,000 corners. Its sides are long and close together.
type Maze = comb | saw | spiral

fn Maze.corners(self) -> List<(Int, Int)> {
  match self {
    :comb => List
        .filled_by(7500, k => 4 * k)
        .flat_map(x => [(x, 0), (x, 90_000), (x + 2, 90_000), (x + 2, 0)].list())
      + [(30_000, -5), (0, -5)]
    :saw => List.filled_by(30_000, k => (90_000 * (k % 2), k)) + [(-5, 30_000), (-5, 0)]
    :spiral => spiral_wall(0) + spiral_wall(1).reversed()
  }
}

fn spiral_wall(offset: Int) -> List<(Int, Int)> {
  List
    .filled_by(3750, k => 4 * k + 4 + offset)
    .flat_map(r => [(r, 4 - r), (r, r), (-r, r), (-r, -r)].list())
}

// Comparing most pairs of sides would take minutes, and so run out of time.
test "a large boundary is judged promptly, whichever way its sides run" {
  (a, b, c, d) = each((1, 0, 0, 1), (0, 1, 1, 0), (1, 1, -1, 1), (-3, 7, 2, 5))
  var polygon =
    each(Maze.all).corners().map(((x, y)) => Point { x: i32(a * x + b * y), y: i32(c * x + d * y) })
  expect is_simple(polygon)

  polygon.swap(20_001, 20_009)
  expect not is_simple(polygon)
}

// Random corners seldom make a simple polygon, so this adds one at a time and keeps those that do.
test "the model agrees on winding polygons that are simple, or nearly" (seed: Int) {
  var rng = random.new(seed), polygon = polygon_of([(3, 3), (6, 3), (3, 6)])
  for _ in 0..150 {
    k = rng.below(polygon.size)
    (x, y) = (polygon[k].x + i32(rng.between(-3, 3)), polygon[k].y + i32(rng.between(-3, 3)))
    longer = polygon[..k] + [Point { x, y }] + polygon[k..]
    is_proper = model.is_proper(longer) or model.is_proper(longer.reversed())
    expect is_simple(longer) == is_proper and stays_clear(longer, group_size: 1) == is_proper
    if is_proper { polygon = longer }
  }
}
