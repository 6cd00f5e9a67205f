// A box fits slanted sides badly. A long one's box can hold a whole road, and a stretch's box can
// reach across it. So in a parcel with such a side, each stretch also has a *lane*, which runs the
// way that it does.
import ./geometry { Bounds, Point, turn, turn_per_unit }
import ./piece { Side }

// The points that are within `reach` of some point of the segment from `from` to `to`, in both x
// and y.
pub data Lane { from: Point, to: Point, reach: Int }

// This leaves room for a bend or two. Any more could reach across a narrow road.
const margin = 2

// Returns a lane that holds all of a stretch's corners. It runs the way that the stretch's ends do,
// but down its middle, so that a bay on one side of a road doesn't widen it toward the other.
pub fn Lane.new(sides: [Side]) -> Lane {
  claim every side in sides { result.has(side.start) }

  (first, last) = (sides[0].start, sides[sides.size - 1].start)
  var left = 0, right = 0
  for side in sides {
    off = distance(first, last, side.start)
    if turn(first, last, side.start) > 0 { left = max(left, off) } else { right = max(right, off) }
  }

  shift = (left - right) / 2
  (east, north) = (shift * (Int(first.y) - last.y).sign(), shift * (Int(last.x) - first.x).sign())

  // At the edge of the plane there may be no room to shift it.
  (from, to) = match (shifted(first, east, north), shifted(last, east, north)) {
    (some(start), some(end)) => (start, end)
    else => (first, last)
  }

  var reach = 0
  for side in sides { reach = max(reach, distance(from, to, side.start)) }
  Lane { from, to, reach: reach + margin }
}

fn shifted(point: Point, east: Int, north: Int) -> Point? {
  Point { x: try i32.of(point.x + east), y: try i32.of(point.y + north) }
}

// Returns the least reach that a lane between two different points needs to hold a third.
fn distance(from: Point, to: Point, point: Point) -> Int {
  unit = turn_per_unit(from, to)
  max(Int((turn(from, to, point).abs() + unit - 1) / unit), Bounds.of(from, to).distance_to(point))
}

pub fn Lane.has(self, point: Point) -> Bool { distance(@from, @to, point) <= @reach }

// Returns the least and the most that `turn(a, b, point)` can be for a point of the lane, or one
// that's a unit outside it. A split's first bend may be that far out when its second is checked.
pub inline fn Lane.turns(self, a: Point, b: Point) -> (i128, i128) {
  (at_from, at_to) = (turn(a, b, @from), turn(a, b, @to))
  spread = i128(@reach + 1) * turn_per_unit(a, b)
  (min(at_from, at_to) - spread, max(at_from, at_to) + spread)
}
