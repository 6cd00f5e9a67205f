// A box fits slanted sides badly. A long one's box can hold a whole road, and a stretch's box can
// reach across it. So in a parcel with such a side, each stretch also has a *lane*, which runs the
// way that it does.
import ./geometry { Bounds, Point, turn, turn_per_unit }
import ./piece { Side }

// The points that are within `reach` of some point of the segment from `from` to `to`, in both x
// and y.
pub data Lane { from: Point, to: Point, reach: Int }

// This leaves room for a bend or two. Any more could reach across a narrow road.
const margin = 2

// Returns a lane between a stretch's ends that holds all of its corners.
pub fn Lane.new(sides: [Side]) -> Lane {
  claim every side in sides { result.has(side.start) }

  (from, to) = (sides[0].start, sides[sides.size - 1].start)
  var widest: i128 = 0, overhang = 0
  for k, side in sides {
    invariant every done in sides[..k] {
      turn(from, to, done.start).abs() <= widest
        and Bounds.of(from, to).distance_to(done.start) <= overhang
    }

    widest = max(widest, turn(from, to, side.start).abs())
    overhang = max(overhang, Bounds.of(from, to).distance_to(side.start))
  }

  unit = turn_per_unit(from, to)
  Lane { from, to, reach: max(Int((widest + unit - 1) / unit), overhang) + margin }
}

pub fn Lane.has(self, point: Point) -> Bool {
  Bounds.of(@from, @to).distance_to(point) <= @reach
    and turn(@from, @to, point).abs() <= i128(@reach) * turn_per_unit(@from, @to)
}

// Returns the least and the most that `turn(a, b, point)` can be for a point of the lane, or one
// that's a unit outside it. A split's first bend may be that far out when its second is checked.
pub inline fn Lane.turns(self, a: Point, b: Point) -> (i128, i128) {
  (at_from, at_to) = (turn(a, b, @from), turn(a, b, @to))
  spread = i128(@reach + 1) * turn_per_unit(a, b)
  (min(at_from, at_to) - spread, max(at_from, at_to) + spread)
}
