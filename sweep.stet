// Tests whether a parcel stays simple and counterclockwise when one of its corners moves.
import ./geometry { Bounds, Point, after, before, side_of }
import ./lane { Lane }
import ./piece { Side }

// A corner's move as one parcel sees it, between its corners `previous` and `next`.
//
// All of the land that changes hands is in `box`, and has a turn from `least` to `most` off the
// line from `previous` to `next`. So only an edge that reaches that *zone* can be hit, and the
// parcel can only be turned inside out if all of its corners are in there.
pub data Sweep {
  previous: Point,
  from: Point,
  to: Point,
  next: Point,
  box: Bounds,
  least: i128,
  most: i128,
}

pub inline fn Sweep.new(previous: Point, from: Point, to: Point, next: Point) -> Sweep {
  box = Bounds.of(previous, next).union(Bounds.of(from, to))
  (was, now) = (geometry.turn(previous, next, from), geometry.turn(previous, next, to))
  Sweep { previous, from, to, next, box, least: min(min(was, now), 0), most: max(max(was, now), 0) }
}

// Returns a bit for some of the zone's borders that the point lies beyond, or 0 if it's in the
// zone. An edge misses the zone if its ends have a bit in common.
pub inline fn Sweep.beyond(self, point: Point) -> Int {
  beyond_box = @box.beyond(point)
  if beyond_box != 0 { return beyond_box }
  offset = geometry.turn(@previous, @next, point)
  16 * Int(offset < @least) + 32 * Int(offset > @most)
}

// Whether a lane lies wholly to one side of the zone.
pub inline fn Sweep.misses(self, lane: Lane) -> Bool {
  (least, most) = lane.turns(@previous, @next)
  (most < @least) | (least > @most)
}

// Whether the two moved edges would run along each other.
pub fn Sweep.folds(self) -> Bool { geometry.doubles_back(@previous, @to, @next) }

// Whether a moved edge would meet the edge from `start` to `end`, which stays where it is, anywhere
// but at a corner that joins them.
pub fn Sweep.clashes(self, start: Point, end: Point) -> Bool {
  hits_incoming = if end == @previous {
    geometry.doubles_back(start, end, @to)
  } else {
    geometry.segments_meet(@previous, @to, start, end)
  }

  hits_incoming
    or if start == @next {
      geometry.doubles_back(@to, start, end)
    } else {
      geometry.segments_meet(@to, @next, start, end)
    }
}

// Returns twice the area that the parcel gains.
pub fn Sweep.added_area(self) -> i128 {
  geometry.turn(@previous, @to, @next) - geometry.turn(@previous, @from, @next)
}

// Whether a parcel that's all in one piece stays sound. The corners beside the one that moves are
// at `previous` and `next` in `sides`.
pub inline fn Sweep.keeps_sound(self, sides: [Side], previous: Int, next: Int) -> Bool {
  if sides.size == 3 { return geometry.turn(@previous, @to, @next) > 0 }

  (first, last) = (after(next, sides.size), before(previous, sides.size))
  var start = sides[first].start
  if not @clears_adjoining(sides[last].start, start) {
    if @folds() or @clashes(@next, start) or @clashes(sides[last].start, @previous) { return false }
  }

  var at = first, start_beyond = @beyond(start), outside = start_beyond
  for _ in 4..sides.size {
    at = after(at, sides.size)
    end = sides[at].start
    end_beyond = @beyond(end)
    if start_beyond & end_beyond == 0 and @clashes(start, end) { return false }
    (start, start_beyond) = (end, end_beyond)
    outside |= end_beyond
  }

  outside != 0 or @added_area() + piece.doubled_area(sides) > 0
}

// Whether the moved edges are plainly clear of each other, and of the edges that adjoin them, from
// `earlier` and to `later`. Those always reach the box, so this has no branch to mispredict.
inline fn Sweep.clears_adjoining(self, earlier: Point, later: Point) -> Bool {
  turn = side_of(@previous, @to, @next)
  (turn_before, turn_after) = (side_of(earlier, @previous, @to), side_of(@to, @next, later))
  clears_later =
    (side_of(@previous, @to, later) == turn) | (side_of(@previous, @next, later) == turn_after)
  clears_earlier =
    (side_of(@to, @next, earlier) == turn) | (side_of(earlier, @previous, @next) == turn_before)
  (turn * turn_before * turn_after != 0) & clears_later & clears_earlier
}
