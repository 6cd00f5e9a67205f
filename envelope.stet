// A stretch lies wholly inside its *envelope*, so an edit that's clear of that needn't read it.
import ./geometry { Bounds, Point }
import ./lane { Lane }
import ./piece { Side }

// The points that are in the box, and also in the lane if there is one.
pub data Envelope { box: Bounds, lane: Lane? }

// Returns an envelope for a stretch, with room for its corners to move a little.
pub fn Envelope.new(sides: [Side], has_lane: Bool) -> Envelope {
  claim every side in sides { result.box.holds(side.start) }

  tight = piece.bounds(sides)
  box = tight.widened(tight.length().ceil_div(sides.size))
  Envelope { box, lane: if has_lane { Lane(sides) } else { none } }
}

// Returns a new envelope of the same kind.
pub fn Envelope.refitted(self, sides: [Side]) -> Envelope {
  Envelope(sides, has_lane: @lane is not none)
}

pub fn Envelope.has(self, point: Point) -> Bool {
  @box.has(point) and (@lane?.has(point) else true)
}

// Whether it's so much larger than a new one that edits would read the stretch for nothing.
pub fn Envelope.is_loose(self, sides: [Side]) -> Bool {
  fresh = @refitted(sides)
  @box.width() > 2 * fresh.box.width()
    or @box.height() > 2 * fresh.box.height()
    or (@lane is some(lane) and fresh.lane is some(snug) and lane.reach > 2 * snug.reach)
}
