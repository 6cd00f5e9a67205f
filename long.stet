// A parcel with many corners, such as a road, is stored as a chain of short pieces, which are its
// *stretches*. An edit only reads the stretches near it.
import ./geometry { Bounds, Point }
import ./piece { Side, Slot }

// The stretches are in order around the parcel, and there are at least two. Each lies wholly
// inside its box.
pub data Long { stretches: List<Slot> = [], boxes: List<Bounds> = [] }

// Returns a box for a stretch, with room for its corners to move a little.
pub fn box_for(sides: [Side]) -> Bounds {
  claim every side in sides { result.holds(side.start) }

  box = piece.bounds(sides)
  box.widened(max(Int(box.east) - box.west, Int(box.north) - box.south).ceil_div(sides.size))
}

pub fn Long.add(edit self, stretch: Slot, box: Bounds) {
  @stretches.push(stretch)
  @boxes.push(box)
}

pub fn Long.position_of(self, stretch: Slot) -> Int {
  @stretches.find(stretch) else panic("a long parcel lists each of its stretches")
}

pub fn Long.bounds(self) -> Bounds {
  claim every box in @boxes {
    every point: Point {
      if box.holds(point) { result.holds(point) }
    }
  }

  var all = @boxes[0]
  for box in @boxes { all = all.union(box) }
  all
}
