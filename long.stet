// A parcel with many corners, such as a road, is stored as a chain of short pieces, which are its
// *stretches*. An edit only reads the stretches near it.
import ./geometry { Bounds, Point }
import ./lane { Lane }
import ./piece { Side, Slot }

// The stretches are in order around the parcel, and there are at least two. Each lies wholly
// inside its box. If the parcel has a long slanted side, each has a lane too, and otherwise none
// does.
pub data Long { stretches: List<Slot> = [], boxes: List<Bounds> = [], lanes: List<Lane> = [] }

// Returns a box for a stretch, with room for its corners to move a little.
pub fn box_for(sides: [Side]) -> Bounds {
  claim every side in sides { result.holds(side.start) }

  box = piece.bounds(sides)
  box.widened(box.length().ceil_div(sides.size))
}

// Whether a stretch may keep its box and its lane, now that it has a corner at `moved`. If either
// is much larger than a new one, edits would read the stretch for nothing.
pub fn Long.suits(self, position: Int, moved: Point, sides: [Side]) -> Bool {
  if @lanes.get(position) is some(lane) {
    if not lane.has(moved) or lane.reach > 2 * Lane(sides).reach { return false }
  }

  (box, fresh) = (@boxes[position], box_for(sides))
  box.has(moved) and box.width() <= 2 * fresh.width() and box.height() <= 2 * fresh.height()
}

pub fn Long.add(edit self, stretch: Slot, box: Bounds) {
  @stretches.push(stretch)
  @boxes.push(box)
}

pub fn Long.position_of(self, stretch: Slot) -> Int {
  @stretches.find(stretch) else panic("a long parcel lists each of its stretches")
}

pub fn Long.bounds(self) -> Bounds {
  claim every box in @boxes {
    every point: Point {
      if box.holds(point) { result.holds(point) }
    }
  }

  var all = @boxes[0]
  for box in @boxes { all = all.union(box) }
  all
}

// A map's long parcels. From `begin` to `commit` or `undo`, it keeps each one that's changed as it
// first was. That's one copy, however often it's changed.
pub type Longs {
  pub readonly all: List<Long> = [],
  originals: Map<Int, Long> = Map(),
  found_count: Size = 0,
  pub readonly found: ProofOnly<List<Long>> = proof_only([]),  // This is what `undo` goes back to.
}
  claim @found.size == @found_count <= @all.size
  claim every index, original in @originals { @found.get(index) == original }
  claim every index, was in @found { @originals.has(index) or @all[index] == was }

pub fn Longs.new() -> Longs { Longs {} }

pub fn Longs.begin(edit self) {
  @originals.clear()
  (@found_count, @found) = (@all.size, proof_only(@all))
}

pub fn Longs.commit(edit self) {
  @originals.clear()
  (@found_count, @found) = (0, proof_only([]))
}

// Puts the list back as it was at `begin`.
pub fn Longs.undo(edit self) {
  claim @all == old @found

  for index, original in @originals { @all[index] = original }
  @all.truncate(@found_count)
  @commit()
}

// Adds a parcel with no stretches yet, and returns what it's to be listed under.
pub fn Longs.add(edit self) -> Slot {
  @all.push(Long {})
  Slot.of_long(@all.size - 1)
}

pub fn Longs.set(edit self, listed: Slot, take parcel: Long) {
  @keep_original(listed.index())
  @all[listed.index()] = parcel
}

// Gives a stretch a new box, and a new lane if it has one, to suit these sides.
pub fn Longs.refit(edit self, listed: Slot, stretch: Slot, sides: [Side]) {
  @keep_original(listed.index())
  edit parcel = @all[listed.index()]
  position = parcel.position_of(stretch)
  parcel.boxes[position] = box_for(sides)
  if not parcel.lanes.is_empty() { parcel.lanes[position] = Lane(sides) }
}

fn Longs.keep_original(edit self, index: Size) {
  if index < @found_count and not @originals.has(index) { @originals[index] = @all[index] }
}
