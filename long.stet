// A parcel with many corners, such as a road, is stored as a chain of short pieces, which are its
// *stretches*. An edit only reads the stretches near it.
import ./envelope { Envelope }
import ./geometry { Bounds, Point }
import ./lane { Lane }
import ./piece { Side, Slot }

// The stretches are in order around the parcel, and there are at least two. Each has an envelope.
// If the parcel has a long slanted side, those all have lanes, and otherwise none does.
//
// An edit runs through all of the slots or all of the boxes, so each has its own list. With one
// list of records, bending a road took a tenth longer.
pub type Long {
  pub readonly stretches: List<Slot> = [],
  pub readonly boxes: List<Bounds> = [],
  lanes: List<Lane?> = [],  // This ends at the last lane, so a parcel with none is cheap to copy.
}
  claim @stretches.size == @boxes.size

pub fn Long.new() -> Long { Long {} }

pub inline fn Long.add(edit self, stretch: Slot, envelope: Envelope) {
  @stretches.push(stretch)
  @boxes.push(envelope.box)
  if envelope.lane is some(lane) { @set_lane(@stretches.size - 1, lane) }
}

pub inline fn Long.envelope(self, position: Int) -> Envelope {
  Envelope {
    box: @boxes[position],
    lane: if position < @lanes.size { @lanes[position] } else { none },
  }
}

pub inline fn Long.set_lane(edit self, position: Int, lane: Lane) {
  while @lanes.size <= position { @lanes.push(none) }
  @lanes[position] = lane
}

pub fn Long.has_lanes(self) -> Bool { not @lanes.is_empty() }
pub fn Long.remove_lanes(edit self) { @lanes = [] }

pub fn Long.position_of(self, stretch: Slot) -> Int {
  @stretches.find(stretch) else panic("a long parcel lists each of its stretches")
}

pub fn Long.bounds(self) -> Bounds {
  claim every box in @boxes {
    every point: Point {
      if box.holds(point) { result.holds(point) }
    }
  }

  var all = @boxes[0]
  for box in @boxes { all = all.union(box) }
  all
}

// A map's long parcels. From `begin` to `commit` or `undo`, it keeps each one that's changed as it
// first was. That's one copy, however often it's changed.
pub type Longs {
  pub readonly all: List<Long> = [],
  originals: Map<Int, Long> = Map(),
  found_count: Size = 0,
  pub readonly found: ProofOnly<List<Long>> = proof_only([]),  // This is what `undo` goes back to.
}
  claim @found.size == @found_count <= @all.size
  claim every index, original in @originals { @found.get(index) == original }
  claim every index, was in @found { @originals.has(index) or @all[index] == was }

pub fn Longs.new() -> Longs { Longs {} }

pub fn Longs.begin(edit self) {
  @originals.clear()
  (@found_count, @found) = (@all.size, proof_only(@all))
}

pub fn Longs.commit(edit self) {
  @originals.clear()
  (@found_count, @found) = (0, proof_only([]))
}

// Puts the list back as it was at `begin`.
pub fn Longs.undo(edit self) {
  claim @all == old @found

  for index, original in @originals { @all[index] = original }
  @all.truncate(@found_count)
  @commit()
}

// Adds a parcel with no stretches yet, and returns what it's to be listed under.
pub fn Longs.add(edit self) -> Slot {
  @all.push(Long {})
  Slot.of_long(@all.size - 1)
}

pub fn Longs.set(edit self, listed: Slot, take parcel: Long) {
  @keep_original(listed.index())
  @all[listed.index()] = parcel
}

// Gives a stretch a new envelope, to suit these sides.
pub fn Longs.refit(edit self, listed: Slot, stretch: Slot, sides: [Side]) {
  @keep_original(listed.index())
  edit parcel = @all[listed.index()]
  position = parcel.position_of(stretch)
  fresh = parcel.envelope(position).refitted(sides)
  parcel.boxes[position] = fresh.box
  if fresh.lane is some(lane) { parcel.set_lane(position, lane) }
}

fn Longs.keep_original(edit self, index: Size) {
  if index < @found_count and not @originals.has(index) { @originals[index] = @all[index] }
}
