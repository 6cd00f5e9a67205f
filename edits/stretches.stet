// What moves, bends and deeds need of a long parcel, when they leave it in the same stretches.
part of editor

// Checks that a long parcel stays simple and counterclockwise.
fn Editor.check_long(edit self, sweep: Sweep, parcel: Long) fails Refusal | OutOfReach {
  claim @store.has_only_claimed_since(old @store)

  if sweep.folds() { fail Refusal.would_overlap }

  @store.effort += parcel.boxes.size
  var outside = 0
  for position, box in parcel.boxes {
    if not box.meets(sweep.box) { continue }
    if parcel.envelope(position).lane is some(lane) and sweep.misses(lane) { continue }
    @store.claim(parcel.stretches[position])
    sides = @store.piece(parcel.stretches[position]).sides[..]
    var start_beyond = sweep.beyond(sides[0].start)
    for k in 1..sides.size {
      (start, end) = (sides[k - 1].start, sides[k].start)
      end_beyond = sweep.beyond(end)
      if start_beyond & end_beyond == 0 and start != sweep.previous and end != sweep.next {
        if sweep.clashes(start, end) { fail Refusal.would_overlap }
      }

      outside |= start_beyond | end_beyond
      start_beyond = end_beyond
    }
  }

  if outside == 0 and sweep.added_area() + @doubled_area(parcel) <= 0 { fail Refusal.would_overlap }
}

fn Editor.doubled_area(edit self, parcel: Long) -> i128 fails OutOfReach {
  claim @store.has_only_claimed_since(old @store)

  piece.doubled_area(@boundary(parcel))
}

// Claims each stretch of a long parcel, and returns all of its sides.
fn Editor.boundary(edit self, parcel: Long) -> List<Side> fails OutOfReach {
  claim @store.has_only_claimed_since(old @store)

  var sides = List<Side>()
  for slot in parcel.stretches {
    @store.claim(slot)
    sides.extend(@store.piece(slot).edges())
  }

  sides
}

// Notes a stretch whose corner has just been moved, if it needs a new envelope.
fn Editor.note_moved_corner(edit self, parcel: Long, position: Int, moved: Point) {
  (slot, envelope) = (parcel.stretches[position], parcel.envelope(position))
  if not envelope.has(moved) or envelope.is_loose(@store.piece(slot).sides) { @misfits.push(slot) }
}

// The same, for a piece that has just been bent. A bend is in its side's box, so it can only leave
// a lane.
fn Editor.note_bend(edit self, slot: Slot, corner: Point, longs: [Long]) {
  listed = @store.piece(slot).long
  if listed == nowhere { return }
  parcel = longs[listed.index()]
  if not parcel.has_lanes() { return }
  @store.effort += parcel.stretches.size
  if not parcel.envelope(parcel.position_of(slot)).has(corner) { @misfits.push(slot) }
}
