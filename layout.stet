// Reads a parcel's boundary from its pieces, and lays a new boundary out in pieces. A stretch
// that's far from the edit is neither read nor written. One edge stands in for it, which joins its
// ends, so it's inside the stretch's box and can't get in the edit's way.
part of mesh

// A side, with the piece that it was read from. That's the piece that its twin links to. One that
// stands in for a stretch also has that stretch's place among a reading's unread ones.
data Edge { start: Point, across: Slot, home: Slot, place: u32 = 0 }

Edge is Cornered {
  fn corner(self) -> Point { @start }
}

// What lies across an edge that stands in for a stretch.
const unread = Slot(0xffff_fffe)

// The pieces that one edit has claimed and read in full, and the stretches that it hasn't.
data Reading {
  slots: List<Slot> = [],
  unread: List<Unread> = [],
  area_owed: i128 = 0,  // This has been taken out of pieces, and not yet laid out again.
}

data Unread { id: ParcelId, envelope: Envelope }

// Returns a parcel's boundary. If it's all one piece, that has to be claimed already.
fn Mesh.read(
  edit self,
  listed: Slot,
  edit reading: Reading,
  is_near: fn(Slot, Bounds) -> Bool,
) -> List<Edge> fails OutOfReach {
  var edges = List<Edge>()
  if not listed.is_long() {
    @read_piece(listed, edit reading, edit edges)
    return edges
  }

  // The stretch before each near one is read too. So however few edges the edit leaves of the near
  // ones, they're laid out with enough others to fill a stretch.
  (parcel, id) = (@longs.all[listed.index()], @directory.id_at(listed))
  var is_read = List.filled(parcel.stretches.size, false)
  for k, stretch in parcel.stretches {
    @editor.store.prefetch_piece(stretch)
    if is_near(stretch, parcel.boxes[k]) {
      is_read[k] = true
      is_read[geometry.before(k, is_read.size)] = true
    }
  }

  // The claims come first, since undoing a younger edit can move the end of an unread stretch.
  for k, stretch in parcel.stretches {
    if is_read[k] { @editor.store.claim(stretch) }
  }

  for stretch in parcel.stretches { @editor.store.prefetch_first_side(stretch) }
  for k, stretch in parcel.stretches {
    if is_read[k] {
      @read_piece(stretch, edit reading, edit edges)
    } else {
      edges.push(@stand_in(stretch, u32(reading.unread.size)))
      reading.unread.push(Unread { id, envelope: parcel.envelope(k) })
    }
  }

  edges
}

// A younger edit may have moved this corner, but only within the stretch's box. If the corner also
// ends a stretch that's read, then that edit held that one too, and has backed off.
inline fn Mesh.stand_in(self, stretch: Slot, place: u32) -> Edge {
  Edge { start: @editor.store.peek(stretch).sides[0].start, across: unread, home: stretch, place }
}

fn Mesh.read_piece(self, slot: Slot, edit reading: Reading, edit edges: List<Edge>) {
  reading.slots.push(slot)
  for side in @editor.store.piece(slot).edges() {
    edges.push(Edge { start: side.start, across: side.across, home: slot })
  }
}

// Empties the pieces that were read, so that `lay_out` can use them. From here on, the split or the
// merge can't be refused, since only an open journal could undo the directory and the stretches.
fn Mesh.vacate(edit self, edit reading: Reading) {
  for slot in reading.slots {
    reading.area_owed += @editor.store.piece(slot).doubled_area()
    @editor.store.take_out(slot)
    @editor.store.set_long(slot, nowhere)
  }
}

// Checks that no land was gained or lost, and frees the pieces that weren't used again.
fn Mesh.finish_layout(edit self, reading: Reading) {
  if reading.area_owed != 0 { panic("a new layout has the area of the old one") }
  for slot in reading.slots {
    if @editor.store.piece(slot).is_vacant() { @free(slot) }
  }

  if @journal.is_open { @keep_log_short() }
}

// Adds a parcel whose edges aren't linked yet.
pub fn Mesh.add(edit self, id: ParcelId, sides: [Side]) {
  @editor.store.begin(@take_stamps(1))
  edges = sides.map(side => Edge { start: side.start, across: nowhere, home: nowhere })
  var reading = Reading {}
  _ = @lay_out(id, edges, edit reading) catch _ { panic("the whole map is in reach") }
  @editor.store.commit()
}

// Stores a parcel's boundary, and returns the piece that has its last edge, if that was read.
fn Mesh.lay_out(
  edit self,
  id: ParcelId,
  take edges: List<Edge>,
  edit reading: Reading,
) -> ignorable Slot fails OutOfReach {
  first_unread = edges.find_where(edge => edge.across == unread)
  if edges.size <= @editor.most_sides_in_piece() and first_unread is none {
    slot = @write_piece(edges, edges[0].start, nowhere, edit reading)
    @list(id, slot)
    return slot
  }

  // Starting among the edges that were read could leave too few on one side to fill a stretch.
  first = first_unread else 0
  edges.rotate_left(first)
  last_edge = edges.size - 1 - first

  current = @directory.get(id)
  listed = if current.is_long() { current } else { @allocate_long() }
  var (parcel, last) = @write_stretches(id, listed, edges, last_edge, edit reading)
  if needs_lanes(edges, reading, parcel.boxes) {
    @add_missing_lanes(edit parcel)
  } else {
    parcel.remove_lanes()
  }

  @longs.set(listed, parcel)
  @list(id, listed)
  last
}

// Writes the edges that were read as stretches of `listed`, and chains them with the unread ones.
// Also returns the stretch that has edge `wanted`, if that was read.
fn Mesh.write_stretches(
  edit self,
  id: ParcelId,
  listed: Slot,
  edges: [Edge],
  wanted: Int,
  edit reading: Reading,
) -> (Long, Slot) fails OutOfReach {
  var parcel = Long(), start = 0, found = nowhere
  while start < edges.size {
    if edges[start].across == unread {
      (slot, kept) = (edges[start].home, reading.unread[edges[start].place])
      if kept.id != id { @hand_over(slot, listed) }
      parcel.add(slot, kept.envelope)
      start += 1
    } else {
      end = stretch_end(edges, start, @editor.stretch_size)
      slot = @write_piece(edges[start..end], edges[end % edges.size].start, listed, edit reading)
      parcel.add(slot, Envelope(@editor.store.piece(slot).sides, has_lane: false))
      if start <= wanted < end { found = slot }
      start = end
    }
  }

  (parcel, found)
}

// An ordinary side of a road meets the boxes of a few stretches, on both sides of it.
const most_boxes_near_a_side = 12

// Whether a bend of the longest slanted edge would read many stretches if it went by their boxes.
// Other parcels are better off with no lanes, since a worker can't move a corner out of one.
fn needs_lanes(edges: [Edge], reading: Reading, boxes: [Bounds]) -> Bool {
  var longest: Bounds? = none
  for k, edge in edges {
    // A stretch that had no lane has no such edge, wherever its ends are.
    if edge.across == unread and reading.unread[edge.place].envelope.lane is none { continue }
    box = Bounds.of(edge.start, edges[geometry.after(k, edges.size)].start)
    is_slanted = box.width() > 0 and box.height() > 0
    if is_slanted and box.length() > (longest?.length() else 0) { longest = box }
  }

  longest is some(slant) and boxes.count(box => box.meets(slant)) > most_boxes_near_a_side
}

fn Mesh.add_missing_lanes(edit self, edit parcel: Long) fails OutOfReach {
  for position in 0..parcel.stretches.size {
    if parcel.envelope(position).lane is not none { continue }
    stretch = parcel.stretches[position]
    @editor.store.claim(stretch)
    parcel.set_lane(position, Lane(@editor.store.piece(stretch).sides))
  }
}

// Younger edits can go on holding an unread stretch, unless it now belongs to another parcel.
fn Mesh.hand_over(edit self, stretch: Slot, listed: Slot) fails OutOfReach {
  @editor.store.claim(stretch)
  @editor.store.set_long(stretch, listed)
}

// Stores edges that lead to the corner `end`, as a stretch of `long`, or as a whole parcel if
// that's nowhere. Returns the piece.
fn Mesh.write_piece(edit self, edges: [Edge], end: Point, long: Slot, edit reading: Reading) -> Slot
    fails OutOfReach {
  slot = @slot_for(edges[edges.size / 2])
  edit store = @editor.store
  store.set_long(slot, long)
  store.make_room(slot, edges.size + Int(long != nowhere))
  for edge in edges {
    store.push(slot, Side { start: edge.start, across: edge.across })
  }

  if long != nowhere { store.push(slot, Side { start: end, across: nowhere }) }
  reading.area_owed -= store.piece(slot).doubled_area()

  for k, edge in edges {
    if edge.home == slot or edge.across == nowhere { continue }
    store.claim(edge.across)
    twin = store.piece(edge.across).side_from(edges.get(k + 1)?.start else end)
    store.link(edge.across, twin, slot)
  }

  slot
}

// Returns where the stretch that begins at `start` should end. That's where an old piece ended, if
// the sizes allow it, since each edge that changes pieces has to tell its twin.
fn stretch_end(edges: [Edge], start: Int, size: Size) -> Int {
  ahead = edges[start..].first_items(3 * size)
  room = ahead.find_where(edge => edge.across == unread) else ahead.size
  shortest = (3 * size).ceil_div(4)
  for length in shortest..=min(2 * size - 1, room - shortest) {
    if ahead[length].home != ahead[length - 1].home { return start + length }
  }

  start + if room < 2 * size { room } else { size }
}

// Claims a vacant piece for this edge and those beside it: its old one, if that's still vacant.
fn Mesh.slot_for(edit self, edge: Edge) -> Slot fails OutOfReach {
  if edge.home != nowhere and @editor.store.piece(edge.home).is_vacant() { return edge.home }
  slot = @allocate(@strips.of(edge.start))
  @editor.store.claim(slot)
  slot
}

// Gives new envelopes to the stretches that no longer suit theirs, after the edit in hand.
fn Mesh.refit_envelopes(edit self) {
  while @editor.misfits.pop() is some(stretch) {
    moved = @editor.store.piece(stretch)
    @longs.refit(moved.long, stretch, moved.sides)
  }
}

// Divides the pieces that have grown too long into stretches. Every edit has to be finished.
pub fn Mesh.divide_crowded(edit self) {
  if @editor.crowded.is_empty() { return }
  all = Set.of(@editor.crowded)
  while @editor.crowded.pop() is some(crowded) {
    if not @editor.is_crowded(@editor.store.peek(crowded)) { continue }
    @editor.store.begin(@take_stamps(1))
    @divide(crowded, all) catch _ { panic("the whole map is in reach") }
    @editor.store.commit()
  }
}

// This glances at all of a parcel's stretches, so it divides its other crowded ones at the same
// time.
fn Mesh.divide(edit self, crowded: Slot, all: Set<Slot>) fails OutOfReach {
  @editor.store.claim(crowded)
  grown = @editor.store.piece(crowded)
  listed = if grown.is_stretch() { grown.long } else { crowded }
  id = @directory.id_at(listed)
  var reading = Reading {}
  edges = @read(listed, edit reading, (slot, _) => all.has(slot))
  @vacate(edit reading)
  @lay_out(id, edges, edit reading)
  @finish_layout(reading)
}
