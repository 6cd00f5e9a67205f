// Reads a parcel's boundary from its pieces, and lays a new boundary out in pieces. A stretch
// that's far from the edit is neither read nor written. One edge stands in for it, which joins its
// ends, so it's inside the stretch's box and can't get in the edit's way.
part of mesh

// What lies across an edge that stands in for a stretch.
const unread = Slot(0xffff_fffe)

// The pieces that one edit has claimed and read in full, and the stretches that it hasn't.
data Reading { slots: List<Slot> = [], unread: Map<Slot, Unread> = Map() }

data Unread { id: ParcelId, box: Bounds }

fn Mesh.bounds(self, slot: Slot) -> Bounds {
  if slot.is_long() {
    @longs[slot.index()].bounds()
  } else {
    piece.bounds(@editor.store.piece(slot).sides)
  }
}

// Reads a parcel into the editor's `first`.
fn Mesh.read(edit self, slot: Slot, is_near: fn(Slot, Bounds) -> Bool) fails OutOfReach {
  @editor.first.clear()
  if not slot.is_long() {
    @reading.slots.push(slot)
    return editor.read_edges(@editor.store, slot, edit @editor.first)
  }

  // The claims come first, since undoing a younger edit can move the end of an unread stretch.
  parcel = @longs[slot.index()]
  for k, stretch in parcel.stretches {
    if is_near(stretch, parcel.boxes[k]) { @editor.store.claim(stretch) }
  }

  for k, stretch in parcel.stretches {
    if is_near(stretch, parcel.boxes[k]) {
      @reading.slots.push(stretch)
      editor.read_edges(@editor.store, stretch, edit @editor.first)
    } else {
      @reading.unread[stretch] = Unread { id: parcel.id, box: parcel.boxes[k] }
      start = @editor.store.piece(stretch).sides[0].start
      @editor.first.push(Edge { start, across: unread, home: stretch })
    }
  }
}

// Empties the pieces that were read, so that `lay_out` can use them, and then frees any that it
// didn't. None of this can be undone.
inline fn Mesh.reshape(edit self, lay_out: fn(edit Mesh) fails OutOfReach) fails OutOfReach {
  for slot in @reading.slots { @editor.store.vacate(slot) }
  lay_out(edit self)
  while @reading.slots.pop() is some(slot) {
    if @editor.store.piece(slot).is_vacant() { @free(slot) }
  }
}

// Adds a parcel whose edges aren't linked yet.
pub fn Mesh.add(edit self, id: ParcelId, sides: [Side]) {
  @begin(@take_stamps(1))
  edges = sides.map(side => Edge { start: side.start, across: nowhere, home: nowhere })
  _ = @lay_out(id, edges) catch _ { panic("the whole map is in reach") }
  @editor.store.commit()
}

// Stores a parcel's boundary, and returns the piece that has its last edge.
fn Mesh.lay_out(edit self, id: ParcelId, edges: [Edge]) -> ignorable Slot fails OutOfReach {
  if edges.size <= @editor.most_sides_in_piece() and not edges.any(edge => edge.across == unread) {
    slot = @slot_for(edges[0])
    editor.write_ring(edit @editor.store, slot, edges)
    @list(id, slot)
    return slot
  }

  current = @directory.get(id)
  listed = if current.is_long() { current } else { @allocate_long() }
  var parcel = Long { id }, start = 0
  while start < edges.size {
    if edges[start].across == unread {
      @keep_stretch(edit parcel, listed, edges[start].home)
      start += 1
    } else {
      end = stretch_end(edges, start, @editor.stretch_size)
      @add_stretch(edit parcel, listed, edges[start..end], edges[end % edges.size].start)
      start = end
    }
  }

  last = parcel.stretches[parcel.stretches.size - 1]
  @longs[listed.index()] = parcel
  @list(id, listed)
  last
}

// Younger edits can go on holding an unread stretch, unless it now belongs to another parcel.
fn Mesh.keep_stretch(edit self, edit parcel: Long, listed: Slot, slot: Slot) fails OutOfReach {
  Unread { id, box } = @reading.unread[slot]
  if id != parcel.id {
    @editor.store.claim(slot)
    @editor.store.set_long(slot, listed)
  }

  parcel.stretches.push(slot)
  parcel.boxes.push(box)
}

fn Mesh.add_stretch(edit self, edit parcel: Long, listed: Slot, edges: [Edge], end: Point)
    fails OutOfReach {
  slot = @slot_for(edges[edges.size / 2])
  editor.write_stretch(edit @editor.store, slot, edges, end)
  @editor.store.set_long(slot, listed)
  parcel.stretches.push(slot)
  parcel.boxes.push(long.box_for(@editor.store.piece(slot).sides))
}

// Returns where the stretch that begins at `start` should end. That's where an old piece ended, if
// the sizes allow it, since each edge that changes pieces has to tell its twin.
fn stretch_end(edges: [Edge], start: Int, size: Size) -> Int {
  ahead = edges[start..].first_items(3 * size)
  room = ahead.find_where(edge => edge.across == unread) else ahead.size
  shortest = (size + 1) / 2
  for length in shortest..=min(2 * size - 1, room - shortest) {
    if ahead[length].home != ahead[length - 1].home { return start + length }
  }

  start + if room < 2 * size { room } else { size }
}

// Claims a vacant piece for this edge and those beside it: its old one, if that's still vacant.
fn Mesh.slot_for(edit self, edge: Edge) -> Slot fails OutOfReach {
  if edge.home != nowhere and @editor.store.piece(edge.home).is_vacant() { return edge.home }
  slot = @allocate(@strips.of(edge.start))
  @editor.store.claim(slot)
  slot
}

// Gives new boxes to the stretches that the edit in hand has pushed out of theirs.
fn Mesh.refit_boxes(edit self) {
  while @editor.escaped.pop() is some(stretch) {
    edit parcel = @longs[@editor.store.piece(stretch).long.index()]
    parcel.boxes[parcel.position_of(stretch)] = long.box_for(@editor.store.piece(stretch).sides)
  }
}

// Divides the stretches that have grown too long. Every edit has to be finished.
pub fn Mesh.divide_crowded(edit self) {
  while @editor.crowded.pop() is some(stretch) {
    if not @editor.is_crowded(stretch) { continue }
    listed = @editor.store.piece(stretch).long
    id = @longs[listed.index()].id
    @begin(@take_stamps(1))
    {
      @read(listed, (slot, _) => slot == stretch)
      edges = @editor.first.take()
      @reshape((edit mesh) => { mesh.lay_out(id, edges) })
    } catch _ {
      panic("the whole map is in reach")
    }

    @editor.store.commit()
  }
}
