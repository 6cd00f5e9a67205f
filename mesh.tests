// Checks every link and box, and that each piece is either one parcel's or free to be used again.
pub fn expect_sound(mesh: Mesh) {
  store = mesh.editor.store
  var homes = Map<(Point, Point), Slot>(), acrosses = Map<(Point, Point), Slot>()
  var slots = mesh.vacant.flatten(), longs = copy mesh.vacant_longs
  expect slots.all(slot => store.peek(slot).is_vacant() and not store.peek(slot).is_stretch())

  // An edit reads all of each piece that it claims, so none may be large, however it was made.
  most_sides = 4 * mesh.editor.stretch_size
  expect store.peek_all().all(pieces => pieces.all(each => each.sides.size <= most_sides))

  for listing in mesh.directory.listings() {
    if listing.slot.is_long() { longs.push(listing.slot) }
    for slot in checked_pieces(mesh, listing.id, listing.slot) {
      slots.push(slot)
      sides = store.peek(slot).sides
      for k, side in store.peek(slot).edges() {
        ends = (side.start, sides[(k + 1) % sides.size].start)
        expect homes.put(ends, slot) is none
        acrosses[ends] = side.across
      }
    }
  }

  for (start, end), across in acrosses { expect across == (homes.get((end, start)) else nowhere) }
  expect Set.of(slots).size == slots.size
    and slots.size == store.peek_all().sum(pieces => pieces.size)
  expect store.peek_all().all(pieces => pieces.all(each => each.holder <= mesh.last_stamp))
  expect Set.of(longs).size == longs.size and longs.size == mesh.longs.all.size
}

fn checked_pieces(mesh: Mesh, id: ParcelId, listed: Slot) -> List<Slot> {
  store = mesh.editor.store
  expect mesh.directory.id_at(listed) == id
  if not listed.is_long() {
    expect store.peek(listed).sides.size >= 3 and not store.peek(listed).is_stretch()
    return [listed]
  }

  parcel = mesh.longs.all[listed.index()]
  expect parcel.stretches.size >= 2
  for k, slot in parcel.stretches {
    stretch = store.peek(slot)
    next = store.peek(parcel.stretches[(k + 1) % parcel.stretches.size])
    expect stretch.long == listed
      and stretch.sides.size >= 2
      and not mesh.editor.is_crowded(stretch)
    expect stretch.sides.last()?.start == next.sides[0].start
    expect stretch.sides.all(side => parcel.boxes[k].has(side.start))
  }

  parcel.stretches
}

pub fn leave_stamps(edit mesh: Mesh, count: u32) { mesh.last_stamp = Stamp.max_value() - count }
