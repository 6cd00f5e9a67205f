// Checks every link, and that each piece is either one parcel's or free to be used again.
pub fn expect_sound(mesh: Mesh) {
  store = mesh.editor.store
  var homes = Map<(Point, Point), Slot>(), acrosses = Map<(Point, Point), Slot>()
  var slots = mesh.vacant.flatten()
  expect slots.all(slot => store.piece(slot).sides.is_empty())

  for listing in mesh.directory.listings() {
    slots.push(listing.slot)
    sides = store.piece(listing.slot).sides
    expect sides.size >= 3
    for k, side in sides {
      ends = (side.start, sides[(k + 1) % sides.size].start)
      expect homes.put(ends, listing.slot) is none
      acrosses[ends] = side.across
    }
  }

  for (start, end), across in acrosses { expect across == (homes.get((end, start)) else nowhere) }
  expect Set.of(slots).size == slots.size and slots.size == store.strips.sum(pieces => pieces.size)
}
