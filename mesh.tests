import random
import ./loading
import ./samples { at, deed, finely_surveyed, merge, rough_edit, split, square, squares }

// Checks every link and box, and that each piece is either one parcel's or free to be used again.
pub fn expect_sound(mesh: Mesh) {
  store = mesh.editor.store
  var homes = Map<(Point, Point), Slot>(), acrosses = Map<(Point, Point), Slot>()
  var slots = mesh.vacant.flatten(), longs = copy mesh.vacant_longs
  expect slots.all(slot => store.peek(slot).is_vacant() and not store.peek(slot).is_stretch())

  // An edit reads all of each piece that it claims, so none may be large, however it was made.
  most_sides = 4 * mesh.editor.stretch_size
  expect store.peek_all().all(pieces => pieces.all(each => each.sides.size <= most_sides))

  for listing in mesh.directory.listings() {
    if listing.slot.is_long() { longs.push(listing.slot) }
    for slot in checked_pieces(mesh, listing.id, listing.slot) {
      slots.push(slot)
      sides = store.peek(slot).sides
      for k, side in store.peek(slot).edges() {
        ends = (side.start, sides[(k + 1) % sides.size].start)
        expect homes.put(ends, slot) is none
        acrosses[ends] = side.across
      }
    }
  }

  for (start, end), across in acrosses { expect across == (homes.get((end, start)) else nowhere) }
  expect Set.of(slots).size == slots.size
    and slots.size == store.peek_all().sum(pieces => pieces.size)
  expect store.peek_all().all(pieces => pieces.all(each => each.holder <= mesh.last_stamp))
  expect Set.of(longs).size == longs.size and longs.size == mesh.longs.all.size
}

fn checked_pieces(mesh: Mesh, id: ParcelId, listed: Slot) -> List<Slot> {
  store = mesh.editor.store
  expect mesh.directory.id_at(listed) == id
  if not listed.is_long() {
    expect store.peek(listed).sides.size >= 3 and not store.peek(listed).is_stretch()
    return [listed]
  }

  parcel = mesh.longs.all[listed.index()]
  expect parcel.stretches.size >= 2
  for k, slot in parcel.stretches {
    stretch = store.peek(slot)
    next = store.peek(parcel.stretches[(k + 1) % parcel.stretches.size])
    expect stretch.long == listed
      and stretch.sides.size >= 2
      and not mesh.editor.is_crowded(stretch)
    expect stretch.sides.last()?.start == next.sides[0].start
    expect stretch.sides.all(side => parcel.boxes[k].has(side.start))
  }

  parcel.stretches
}

pub fn leave_stamps(edit mesh: Mesh, count: u32) { mesh.last_stamp = Stamp.max_value() - count }

test "a journal and the store's log take back any run of edits" (seed: Int) {
  var rng = random.new(seed)
  start = finely_surveyed(squares(2, 2), 1)
  var mesh = loading.link(start, [1, 2, 16][rng.below(3)], strip_size: rng.between(4, 40))
  for _ in 0..8 {
    (before, longs) = (mesh.parcels(), copy mesh.longs.all)
    mesh.editor.store.begin(mesh.take_stamps(1))
    mesh.open_journal()
    for _ in 0..12 {
      // A refused edit may leave its changes half made, so each is tried on a copy.
      var next = copy mesh
      next.attempt(rough_edit(edit rng, mesh.parcels(), id_count: 7)) catch _ { continue }
      next.refit_boxes()
      mesh = next
    }

    mesh.undo_journal()
    mesh.editor.store.undo_changes()
    mesh.editor.store.commit()
    expect mesh.parcels() == before and mesh.longs.all == longs
    expect_sound(mesh)
    for _ in 0..4 {
      mesh.apply(rough_edit(edit rng, mesh.parcels(), id_count: 7)) catch _ {}
    }
  }
}

test "a deed divides the pieces that it crowds as it goes" {
  var mesh = loading.link([square(0, 0, 0, side: 500), square(-1, 0, 500, side: 500)])
  mesh.editor.most_crowding = 0
  cuts = List.filled_by(499, k => split(k, at(i32(k + 1), 0), at(i32(k + 1), 500), k + 1))
  mesh.apply_as(mesh.take_stamps(1), deed(cuts))
  expect_sound(mesh)
}

test "a deed's log stays short, however often it reshapes a road" {
  var mesh = loading.link(finely_surveyed(squares(1, 1), 25))
  mesh.log_slack = 0
  mesh.editor.store.begin(mesh.take_stamps(1))
  mesh.open_journal()
  for _ in 0..50 {
    mesh.attempt(split(1, at(0, 0), at(100, 100), 2))
    mesh.attempt(merge(1, 2))
    expect mesh.editor.store.log_size() < 6 * 400  // The road has 400 corners.
  }
}
