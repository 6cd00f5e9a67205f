import random
import ./loading
import ./samples {
  at, deed, finely_surveyed, merge, rough_edit, move, split, square, squares, street,
}

// Checks every link and box, and that each piece is either one parcel's or free to be used again.
pub fn expect_sound(mesh: Mesh) {
  store = mesh.editor.store
  var homes = Map<(Point, Point), Slot>(), acrosses = Map<(Point, Point), Slot>()
  var slots = mesh.vacant.flatten(), longs = copy mesh.vacant_longs
  expect slots.all(slot => store.peek(slot).is_vacant() and not store.peek(slot).is_stretch())

  // An edit reads all of each piece that it claims, so none may be large, however it was made.
  most_sides = 4 * mesh.editor.stretch_size
  expect store.peek_all().all(pieces => pieces.all(each => each.sides.size <= most_sides))

  for listing in mesh.directory.listings() {
    if listing.slot.is_long() { longs.push(listing.slot) }
    for slot in checked_pieces(mesh, listing.id, listing.slot) {
      slots.push(slot)
      sides = store.peek(slot).sides
      for k, side in store.peek(slot).edges() {
        ends = (side.start, sides[(k + 1) % sides.size].start)
        expect homes.put(ends, slot) is none
        acrosses[ends] = side.across
      }
    }
  }

  for (start, end), across in acrosses { expect across == (homes.get((end, start)) else nowhere) }
  expect Set.of(slots).size == slots.size
    and slots.size == store.peek_all().sum(pieces => pieces.size)
  expect store.peek_all().all(pieces => pieces.all(each => each.holder <= mesh.last_stamp))
  expect Set.of(longs).size == longs.size and longs.size == mesh.longs.all.size
}

fn checked_pieces(mesh: Mesh, id: ParcelId, listed: Slot) -> List<Slot> {
  store = mesh.editor.store
  expect mesh.directory.id_at(listed) == id
  if not listed.is_long() {
    expect store.peek(listed).sides.size >= 3 and not store.peek(listed).is_stretch()
    return [listed]
  }

  parcel = mesh.longs.all[listed.index()]
  expect parcel.stretches.size >= 2
  for k, slot in parcel.stretches {
    stretch = store.peek(slot)
    next = store.peek(parcel.stretches[(k + 1) % parcel.stretches.size])
    expect stretch.long == listed
      and stretch.sides.size >= 2
      and not mesh.editor.is_crowded(stretch)
    expect stretch.sides.last()?.start == next.sides[0].start
    expect stretch.sides.all(side => parcel.boxes[k].has(side.start))

    // However it was made, a parcel has about as many stretches as when it's loaded, with boxes
    // about as small. Those two decide how long an edit of it takes.
    expect 4 * stretch.edges().size >= 3 * mesh.editor.stretch_size
    (box, fresh) = (parcel.boxes[k], Envelope(stretch.sides, has_lane: false).box)
    expect box.width() <= 5 * fresh.width() and box.height() <= 5 * fresh.height()
    expect (parcel.envelope(k).lane is not none) == parcel.has_lanes()
    lane = parcel.envelope(k).lane else continue
    expect stretch.sides.all(side => lane.has(side.start))
    expect lane.reach <= 3 * Lane(stretch.sides).reach
  }

  parcel.stretches
}

pub fn leave_stamps(edit mesh: Mesh, count: u32) { mesh.last_stamp = Stamp.max_value() - count }

test "a journal and the store's log take back any run of edits" (seed: Int) {
  var rng = random.new(seed)
  start = finely_surveyed(squares(2, 2), 1)
  var mesh = loading.link(start, [1, 2, 16][rng.below(3)], strip_size: rng.between(4, 40))
  for _ in 0..8 {
    (before, longs) = (mesh.parcels(), copy mesh.longs.all)
    mesh.editor.store.begin(mesh.take_stamps(1))
    mesh.open_journal()
    for _ in 0..12 {
      // A refused edit may leave its changes half made, so each is tried on a copy.
      var next = copy mesh
      next.attempt(rough_edit(edit rng, mesh.parcels(), id_count: 7)) catch _ { continue }
      next.refit_envelopes()
      mesh = next
    }

    mesh.undo_journal()
    mesh.editor.store.undo_changes()
    mesh.editor.store.commit()
    expect mesh.parcels() == before and mesh.longs.all == longs
    expect_sound(mesh)
    for _ in 0..4 {
      mesh.apply(rough_edit(edit rng, mesh.parcels(), id_count: 7)) catch _ {}
    }
  }
}

test "a deed divides the pieces that it crowds as it goes" {
  var mesh = loading.link([square(0, 0, 0, side: 500), square(-1, 0, 500, side: 500)])
  mesh.editor.most_crowding = 0
  cuts = List.filled_by(499, k => split(k, at(i32(k + 1), 0), at(i32(k + 1), 500), k + 1))
  mesh.apply_as(mesh.take_stamps(1), deed(cuts))
  expect_sound(mesh)
}

test "a deed's log stays short, however often it reshapes a road" {
  var mesh = loading.link(finely_surveyed(squares(1, 1), 25))
  mesh.log_slack = 0
  mesh.editor.store.begin(mesh.take_stamps(1))
  mesh.open_journal()
  for _ in 0..50 {
    mesh.attempt(split(1, at(0, 0), at(100, 100), 2))
    mesh.attempt(merge(1, 2))
    expect mesh.editor.store.log_size() < 6 * 400  // The road has 400 corners.
  }
}

pub fn road_of(mesh: Mesh) -> Long { mesh.longs.all[mesh.directory.get(-1).index()] }

// A split or a merge of the road glances at each stretch, so their number decides its time.
fn expect_as_few_stretches_as_reloaded(mesh: Mesh) {
  reloaded = loading.link(mesh.parcels())
  expect 2 * road_of(mesh).stretches.size <= 3 * road_of(reloaded).stretches.size
}

test "widening a road lot by lot leaves it about as few stretches as reloading it" {
  var mesh = loading.link(street(400))
  stride = each(1, 399, 7919)
  for i in 0..400 {
    k = stride * i % 400
    mesh.apply(split(k, at(i32(10 * k), 1), at(i32(10 * k + 10), 1), -2))
    mesh.apply(merge(-1, -2))
  }

  expect_as_few_stretches_as_reloaded(mesh)
}

test "merging each lot into a road and cutting it off again leaves the road few stretches" {
  var mesh = loading.link(street(400))
  stride = each(1, 399, 7919)
  for i in 0..800 {
    k = stride * i % 400
    mesh.apply(merge(-1, k))
    mesh.apply(split(-1, at(i32(10 * k + 10), 0), at(i32(10 * k), 0), k))
  }

  expect mesh.parcels() == street(400)
  expect_as_few_stretches_as_reloaded(mesh)
}

test "no run of edits along a road leaves it with short stretches or loose boxes" (seed: Int) {
  var rng = random.new(seed)
  field = Parcel { id: -2, corners: street(30)[0].corners[..31] + [at(300, -999), at(0, -999)] }
  var mesh = loading.link([field] + street(30), [2, 4, 16][rng.below(3)])
  for _ in 0..10 {
    for _ in 0..10 {
      change = rough_edit(edit rng, mesh.parcels(), reach: [3, 500][rng.below(2)])
      mesh.apply(change) catch _ { continue }

      // Half of the moves are taken back.
      if change is :move_corner(made) and rng.chance(0.5) {
        mesh.apply(move(made.parcel, made.to, made.from))
      }
    }

    mesh.apply(merge(-1, rng.below(30))) catch _ {}
    expect_sound(mesh)
  }
}

// An edit reads each stretch whose box it reaches.
test "moving a road's corners far away and back leaves few stretches near any place" {
  (lower, upper) = (street(400)[0], street(400)[1..])
  far_side = lower.corners[..401]
  field = Parcel { id: -2, corners: far_side + [at(9000, -10), at(9000, -9000), at(0, -9000)] }
  var mesh = loading.link([lower, field] + upper)
  for corner in far_side[1..400] {
    mesh.apply(move(-1, corner, at(2000, -8000)))
    mesh.apply(move(-1, at(2000, -8000), corner))
  }

  expect road_of(mesh).boxes.count(box => box.has(at(2000, -10))) <= 4
}

test "a road is laid out once, however many of its stretches are crowded" {
  var mesh = loading.link(street(400))
  for i in 0..800 {
    x = i32(i / 2 * 10 + i % 2 + 1)
    mesh.apply_as(mesh.take_stamps(1), split(i / 2, at(x, 10), at(x, 0), 400 + i))
  }

  // Each layout takes a stamp.
  before = mesh.last_stamp
  mesh.divide_crowded()
  expect mesh.last_stamp == before + 1
  expect_sound(mesh)
}
