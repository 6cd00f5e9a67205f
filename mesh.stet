// The whole map: its pieces, and which parcel each one belongs to.
part edits/deeds, edits/long_parcels, journal, layout, reading_back

import parallel
import ./checks { Area }
import ./directory { Directory, ParcelId }
import ./editor { Deed, Edit, Editor, Maker, Merge, Move, Refusal, Split, Step }
import ./envelope { Envelope }
import ./geometry { Bounds, Point }
import ./lane { Lane }
import ./long { Long, Longs }
import ./piece { Side, Slot, Stamp, nowhere }
import ./proofs/area
import ./ring { Cornered, End, Run }
import ./store { OutOfReach, Store }
import ./strips { Strips }

pub data Parcel { id: ParcelId, corners: List<Point> }

// Returns twice the parcel's area, which is always a whole number.
pub fn Parcel.doubled_area(self) -> i128 uses nothing {
  claim result == area.inside(@corners).abs()

  geometry.doubled_area(@corners).abs()
}

pub type Mesh {
  pub editor: Editor,
  pub directory: Directory,
  pub strips: Strips,
  strip_size: Size,  // The most pieces that a strip may have.
  pub longs: Longs = Longs(),
  vacant: List<List<Slot>>,  // The slots that can be used again, in each strip.
  vacant_longs: List<Slot> = [],
  journal: Journal = Journal {},
  pub log_slack: Size = 1 << 18,  // A deed's log isn't shortened until it has this many entries.
  last_stamp: Stamp = 0,
}

spec fn Mesh.own_area(self) -> Int { @editor.store.own_area() }

// Returns a map with no parcels yet.
pub fn Mesh.new(
  take strips: Strips,
  parcel_count: Size,
  stretch_size: Size,
  strip_size: Size,
) -> Mesh {
  vacant = List.filled(strips.count(), List<Slot>())
  directory = Directory(parcel_count)
  Mesh { editor: Editor { stretch_size }, directory, strips, strip_size, vacant }
}

// Returns the first of `count` stamps in a row, which are younger than any piece's holder.
pub fn Mesh.take_stamps(edit self, count: Size) -> Stamp {
  if @last_stamp > Int(Stamp.max_value()) - count {
    @editor.store.forget_holders()
    @last_stamp = 0
  }

  first = @last_stamp + 1
  @last_stamp += Stamp(count)
  first
}

// Applies one edit. If it's refused, the map is as it was.
pub fn Mesh.apply(edit self, change: Edit) fails Refusal {
  @apply_as(@take_stamps(1), change)
  @divide_crowded()
}

// Commits or refuses an edit, which has to be the oldest that's unfinished.
pub fn Mesh.apply_as(edit self, stamp: Stamp, change: Edit) fails Refusal {
  // It claims a piece before it reads it, with two exceptions, whose comments say why they're safe.
  claim never uses Store.peek except [Mesh.stand_in, Mesh.is_in]
  claim never uses Store.sides_if_here except [Store.prefetch_first_side]
  claim never uses Store.peek_all

  claim @editor.store.stamp == stamp and @editor.store.spares_younger(old @editor.store)
  claim if fails {
    @editor.store.has_contents_of(old @editor.store) and @longs.all == old @longs.all
  }

  // It keeps the total area. If it lays a long parcel out, `finish_layout` checks that instead.
  claim if succeeds {
    Mesh.finish_layout returned _ or @editor.store.own_area() == old @editor.store.area()
  }

  @editor.store.begin(stamp)
  @attempt(change) catch halt {
    Refusal(reason) = halt else panic("the whole map is in reach")
    @editor.store.undo_changes()
    @editor.store.commit()
    @editor.misfits.clear()
    fail reason
  }

  @refit_envelopes()
  @editor.store.commit()
}

fn Mesh.attempt(edit self, change: Edit) fails Refusal | OutOfReach {
  claim if fails Refusal(_) { @longs.all == old @longs.all }
  claim if succeeds {
    Mesh.finish_layout returned _ or @own_area() == old @own_area()
  }

  if change is :deed(deed) { return @attempt_with_journal(deed.value) }
  @attempt_step(editor.as_step(change))
}

inline fn Mesh.attempt_step(edit self, step: Step) fails Refusal | OutOfReach {
  match step {
    :split(split) => @split(split)
    :merge(merge) => @merge(merge)
    :move_corner(move) => @move_corner(move)
  }
}

// Returns the slot that a parcel is listed under, and claims it if it's a piece.
fn Mesh.find(edit self, id: ParcelId) -> Slot fails Refusal | OutOfReach {
  listed = @directory.get(id)
  if not @editor.has_parcel(listed) { fail Refusal.no_such_parcel }
  listed
}

fn Mesh.split(edit self, split: Split) fails Refusal | OutOfReach {
  claim if succeeds {
    Mesh.finish_layout returned _ or @own_area() == old @own_area()
  }

  listed = @find(split.parcel)
  if @editor.has_parcel(@directory.get(split.new_parcel)) { fail Refusal.id_in_use }

  // A piece that was reserved for the new id may be far from here.
  @give_up(split.new_parcel)
  if listed.is_long() or @editor.store.piece(listed).sides.size > @editor.most_sides_in_piece() {
    return @split_long(split, listed)
  }

  new_slot = @reserve(split.new_parcel, listed.strip())
  @editor.split_piece(split, listed, new_slot, @longs.all) catch halt {
    @give_up(split.new_parcel)
    fail halt
  }
}

fn Mesh.merge(edit self, merge: Merge) fails Refusal | OutOfReach {
  claim if succeeds {
    Mesh.finish_layout returned _ or @own_area() == old @own_area()
  }

  (listed, absorbed) = (@find(merge.parcel), @find(merge.absorbed))
  if listed == absorbed { fail Refusal.not_neighbors }
  @editor.merge_pieces(listed, absorbed) catch OutOfReach(_) {
    return @merge_long(merge, listed, absorbed)
  }

  @give_up(merge.absorbed)
}

inline fn Mesh.move_corner(edit self, move: Move) fails Refusal | OutOfReach {
  @editor.move_corner(move, @find(move.parcel), @longs.all)
}

fn Mesh.list(edit self, id: ParcelId, slot: Slot) {
  previous = @relist(id, slot)
  if previous != slot and previous.is_long() { @free_long(previous) }
}

fn Mesh.unlist(edit self, id: ParcelId) {
  previous = @relist(id, nowhere)
  if previous.is_long() { @free_long(previous) }
}

// Every change to the directory goes through here, so that the journal misses none. Returns the
// id's previous slot.
inline fn Mesh.relist(edit self, id: ParcelId, slot: Slot) -> ignorable Slot {
  previous = if slot == nowhere { @directory.remove(id) } else { @directory.set(id, slot) }
  @journal.note(:listed(id, previous))
  previous
}

// Returns the slot that an id is listed under. If there's none, it's given a vacant piece.
pub fn Mesh.reserve(edit self, id: ParcelId, strip: Int) -> Slot {
  listed = @directory.get(id)
  if listed != nowhere { return listed }
  slot = @allocate(strip)
  @relist(id, slot)
  slot
}

// Frees an id's piece for the edit in hand, if that's vacant.
fn Mesh.give_up(edit self, id: ParcelId) fails OutOfReach {
  listed = @directory.get(id)
  if listed == nowhere or @editor.has_parcel(listed) { return }
  @relist(id, nowhere)
  @free(listed)
}

// This does the same once every edit is finished.
pub fn Mesh.unlist_if_vacant(edit self, id: ParcelId) {
  listed = @directory.get(id)
  if listed == nowhere or listed.is_long() or not @editor.store.peek(listed).is_vacant() { return }
  @relist(id, nowhere)
  @free(listed)
}

// Returns the slot of a vacant piece, in this strip unless it's full.
fn Mesh.allocate(edit self, preferred: Int) -> Slot {
  claim @own_area() == old @own_area()

  slot = @find_room(preferred)
  @journal.note(:allocated(slot))
  slot
}

inline fn Mesh.find_room(edit self, preferred: Int) -> Slot {
  claim @own_area() == old @own_area()

  for step in 0..@vacant.size {
    strip = if step == 0 { preferred } else { (preferred + step) % @vacant.size }
    if @vacant[strip].pop() is some(slot) { return slot }
    if @editor.store.add_piece(strip, @strip_size) is some(slot) { return slot }
  }

  // A map that was loaded with few parcels has few strips, and can outgrow them all.
  spare = @strips.add_spare() else panic("the map has run out of 32-bit slots")
  @vacant.push([])
  @editor.store.add_piece(spare, @strip_size) else panic("a new strip has room")
}

fn Mesh.free(edit self, slot: Slot) {
  @vacancies(slot).push(slot)
  @journal.note(:freed(slot))
}

fn Mesh.allocate_long(edit self) -> Slot {
  listed = @vacant_longs.pop() else return @longs.add()
  @journal.note(:allocated(listed))
  listed
}

fn Mesh.free_long(edit self, listed: Slot) {
  @longs.set(listed, Long())
  @free(listed)
}
