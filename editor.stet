// Makes one edit at a time, by following links from the parcel that it names. The map is changed in
// place, and a log keeps what's needed to undo that until the edit is committed.
part edits/moving

import ./geometry { Point, after, before }
import ./ring { Ring }
import ./shard { CornerId, EdgeId, Entry, ParcelId }
import ./store { Store }

pub type Edit = move_corner(Move)

// Moves the corner of `parcel` that's at `from`, for all of the parcels that share it.
pub data Move { parcel: ParcelId, from: Point, to: Point }

pub table Refusal | description: Str {
  no_such_parcel  | "there is no such parcel"
  no_such_corner  | "the parcel has no corner there"
  would_overlap   | "a boundary would cross or touch another"
  changes_outline | "the map's outline would change"
}

pub Refusal is Shown {
  fn text(self) -> Text uses nothing { @description }
}

// The lists are kept from one edit to the next, so that most edits allocate nothing.
pub type Editor<S: Store + Owned> { pub store: S, undo_log: List<Entry> = [], ring: Ring = Ring {} }

pub fn Editor.new(take store: S) -> Editor<S> { Editor { store } }

// Makes the edit, or fails partway through it. Either way, `commit` or `undo` has to follow.
pub fn Editor.attempt(edit self, change: Edit) fails Refusal | S.Failure {
  match change {
    :move_corner(move) => @move_corner(move)
  }
}

pub fn Editor.commit(edit self) { @undo_log.clear() }

pub fn Editor.undo(edit self) {
  while @undo_log.pop() is some(entry) { _ = @store.write(entry) }
}

fn Editor.write(edit self, entry: Entry) { @undo_log.push(@store.write(entry)) }

fn Editor.load_parcel(edit self, id: ParcelId) fails Refusal | S.Failure {
  @load_ring(@store.read_parcel(id) else fail Refusal.no_such_parcel)
}

// Reads into `ring` the boundary that starts with this edge.
fn Editor.load_ring(edit self, first: EdgeId) fails S.Failure {
  @ring.clear()
  var id = first
  loop {
    edge = @store.read_edge(id)
    @ring.push(id, edge, @store.read_corner(edge.corner))
    id = edge.next
    if id == first { break }
  }
}
