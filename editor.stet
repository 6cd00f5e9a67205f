// Makes one edit at a time, by following links from the parcel that it names. The map is changed in
// place, and a log keeps what's needed to undo that until the edit is committed.
part edits/merging, edits/moving, edits/splitting

import ./geometry { Point, after, before }
import ./ring { Ring }
import ./shard { CornerId, Edge, EdgeId, Element, Entry, ParcelId, ShardIndex }
import ./store { Store }

pub type Edit = split(Split) | merge(Merge) | move_corner(Move)

// Cuts `parcel` along a straight line between two points of its boundary. The part on the right,
// looking from `from` to `to`, becomes `new_parcel`.
pub data Split { parcel: ParcelId, from: Point, to: Point, new_parcel: ParcelId }

// Adds the land of `absorbed` to its neighbor `parcel`, which leaves its id free.
pub data Merge { parcel: ParcelId, absorbed: ParcelId }

// Moves the corner of `parcel` that's at `from`, for all of the parcels that share it.
pub data Move { parcel: ParcelId, from: Point, to: Point }

pub table Refusal | description: Str {
  no_such_parcel  | "there is no such parcel"
  id_in_use       | "the new parcel's id is in use"
  not_on_boundary | "an end of the cut isn't on the parcel's boundary"
  cut_not_inside  | "the cut doesn't stay inside the parcel"
  not_neighbors   | "the parcels don't share a side"
  would_enclose   | "the merged parcel would surround another"
  no_such_corner  | "the parcel has no corner there"
  would_overlap   | "a boundary would cross or touch another"
  changes_outline | "the map's outline would change"
}

pub Refusal is Shown {
  fn text(self) -> Text uses nothing { @description }
}

// The lists are kept from one edit to the next, so that most edits allocate nothing.
pub type Editor<S: Store + Owned> {
  pub store: S,
  undo_log: List<Entry> = [],
  added: List<Element> = [],
  removed: List<Element> = [],  // These aren't freed until the commit, so an undo can relink them.
  ring: Ring = Ring {},
  other_ring: Ring = Ring {},
  positions: Map<CornerId, Int> = Map(),  // Where each corner is in `other_ring`.
}

pub fn Editor.new(take store: S) -> Editor<S> { Editor { store } }

// Makes the edit, or fails partway through it. Either way, `commit` or `undo` has to follow.
pub fn Editor.attempt(edit self, change: Edit) fails Refusal | S.Failure {
  match change {
    :split(split) => @split(split)
    :merge(merge) => @merge(merge)
    :move_corner(move) => @move_corner(move)
  }
}

pub fn Editor.commit(edit self) {
  @undo_log.clear()
  @added.clear()
  while @removed.pop() is some(element) { @store.free(element) }
}

pub fn Editor.undo(edit self) {
  while @undo_log.pop() is some(entry) { _ = @store.write(entry) }
  while @added.pop() is some(element) { @store.free(element) }
  @removed.clear()
}

fn Editor.write(edit self, entry: Entry) { @undo_log.push(@store.write(entry)) }

fn Editor.add_corner(edit self, home: ShardIndex, point: Point) -> CornerId {
  id = @store.add_corner(home, point)
  @added.push(:corner(id))
  id
}

fn Editor.add_edge(edit self, home: ShardIndex, edge: Edge) -> EdgeId {
  id = @store.add_edge(home, edge)
  @added.push(:edge(id))
  id
}

// Has side k of the ring lead on to another edge.
fn Editor.redirect(edit self, k: Int, next: EdgeId) {
  @write(:edge(@ring.ids[k], Edge { ..@ring.edges[k], next }))
}

fn Editor.load_parcel(edit self, id: ParcelId) fails Refusal | S.Failure {
  @load_ring(@store.read_parcel(id) else fail Refusal.no_such_parcel)
}

// Reads into `ring` the boundary that starts with this edge.
fn Editor.load_ring(edit self, first: EdgeId) fails S.Failure {
  @ring.clear()
  @store.read_ring(first, edit @ring)
}
