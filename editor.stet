// Makes one edit at a time, by following links from the parcel that it names. The map is changed in
// place, and a log keeps what's needed to undo that until the edit is committed.
part edits/carrying_out
part edits/checking
part edits/merging
part edits/moving
part edits/splitting
part edits/stretches
part refusal

import ./checks { Area, Survey }
import ./directory { ParcelId }
import ./geometry { Point, after, before }
import ./long { Long }
import ./mesh { Mesh }
import ./piece { Piece, Side, Slot, nowhere }
import ./plan { Job }
import ./proofs/area { swept }
import ./ring { Cornered, End, Run }
import ./store { OutOfReach, Saved, Store }
import ./sweep { Sweep }

// A deed is in a box, since it would otherwise make every edit twice as large.
pub type Edit = split(Split) | merge(Merge) | move_corner(Move) | deed(Box<Deed>)

// Cuts `parcel` along a straight line between two points of its boundary. The part on the right,
// looking from `from` to `to`, becomes `new_parcel`. An end may also be near just one of the
// parcel's sides, by less than one unit in both x and y. That side then bends to meet it.
pub data Split { parcel: ParcelId, from: Point, to: Point, new_parcel: ParcelId }

// Adds the land of `absorbed` to its neighbor `parcel`, which leaves its id free.
pub data Merge { parcel: ParcelId, absorbed: ParcelId }

// Moves the corner of `parcel` that's at `from`, for all of the parcels that share it.
pub data Move { parcel: ParcelId, from: Point, to: Point }

// Steps that stand or fall together. The surveys are checked before the first, and the areas after
// the last. The items of all three lists are the deed's *clauses*.
pub data Deed { surveys: List<Survey> = [], steps: List<Step> = [], areas: List<Area> = [] }

pub type Step = split(Split) | merge(Merge) | move_corner(Move)

// Returns what a plain edit does.
pub inline fn as_step(change: Edit) -> Step {
  match change {
    :split(split) => :split(split)
    :merge(merge) => :merge(merge)
    :move_corner(move) => :move_corner(move)
    :deed(_) => panic("a deed isn't one step")
  }
}

pub fn clause_count(deed: Deed) -> Size { deed.surveys.size + deed.steps.size + deed.areas.size }

// A survey or an area is a check of one parcel.
pub type Clause = step(Step) | check(ParcelId)

// A deed has its surveys, then its steps, and then its areas. A plain edit is its own only clause.
pub inline fn clause_at(change: Edit, place: Int) -> Clause {
  :deed(deed) = change else return :step(as_step(change))
  (first_step, first_area) = (deed.surveys.size, deed.surveys.size + deed.steps.size)
  if place < first_step { return :check(deed.surveys[place].parcel) }
  if place < first_area { return :step(deed.steps[place - first_step]) }
  :check(deed.areas[place - first_area].parcel)
}

// An edit's *work* is about how long it takes: one for each clause, and never less than one.
fn work_of(change: Edit) -> Size {
  if change is :deed(deed) { max(clause_count(deed.value), 1) } else { 1 }
}

pub fn total_work(edits: [Edit]) -> Size { edits.sum(change => work_of(change)) }

// Returns as few of the first edits as have this much work, or else all of them.
pub fn first_with_work(edits: [Edit], wanted: Size) -> [Edit] {
  var work: Size = 0
  for k, change in edits {
    if work >= wanted { return edits[..k] }
    work += work_of(change)
  }

  edits
}

pub type Editor {
  pub store: Store = Store(),
  pub stretch_size: Size,  // The number of edges that a new stretch gets.

  // Stretches whose envelopes an edit has left too small or too large, and pieces that it has made
  // too long.
  pub misfits: List<Slot> = [],
  pub crowded: List<Slot> = [],

  // A deed may add this many corners to crowded pieces before they have to be divided.
  pub most_crowding: Size = 1024,
}

// Makes an edit in a worker's region, or fails partway through it. `jobs` has the slots of the
// parcels that it names. Only the whole map can change how a long parcel is laid out.
pub inline fn Editor.attempt(edit self, change: Edit, jobs: [Job], longs: [Long])
    fails Refusal | OutOfReach {
  // A worker's edit reads no piece that it hasn't claimed.
  claim never uses Store.peek
  claim never uses Store.peek_all
  claim never uses Store.sides_if_here

  claim if succeeds { @store.own_area() == old @store.own_area() }

  if change is :deed(deed) { return @attempt_deed(deed.value, jobs, longs) }
  @attempt_step(as_step(change), jobs[0], longs)
}

// A worker can't change an envelope, so a step that leaves a misfit is out of its reach.
inline fn Editor.attempt_step(edit self, step: Step, job: Job, longs: [Long])
    fails Refusal | OutOfReach {
  claim if succeeds { @store.own_area() == old @store.own_area() }

  if job.lacks_slot() { fail Refusal.no_such_parcel }
  @misfits.clear()
  match step {
    :split(split) => @split_piece(split, job.first, job.second, longs)
    :merge(_) => @merge_pieces(job.first, job.second)
    :move_corner(move) => {
      if not job.first.is_long() { @claim_parcel(job.first) }
      @move_corner(move, job.first, longs)
    }
  } catch Refusal(reason) {
    if @is_sure_of(reason, job) { fail reason } else { fail OutOfReach {} }
  }

  if not @misfits.is_empty() { fail OutOfReach {} }
}

// A worker can't trust that an edge outside its envelope hits nothing, or that a long parcel lacks
// a corner, since an older edit could change that without claiming any piece that this one has. But
// a move that overlaps is refused for that, whatever else it would hit.
fn Editor.is_sure_of(self, reason: Refusal, job: Job) -> Bool {
  match reason {
    :would_overlap if job.kind is :move_corner => true
    :no_such_corner => not job.first.is_long()
    else => @misfits.is_empty()
  }
}

// Whether there's a parcel in the slot that an id is listed under. If that's a piece, it's claimed.
pub fn Editor.has_parcel(edit self, listed: Slot) -> Bool fails OutOfReach {
  if listed == nowhere or listed.is_long() { return listed.is_long() }
  @store.claim(listed)
  not @store.piece(listed).is_vacant()
}

inline fn Editor.claim_parcel(edit self, slot: Slot) fails Refusal | OutOfReach {
  @claim_whole(slot)
  if @store.piece(slot).is_vacant() { fail Refusal.no_such_parcel }
}

inline fn Editor.claim_whole(edit self, slot: Slot) fails OutOfReach {
  @store.claim(slot)
  if @store.piece(slot).is_stretch() { panic("the directory never lists a stretch") }
}

pub fn Editor.most_sides_in_piece(self) -> Size { 3 * @stretch_size }

// Any piece gains a corner when a neighbor is split partway along their shared side.
pub fn Editor.is_crowded(self, grown: Piece) -> Bool {
  grown.sides.size > @stretch_size * if grown.is_stretch() { 2 } else { 4 }
}

// `crowded` lists a piece again for each corner that it gains.
pub fn Editor.has_crowded_much(self, already_crowded: Size) -> Bool {
  @crowded.size - already_crowded > @most_crowding
}

// Tells the twins of a piece's edges from `first` up to `end` that those are in this piece now.
inline fn Editor.relink(edit self, slot: Slot, first: Int, end: Int) fails OutOfReach {
  claim @store.own_area() == old @store.own_area()

  var neighbor = nowhere, twin = 0
  for k in first..end {
    sides = @store.piece(slot).sides[..]
    (across, corner) = (sides[k].across, sides[after(k, sides.size)].start)
    if across == nowhere { continue }

    // Along one neighbor, each twin is usually just before the last.
    if across == neighbor and twin > 0 and @store.piece(across).sides[twin - 1].start == corner {
      twin -= 1
    } else {
      @store.claim(across)
      (neighbor, twin) = (across, @store.piece(across).side_from(corner))
    }

    @store.link(across, twin, slot)
  }
}
