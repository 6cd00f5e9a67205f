// Holds pieces, and lets one edit at a time claim them and change them in place. A log can undo any
// edit that hasn't been committed.
part undo_log

import ./geometry { Point }
import ./piece { Piece, Side, Slot, Stamp, nowhere }
import ./ring { Run }

// The edit needs something that this worker hasn't been lent.
pub data OutOfReach {}

// There's a list for each value of a slot's top byte. A worker's lists are empty, apart from the
// strips that it has been lent.
pub type Pieces = [List<Piece>; 256]

pub type Store {
  strips: Pieces,
  log: Log = Log {},

  // The edit in hand, and where its part of the log begins.
  pub readonly stamp: Stamp = 0,
  first_claim: u32 = 0,
  first_step: u32 = 0,

  // In the map's own store, these are the logs of the workers' uncommitted edits, and which of them
  // covers each strip.
  worker_logs: List<Log> = [],
  log_of_strip: [u8; 256] = [0; 256],
  pub beaten: List<Stamp> = [],  // The edits that the one in hand has made back off.
}

pub fn no_pieces() -> Pieces { [List<Piece>(); 256] }

pub fn Store.new(take strips: Pieces = no_pieces()) -> Store { Store { strips } }
pub fn Store.into_pieces(take self) -> Pieces { take @strips }

// An edit reads its pieces through here.
pub inline fn Store.piece(self, slot: Slot) -> read Piece {
  claim result.holder == @stamp

  found = @strips[slot.strip()][slot.index()]
  if found.holder != @stamp { panic("an edit only reads what it has claimed") }
  found
}

// These three need no claim, so while any edit is unfinished they may show a younger one's work.
// `Mesh.apply_as` and `Editor.attempt` list the few places where an edit may use them.
pub inline fn Store.peek(self, slot: Slot) -> read Piece { @strips[slot.strip()][slot.index()] }
pub fn Store.peek_all(self) -> read Pieces { @strips }

pub inline fn Store.sides_if_here(self, slot: Slot) -> [Side] {
  (@strips[slot.strip()].get(slot.index()) else return []).sides
}

// These three only ask memory for a piece, so any slot will do. The piece should be on its way
// before its sides are asked for.
pub inline fn Store.prefetch_piece(self, slot: Slot) {
  @strips[slot.strip()].prefetch(slot.index())
}

pub inline fn Store.prefetch_sides(self, slot: Slot) {
  sides = @sides_if_here(slot)
  sides.prefetch(0)
  sides.prefetch(sides.size / 2)
  sides.prefetch(sides.size - 1)
}

pub inline fn Store.prefetch_first_side(self, slot: Slot) { @sides_if_here(slot).prefetch(0) }

// Adds a vacant piece to a strip, unless that's full.
pub fn Store.add_piece(edit self, strip: Int) -> Slot? {
  if @strips[strip].size >= piece.max_pieces_in_strip { return none }
  @strips[strip].push(Piece {})
  Slot.at(strip, @strips[strip].size - 1)
}

pub inline fn Store.begin(edit self, stamp: Stamp) {
  (@stamp, @first_claim, @first_step) = (stamp, u32(@log.claims.size), u32(@log.steps.size))
  @log.marks.push(Mark { stamp, first_claim: @first_claim, first_step: @first_step })
}

pub fn Store.claim_count(self) -> Size { @log.claims.size }

// Claims a piece for the edit in hand. An older holder has done its work, and this edit builds on
// it. A younger one has to back off.
pub inline fn Store.claim(edit self, slot: Slot) fails OutOfReach {
  holder = (@strips[slot.strip()].get(slot.index()) else fail OutOfReach {}).holder
  if holder == @stamp { return }
  if holder > @stamp { @evict(slot) }
  previous_holder = replace(edit @strips[slot.strip()][slot.index()].holder, @stamp)
  @log.claims.push(Claim { slot, previous_holder })
}

// Undoes the younger edits that have claimed a piece, and every edit that has built on theirs.
fn Store.evict(edit self, slot: Slot) {
  log = @worker_logs[@log_of_strip[slot.strip()]]
  var losers = List<Stamp>()
  while @strips[slot.strip()][slot.index()].holder > @stamp {
    if losers.is_empty() { losers.push(@strips[slot.strip()][slot.index()].holder) }
    loser = losers[losers.size - 1]
    (claims, steps) = log.entries(loser)

    // An edit can only be undone once it's the last to have claimed each of its pieces.
    if claims.first_where(each => holder_of(@strips, each.slot) != loser) is some(taken) {
      losers.push(holder_of(@strips, taken.slot))
      continue
    }

    undo(edit @strips, loser, steps, log.saved)
    release(edit @strips, loser, claims)
    @beaten.push(loser)
    losers.pop()
  }
}

// Undoes the changes of the edit in hand. It keeps its claims, since a refusal only stands as long
// as no older edit changes what it saw.
pub fn Store.undo_changes(edit self) {
  undo(edit @strips, @stamp, @log.steps[@first_step..], @log.saved)
  @log.steps.truncate(@first_step)
}

// Leaves no trace of the edit in hand.
pub fn Store.abandon(edit self) {
  @undo_changes()
  release(edit @strips, @stamp, @log.claims[@first_claim..])
  @log.claims.truncate(@first_claim)
  @log.marks.pop()
}

// Makes this store's own edits final. Their claims needn't be released, as they're older than any
// edit to come.
pub fn Store.commit(edit self) {
  @log.clear()
  (@first_claim, @first_step) = (0, 0)
}

// Has every piece forget its holder, so that stamps can begin again.
pub fn Store.forget_holders(edit self) {
  for edit pieces in @strips {
    for edit each in pieces { each.holder = 0 }
  }
}

// Lends the strips from `start` up to `end` to a worker, whose earlier edits have been committed.
pub fn Store.lend(edit self, start: Int, end: Int, number: Int, edit worker: Store) {
  for strip in start..end {
    swap(edit @strips[strip], edit worker.strips[strip])
    @log_of_strip[strip] = u8(number)
  }

  @worker_logs.grow_to(number + 1, Log {})
  swap(edit @worker_logs[number], edit worker.log)
  worker.commit()
}

// Takes back a worker's strips, with the log of what it did to them.
pub fn Store.take_back(edit self, start: Int, end: Int, number: Int, edit worker: Store) {
  for strip in start..end { swap(edit @strips[strip], edit worker.strips[strip]) }
  swap(edit @worker_logs[number], edit worker.log)
}

inline fn Store.claimed(self, slot: Slot) -> edit Piece { held_by(edit @strips, slot, @stamp) }

pub fn Store.set_long(edit self, slot: Slot, long: Slot) {
  @log.steps.push(Step { slot, change: :reassigned(replace(edit @claimed(slot).long, long)) })
}

pub inline fn Store.move(edit self, slot: Slot, k: Int, to: Point) {
  from = replace(edit @claimed(slot).sides[k].start, to)
  @log.steps.push(Step { slot, change: :moved(u32(k), from) })
}

pub inline fn Store.link(edit self, slot: Slot, k: Int, across: Slot) {
  previous = replace(edit @claimed(slot).sides[k].across, across)
  @log.steps.push(Step { slot, change: :linked(u32(k), previous) })
}

// Adds a corner partway along side k.
pub fn Store.divide(edit self, slot: Slot, k: Int, point: Point) {
  @make_room(slot, 1)
  edit sides = @claimed(slot).sides
  sides.insert(k + 1, Side { start: point, across: sides[k].across })
  @log.steps.push(Step { slot, change: :inserted(u32(k + 1)) })
}

// Empties a piece into the log.
pub inline fn Store.take_out(edit self, slot: Slot) -> ignorable Saved {
  start = u32(@log.saved.size)
  @log.saved.extend(@strips[slot.strip()][slot.index()].sides)
  saved = Saved { start, end: u32(@log.saved.size) }
  @log.steps.push(Step { slot, change: :emptied(saved) })

  // A list that kept its room would stay as large as any parcel that had ever been in this slot.
  @claimed(slot).sides = []
  saved
}

// A list that grew by itself would double.
pub inline fn Store.make_room(edit self, slot: Slot, more: Size) {
  @claimed(slot).sides.reserve_exact(more)
}

// Adds a run of the sides that were taken out of a piece to this one.
pub inline fn Store.put_back(edit self, slot: Slot, saved: Saved, run: Run) {
  from = @log.saved[saved.start..saved.end]
  edit sides = held_by(edit @strips, slot, @stamp).sides
  @log.steps.push(Step { slot, change: :extended(u32(sides.size)) })
  for k in 0..run.size { sides.push(from[run.at(k, from.size)]) }
}

pub inline fn Store.push(edit self, slot: Slot, side: Side) {
  edit sides = held_by(edit @strips, slot, @stamp).sides
  @log.steps.push(Step { slot, change: :extended(u32(sides.size)) })
  sides.push(side)
}
