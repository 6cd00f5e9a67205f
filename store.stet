// Holds pieces, and lets one edit at a time claim them and change them in place. A log can undo any
// edit that hasn't been committed.
part proofs/store_area, proofs/undoing, undo_log

import ./geometry { Point }
import ./piece { Piece, Side, Slot, Stamp, nowhere }
import ./proofs/area { share }
import ./ring { Run }

// The edit needs something that this worker hasn't been lent.
pub data OutOfReach {}

// There's a list for each value of a slot's top byte. A worker's lists are empty, apart from the
// strips that it has been lent.
pub type Pieces = [List<Piece>; 256]

pub type Store {
  strips: Pieces,
  log: Log = Log {},

  // The edit in hand, and where its part of the log begins.
  pub readonly stamp: Stamp = 0,
  first_claim: u32 = 0,
  first_write: u32 = 0,
  pub readonly beaten: List<Stamp> = [],  // These are the edits that it has made back off.
  found: ProofOnly<Pieces>,  // These are the pieces as they were when it began.
  evicted_area: ProofOnly<AddedArea> = proof_only(AddedArea {}),  // What undoing those edits added.

  // About how many sides and boxes its edits have looked at, which measures their time. A claim
  // counts the piece's sides, and an edit adds anything else that it reads much of.
  pub effort: Int = 0,

  // In the map's own store, these are the logs of the workers' uncommitted edits, and which of them
  // covers each strip.
  worker_logs: List<Log> = [],
  log_of_strip: [u8; 256] = [0; 256],
}
  // Only a younger edit is made to back off.
  claim every loser in @beaten { loser > @stamp }
  claim if @beaten.is_empty() { @evicted_area.value == 0 }

  // The edit in hand has the end of the log, which would undo all that it has done.
  claim @first_claim <= @log.claims.size and @first_write <= @log.writes.size
  claim every mark in @log.marks {
    mark.first_claim <= @first_claim and mark.first_write <= @first_write
  }
  claim if @log.marks.last() is some(mark) {
    mark.stamp == @stamp and mark.first_claim == @first_claim and mark.first_write == @first_write
  }
  claim can_be_undone(
    @found,
    @strips,
    @stamp,
    @beaten,
    @log.claims[@first_claim..],
    @log.writes[@first_write..],
    @log.saved,
  )

pub spec fn Store.at(self, slot: Slot) -> Piece? { piece_at(@strips, slot) }
pub spec fn Store.as_found(self, slot: Slot) -> Piece? { piece_at(@found, slot) }

// Whether each piece that an edit younger than the one in hand held in `before` is untouched, or
// else that edit is listed as beaten.
pub spec fn Store.spares_younger(self, before: Store) -> Bool {
  every slot: Slot {
    if before.at(slot) is some(was) and was.holder > @stamp {
      @beaten.has(was.holder) or @at(slot) == was
    }
  }
}

// Whether each piece has what it had in `before`, unless its holder then has backed off since.
pub spec fn Store.has_contents_of(self, before: Store) -> Bool {
  every slot: Slot {
    if before.at(slot) is some(was) {
      @at(slot) is some(now) and (@beaten.has(was.holder) or content(now) == content(was))
    }
  }
}

// Whether each such piece has the same holder too.
pub spec fn Store.has_pieces_of(self, before: Store) -> Bool {
  every slot: Slot {
    if before.at(slot) is some(was) { @beaten.has(was.holder) or @at(slot) == was }
  }
}

pub fn no_pieces() -> Pieces { [List<Piece>(); 256] }

pub fn Store.new(take strips: Pieces = no_pieces()) -> Store {
  Store { found: proof_only(strips), strips }
}

pub fn Store.into_pieces(take self) -> Pieces { take @strips }

// An edit reads its pieces through here.
pub inline fn Store.piece(self, slot: Slot) -> read Piece {
  claim result.holder == @stamp and @at(slot) == result

  found = @strips[slot.strip()][slot.index()]
  if found.holder != @stamp { panic("an edit only reads what it has claimed") }
  found
}

// These three need no claim, so while any edit is unfinished they may show a younger one's work.
// `Mesh.apply_as` and `Editor.attempt` list the few places where an edit may use them.
pub inline fn Store.peek(self, slot: Slot) -> read Piece { @strips[slot.strip()][slot.index()] }
pub fn Store.peek_all(self) -> read Pieces { @strips }

pub inline fn Store.sides_if_here(self, slot: Slot) -> [Side] {
  (@strips[slot.strip()].get(slot.index()) else return []).sides
}

// These three only ask memory for a piece, so any slot will do. The piece should be on its way
// before its sides are asked for.
pub inline fn Store.prefetch_piece(self, slot: Slot) {
  @strips[slot.strip()].prefetch(slot.index())
}

pub inline fn Store.prefetch_sides(self, slot: Slot) {
  sides = @sides_if_here(slot)
  sides.prefetch(0)
  sides.prefetch(sides.size / 2)
  sides.prefetch(sides.size - 1)
}

pub inline fn Store.prefetch_first_side(self, slot: Slot) { @sides_if_here(slot).prefetch(0) }

// Adds a vacant piece to a strip, unless that has `strip_size` already.
pub fn Store.add_piece(edit self, strip: Int, strip_size: Size) -> Slot? {
  claim @has_only_claimed_since(old self)

  if @strips[strip].size >= strip_size { return none }
  @strips[strip].push(Piece {})
  Slot.at(strip, @strips[strip].size - 1)
}

pub inline fn Store.begin(edit self, stamp: Stamp) {
  spec previous = Try {
    stamp: @stamp,
    found: @found,
    left: @strips,
    beaten: @beaten,
    claims: @log.claims[@first_claim..],
    writes: @log.writes[@first_write..],
    saved: @log.saved,
  }

  @log.tries = proof_only(if @log.marks.is_empty() { [] } else { @log.tries + [previous] })
  (@stamp, @first_claim, @first_write) = (stamp, u32(@log.claims.size), u32(@log.writes.size))
  @log.marks.push(Mark { stamp, first_claim: @first_claim, first_write: @first_write })
  @beaten.clear()
  (@found, @evicted_area) = (proof_only(@strips), proof_only(AddedArea {}))
}

pub fn Store.claim_count(self) -> Size { @log.claims.size }

// Claims a piece for the edit in hand. An older holder has done its work, and this edit builds on
// it. A younger one has to back off.
pub inline fn Store.claim(edit self, slot: Slot) fails OutOfReach {
  // It gets any piece that's here, whoever holds it.
  claim succeeds == (old @at(slot) is not none)
  claim if succeeds { @at(slot) is some(claimed) and claimed.holder == @stamp }
  claim @has_only_claimed_since(old self)

  wanted = @strips[slot.strip()].get(slot.index()) else fail OutOfReach {}
  holder = wanted.holder
  @effort += wanted.sides.size
  if holder == @stamp { return }
  if holder > @stamp {
    spec own_area = @own_area()
    evict(edit @strips, slot, @stamp, @worker_logs[@log_of_strip[slot.strip()]], edit @beaten)
    @evicted_area = proof_only(AddedArea { value: total_area(@strips) - own_area })
  }

  previous_holder = replace(edit @strips[slot.strip()][slot.index()].holder, @stamp)
  @log.claims.push(Claim { slot, previous_holder })
}

// Undoes all of the workers' edits that are younger than this stamp, by claiming whatever they did.
pub fn Store.undo_younger(edit self, stamp: Stamp) {
  @begin(stamp)
  for slot in @worker_logs.flat_map(log => log.claims.map(each => each.slot)).reversed() {
    @claim(slot) catch _ { panic("the whole map is in reach") }
  }

  @commit()
}

// Undoes the younger edits that have claimed a piece, and every edit that has built on theirs.
fn evict(edit strips: Pieces, slot: Slot, stamp: Stamp, log: Log, edit beaten: List<Stamp>) {
  claim piece_at(strips, slot) is some(freed) and freed.holder <= stamp
  claim only_undid_younger(old strips, strips, stamp, old beaten, beaten)
  claim every roll_back(_, loser) returned _ { beaten.has(loser) }

  var losers = List<Stamp>()
  while holder_of(strips, slot) > stamp {
    // The first is younger than the edit in hand, and each of the others than the one before it.
    invariant every loser in losers { loser > stamp }

    if losers.is_empty() { losers.push(holder_of(strips, slot)) }
    loser = losers[losers.size - 1]
    k = log.marks.partition_point(mark => mark.stamp < loser)

    // An edit can only be undone once it's the last to have claimed each of its pieces.
    if log.claims_of(k).first_where(each => holder_of(strips, each.slot) > loser) is some(taken) {
      losers.push(holder_of(strips, taken.slot))
      continue
    }

    roll_back(edit strips, loser, log, k)
    beaten.push(loser)
    losers.pop()
  }
}

// Whether each edit that has been added to `beaten` is younger than `stamp`, and each piece that
// has changed was held by one of those edits.
spec fn only_undid_younger(
  before: Pieces,
  after: Pieces,
  stamp: Stamp,
  were_beaten: [Stamp],
  beaten: [Stamp],
) -> Bool {
  were_beaten.is_prefix_of(beaten)
    and (every k in were_beaten.size..beaten.size { beaten[k] > stamp })
    and every slot: Slot {
      piece_at(after, slot) == piece_at(before, slot)
        or (piece_at(before, slot) is some(was)
          and was.holder > stamp
          and beaten.has(was.holder)
          and piece_at(after, slot) is not none)
    }
}

// Undoes the changes of the edit in hand. It keeps its claims, since a refusal only stands as long
// as no older edit changes what it saw.
pub fn Store.undo_changes(edit self) {
  claim @log.writes.size == @first_write
  claim every slot: Slot {
    if @as_found(slot) is some(was) {
      @at(slot) is some(now) and (@beaten.has(was.holder) or content(now) == content(was))
    }
  }

  undo(edit @strips, @stamp, @log.writes[@first_write..], @log.saved)
  @log.writes.truncate(@first_write)
}

pub fn Store.log_size(self) -> Int { @log.claims.size + @log.writes.size + @log.saved.size }

// Logs the edit in hand afresh, as if it had written each of its pieces just once.
pub fn Store.shorten_log(edit self) {
  require @is_only_edit_in_log()

  written = @log.claims[@first_claim..].map(each => (each.slot, copy @piece(each.slot)))
  @undo_changes()
  @log.saved.clear()
  for (slot, latest) in written {
    @take_out(slot)
    @set_long(slot, latest.long)
    @make_room(slot, latest.sides.size)
    for side in latest.sides { @push(slot, side) }
  }
}

pub fn Store.is_only_edit_in_log(self) -> Bool { @log.marks.size == 1 }

// Undoes the edit in hand, and gives up its claims.
pub fn Store.abandon(edit self) {
  claim every slot: Slot {
    if @as_found(slot) is some(was) { @beaten.has(was.holder) or @at(slot) == was }
  }

  @undo_changes()
  release(edit @strips, @stamp, @log.claims[@first_claim..])
  @log.claims.truncate(@first_claim)
}

// Makes this store's own edits final. Their claims needn't be released, as they're older than any
// edit to come.
pub fn Store.commit(edit self) {
  @log.clear()
  (@first_claim, @first_write, @found) = (0, 0, proof_only(@strips))
}

// Has every piece forget its holder, so that stamps can begin again.
pub fn Store.forget_holders(edit self) {
  @commit()
  clear_holders(edit @strips)
  @found = proof_only(@strips)
}

fn clear_holders(edit strips: Pieces) {
  for edit pieces in strips {
    for edit each in pieces { each.holder = 0 }
  }
}

// Lends the strips from `start` up to `end` to a worker, whose earlier edits have been committed.
pub fn Store.lend(edit self, start: Int, end: Int, number: Int, edit worker: Store) {
  @worker_logs.grow_to(number + 1, Log {})
  for strip in start..end { @log_of_strip[strip] = u8(number) }
  @exchange(start, end, number, edit worker)
}

// Takes back a worker's strips, with the log of what it did to them.
pub fn Store.take_back(edit self, start: Int, end: Int, number: Int, edit worker: Store) {
  worker.begin(Stamp.max_value())  // This marks where its last edit ends.
  @exchange(start, end, number, edit worker)
}

// Swaps strips and a log with a worker, who's left with an empty log.
fn Store.exchange(edit self, start: Int, end: Int, number: Int, edit worker: Store) {
  @commit()
  swap_strips(edit @strips, edit worker.strips, start, end)
  @found = proof_only(@strips)

  swap(edit @worker_logs[number], edit worker.log)
  worker.log.clear()
  (worker.first_claim, worker.first_write, worker.found) = (0, 0, proof_only(worker.strips))
}

fn swap_strips(edit strips: Pieces, edit others: Pieces, start: Int, end: Int) {
  for strip in start..end { swap(edit strips[strip], edit others[strip]) }
}

inline fn Store.claimed(self, slot: Slot) -> edit Piece { held_by(edit @strips, slot, @stamp) }

pub fn Store.set_long(edit self, slot: Slot, long: Slot) {
  @log.writes.push(Write { slot, change: :reassigned(replace(edit @claimed(slot).long, long)) })
}

pub inline fn Store.move(edit self, slot: Slot, k: Int, from: Point, to: Point) {
  spec was = old @held(slot)

  claim @has_only_changed(slot, old self) and 0 <= k < was.sides.size
  claim was.sides[k].start == from
  claim @held(slot) == Piece { ..was, sides: @held(slot).sides }
  claim @held(slot).sides == was.sides.with_item_at(k, Side { ..was.sides[k], start: to })
  claim @own_area() == old @own_area() + gain_by_move(was, k, to)

  if replace(edit @claimed(slot).sides[k].start, to) != from {
    panic("a corner is in the same place for each piece")
  }

  proof moved_area(was, @held(slot), k, to)
  @log.writes.push(Write { slot, change: :moved(u32(k), from) })
}

pub inline fn Store.link(edit self, slot: Slot, k: Int, across: Slot) {
  claim @own_area() == old @own_area()

  spec was = @held(slot)
  previous = replace(edit @claimed(slot).sides[k].across, across)
  proof area.same_corners(was.sides, 0, @held(slot).sides, 0, was.sides.size - 1)
  @log.writes.push(Write { slot, change: :linked(u32(k), previous) })
}

// Adds a corner to side k, which runs from `start` to `end`.
pub fn Store.divide(edit self, slot: Slot, k: Int, start: Point, point: Point, end: Point) {
  spec was = old @held(slot)

  claim @has_only_changed(slot, old self)
  claim @own_area() == old @own_area() + geometry.turn(start, point, end)
  claim not was.is_vacant() and not @held(slot).is_vacant() and @held(slot).long == was.long

  @make_room(slot, 1)
  edit target = @claimed(slot)
  (side, next) = (target.edges()[k], target.sides[geometry.after(k, target.sides.size)])
  if side.start != start or next.start != end { panic("an edge has the same ends for each piece") }
  target.sides.insert(k + 1, Side { start: point, across: side.across })
  proof divided_area(was, target, k)
  @log.writes.push(Write { slot, change: :inserted(u32(k + 1)) })
}

// Empties a piece into the log.
pub inline fn Store.take_out(edit self, slot: Slot) -> ignorable Saved {
  claim @has_only_changed(slot, old self) and @held(slot) == Piece { ..old @held(slot), sides: [] }
  claim (old @saved_sides()).is_prefix_of(@saved_sides())
  claim result.start <= result.end <= @saved_sides().size
  claim @saved_sides()[result.start..result.end] == (old @held(slot)).sides

  spec saved_before = @log.saved
  start = u32(@log.saved.size)
  @log.saved.extend(@strips[slot.strip()][slot.index()].sides)
  prove every other: Slot {
    if piece_at(@strips, other) is some(now) {
      rewound(content(now), other, @log.writes[@first_write..], @log.saved)
        == rewound(content(now), other, @log.writes[@first_write..], saved_before)
    }
  } by {
    if piece_at(@strips, other) is some(now) {
      more_saved(content(now), other, @log.writes[@first_write..], saved_before, @log.saved)
    }
  }

  saved = Saved { start, end: u32(@log.saved.size) }
  @log.writes.push(Write { slot, change: :emptied(saved) })

  // A list that kept its room would stay as large as any parcel that had ever been in this slot.
  @claimed(slot).sides = []
  saved
}

// A list that grew by itself would double.
pub inline fn Store.make_room(edit self, slot: Slot, more: Size) {
  claim identical(self, old self)

  @claimed(slot).sides.reserve_exact(more)
}

// Adds a run of the sides that were taken out of a piece to this one.
pub inline fn Store.put_back(edit self, slot: Slot, saved: Saved, run: Run) {
  spec ring = old @saved_sides()[saved.start..saved.end]
  spec was = old @held(slot)

  claim @has_only_changed(slot, old self) and @held(slot).long == was.long
  claim @saved_sides() == old @saved_sides()
  claim if run.is_part_of(ring.size) { continues_with(was.sides, @held(slot).sides, ring, run) }

  from = @log.saved[saved.start..saved.end]
  edit sides = held_by(edit @strips, slot, @stamp).sides
  @log.writes.push(Write { slot, change: :extended(u32(sides.size)) })
  append_run(edit sides, from, run)
}

inline fn append_run(edit sides: List<Side>, ring: [Side], run: Run) {
  claim (old sides).is_prefix_of(sides)
  claim if run.is_part_of(ring.size) { continues_with(old sides, sides, ring, run) }

  for k in 0..run.size {
    invariant (old sides).is_prefix_of(sides) and (k > 0 or sides == old sides)
    invariant if run.is_part_of(ring.size) and k > 0 {
      continues_with(old sides, sides, ring, Run { ..run, size: k })
    }

    sides.push(ring[run.at(k, ring.size)])
  }
}

pub inline fn Store.push(edit self, slot: Slot, side: Side) {
  claim @has_only_changed(slot, old self) and @held(slot).long == (old @held(slot)).long
  claim @saved_sides() == old @saved_sides()
  claim @held(slot).sides == (old @held(slot)).sides + [side]

  edit sides = held_by(edit @strips, slot, @stamp).sides
  @log.writes.push(Write { slot, change: :extended(u32(sides.size)) })
  sides.push(side)
}
