// A log of what edits have claimed and changed, and how to take that back.
part of store

data Claim { slot: Slot, previous_holder: Stamp }

// One change to one piece.
data Write { slot: Slot, change: Change }

// What a piece was like before one change.
type Change =
  | moved(u32, Point)
  | linked(u32, Slot)
  | inserted(u32)
  | extended(u32)
  | emptied(Saved)
  | reassigned(Slot)

// Where the log has the sides that were taken out of a piece.
pub data Saved { start: u32, end: u32 }

// Where one edit's part of a log begins.
data Mark { stamp: Stamp, first_claim: u32, first_write: u32 }

// The edits that one worker has made, from the oldest to the youngest. Each ends at the next mark.
type Log {
  marks: List<Mark> = [],
  claims: List<Claim> = [],
  writes: List<Write> = [],
  saved: List<Side> = [],
  tries: ProofOnly<List<Try>> = proof_only([]),
}
  // What it has for each edit that has ended would still undo that edit.
  claim @tries.size == max(@marks.size - 1, 0)
  claim every k, each in @tries {
    (mark, next) = (@marks[k], @marks[k + 1])
    mark.stamp == each.stamp
      and mark.first_claim <= next.first_claim <= @claims.size
      and mark.first_write <= next.first_write <= @writes.size
      and @claims[mark.first_claim..next.first_claim] == each.claims
      and @writes[mark.first_write..next.first_write] == each.writes
      and each.saved.is_prefix_of(@saved)
  }
  claim every each in @tries { each.can_be_undone() }

fn Log.clear(edit self) {
  @marks.clear()
  @claims.clear()
  @writes.clear()
  @saved.clear()
  @tries = proof_only([])
}

fn Log.claims_of(self, k: Int) -> [Claim] {
  @claims[@marks[k].first_claim..@marks[k + 1].first_claim]
}

fn Log.writes_of(self, k: Int) -> [Write] {
  @writes[@marks[k].first_write..@marks[k + 1].first_write]
}

// Undoes edit k of a worker's log, and gives its pieces back to their previous holders.
fn roll_back(edit strips: Pieces, stamp: Stamp, log: Log, k: Int) {
  require log.marks[k].stamp == stamp

  // Each piece that's as the edit left it goes back to how the edit found it.
  claim k < log.tries.size and every slot: Slot {
    if piece_at(log.tries[k].found, slot) is some(was)
        and piece_at(old strips, slot) == piece_at(log.tries[k].left, slot) {
      log.tries[k].beaten.has(was.holder) or piece_at(strips, slot) == was
    }
  }

  // No other edit's piece is touched.
  claim every slot: Slot {
    piece_at(strips, slot) == piece_at(old strips, slot)
      or (is_held(old strips, slot, stamp) and piece_at(strips, slot) is not none)
  }

  undo(edit strips, stamp, log.writes_of(k), log.saved)
  release(edit strips, stamp, log.claims_of(k))
  prove every slot: Slot {
    if piece_at(old strips, slot) is some(now) {
      rewound(content(now), slot, log.tries[k].writes, log.saved)
        == rewound(content(now), slot, log.tries[k].writes, log.tries[k].saved)
    }
  } by {
    if piece_at(old strips, slot) is some(now) {
      more_saved(content(now), slot, log.tries[k].writes, log.tries[k].saved, log.saved)
    }
  }
}

// Every change to a piece that's already claimed goes through here, and so does its undoing.
inline fn held_by(strips: Pieces, slot: Slot, stamp: Stamp) -> edit Piece {
  if holder_of(strips, slot) != stamp { panic("an edit only writes what it has claimed") }
  strips[slot.strip()][slot.index()]
}

fn holder_of(strips: Pieces, slot: Slot) -> Stamp { strips[slot.strip()][slot.index()].holder }

fn undo(edit strips: Pieces, stamp: Stamp, writes: [Write], saved: [Side]) {
  claim every slot: Slot { is_rewound(old strips, strips, slot, stamp, writes, saved) }

  for k, write in reverse writes {
    invariant every slot: Slot {
      if piece_at(old strips, slot) is some(was) {
        piece_at(strips, slot) is some(now)
          and now.holder == was.holder
          and (was.holder == stamp or now == was)
          and rewound(content(now), slot, writes[..k], saved)
            == rewound(content(was), slot, writes, saved)
      } else {
        piece_at(strips, slot) is none
      }
    }

    undo_change(edit held_by(edit strips, write.slot, stamp), write.change, saved)
  }
}

inline fn undo_change(edit target: Piece, change: Change, saved: [Side]) {
  claim content(target) == before_change(content(old target), change, saved)
  claim target.holder == old target.holder

  match change {
    :moved(k, point) => target.sides[k].start = point
    :linked(k, across) => target.sides[k].across = across
    :inserted(k) => target.sides.remove(k)
    :extended(size) => target.sides.truncate(size)
    :emptied(Saved { start, end }) => target.sides = copy saved[start..end]
    :reassigned(long) => target.long = long
  }
}

fn release(edit strips: Pieces, stamp: Stamp, claims: [Claim]) {
  claim every slot: Slot { is_released(old strips, strips, slot, stamp, claims) }

  for each in claims {
    held_by(edit strips, each.slot, stamp).holder = each.previous_holder
  }
}
