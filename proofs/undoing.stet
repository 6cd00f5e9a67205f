// What a log means, for the store's claims.
part of store

spec fn piece_at(strips: Pieces, slot: Slot) -> Piece? { strips[slot.strip()].get(slot.index()) }

spec fn is_held(strips: Pieces, slot: Slot, stamp: Stamp) -> Bool {
  piece_at(strips, slot) is some(held) and held.holder == stamp
}

// An edit that has ended: the pieces as it found them and as it left them, and what it logged.
data Try {
  stamp: Stamp,
  found: Pieces,
  left: Pieces,
  beaten: List<Stamp>,
  claims: List<Claim>,
  writes: List<Write>,
  saved: List<Side>,
}

spec fn Try.can_be_undone(self) -> Bool {
  can_be_undone(@found, @left, @stamp, @beaten, @claims, @writes, @saved)
}

// Whether an edit has only logged what it holds, and its log would bring each piece back to how it
// was found, unless the piece's holder has backed off. Each of those is either untouched, or has
// been claimed from an older edit.
spec fn can_be_undone(
  found: Pieces,
  strips: Pieces,
  stamp: Stamp,
  beaten: [Stamp],
  claims: [Claim],
  writes: [Write],
  saved: [Side],
) -> Bool {
  (every write in writes {
    is_held(strips, write.slot, stamp) and is_saved(write, saved)
  })
    and (every each in claims {
      is_held(strips, each.slot, stamp)
        and if piece_at(found, each.slot) is some(was) {
          beaten.has(was.holder) or each.previous_holder == was.holder
        } else {
          true
        }
    })
    and every slot: Slot {
      if piece_at(found, slot) is some(was) {
        piece_at(strips, slot) is some(now)
          and (beaten.has(was.holder)
            or (rewound(content(now), slot, writes, saved) == content(was)
              and (now == was
                or (now.holder == stamp
                  and (was.holder == stamp
                    or (was.holder < stamp and any each in claims { each.slot == slot }))))))
      }
    }
}

// All of a piece but its holder.
pub spec data Content { sides: List<Side>, long: Slot }

pub spec fn content(whole: Piece) -> Content { Content { sides: whole.sides, long: whole.long } }

spec fn is_saved(write: Write, saved: [Side]) -> Bool {
  if write.change is :emptied(range) { range.start <= range.end <= saved.size } else { true }
}

spec fn before_change(now: Content, change: Change, saved: [Side]) -> Content {
  sides = now.sides
  match change {
    :moved(k, start) if k < sides.size => Content {
      ..now,
      sides: sides.with_item_at(k, Side { ..sides[k], start }),
    }
    :linked(k, across) if k < sides.size => Content {
      ..now,
      sides: sides.with_item_at(k, Side { ..sides[k], across }),
    }
    :inserted(k) if k < sides.size => Content { ..now, sides: sides.without(k) }
    :extended(size) if size < sides.size => Content { ..now, sides: sides[..size] }
    :emptied(Saved { start, end }) if start <= end <= saved.size => Content {
      ..now,
      sides: saved[start..end],
    }
    :reassigned(long) => Content { ..now, long }
    else => now
  }
}

// What the piece in `slot` had before these writes.
spec fn rewound(now: Content, slot: Slot, writes: [Write], saved: [Side]) -> Content {
  last = writes.last() else return now
  before = if last.slot == slot { before_change(now, last.change, saved) } else { now }
  rewound(before, slot, writes[..writes.size - 1], saved)
}

spec fn is_rewound(
  before: Pieces,
  after: Pieces,
  slot: Slot,
  stamp: Stamp,
  writes: [Write],
  saved: [Side],
) -> Bool {
  was = piece_at(before, slot) else return piece_at(after, slot) is none
  piece_at(after, slot) is some(now)
    and now.holder == was.holder
    and (was.holder == stamp or now == was)
    and content(now) == rewound(content(was), slot, writes, saved)
}

spec fn is_released(
  before: Pieces,
  after: Pieces,
  slot: Slot,
  stamp: Stamp,
  claims: [Claim],
) -> Bool {
  was = piece_at(before, slot) else return piece_at(after, slot) is none
  now = piece_at(after, slot) else return false
  if every each in claims { each.slot != slot } { return now == was }
  was.holder == stamp
    and content(now) == content(was)
    and any each in claims { each.slot == slot and each.previous_holder == now.holder }
}

// Saving more sides doesn't change what the earlier writes mean.
proof fn more_saved(now: Content, slot: Slot, writes: [Write], saved: [Side], more: [Side]) {
  require saved.is_prefix_of(more)
  require every write in writes { is_saved(write, saved) }

  claim rewound(now, slot, writes, more) == rewound(now, slot, writes, saved)

  if writes.last() is some(last) {
    before = if last.slot == slot { before_change(now, last.change, saved) } else { now }
    more_saved(before, slot, writes[..writes.size - 1], saved, more)
  }
}
