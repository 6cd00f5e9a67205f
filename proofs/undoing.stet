// What a log means, for the store's claims.
part of store

spec fn piece_at(strips: Pieces, slot: Slot) -> Piece? { strips[slot.strip()].get(slot.index()) }

spec fn is_held(strips: Pieces, slot: Slot, stamp: Stamp) -> Bool {
  piece_at(strips, slot) is some(held) and held.holder == stamp
}

spec fn is_taken_from(
  previous: Stamp,
  holder: Stamp,
  slot: Slot,
  stamp: Stamp,
  log: Log,
  first_claim: u32,
) -> Bool {
  holder == stamp
    and (previous == stamp
      or (previous < stamp
        and any k in first_claim..log.claims.size { log.claims[k].slot == slot }))
}

// All of a piece but its holder.
pub spec data Content { sides: List<Side>, long: Slot }

pub spec fn content(whole: Piece) -> Content { Content { sides: whole.sides, long: whole.long } }

spec fn is_saved(step: Step, saved: [Side]) -> Bool {
  if step.change is :emptied(range) { range.start <= range.end <= saved.size } else { true }
}

spec fn before_change(now: Content, change: Change, saved: [Side]) -> Content {
  sides = now.sides
  match change {
    :moved(k, start) if k < sides.size => Content {
      ..now,
      sides: sides.with_item_at(k, Side { ..sides[k], start }),
    }
    :linked(k, across) if k < sides.size => Content {
      ..now,
      sides: sides.with_item_at(k, Side { ..sides[k], across }),
    }
    :inserted(k) if k < sides.size => Content { ..now, sides: sides.without(k) }
    :extended(size) if size < sides.size => Content { ..now, sides: sides[..size] }
    :emptied(Saved { start, end }) if start <= end <= saved.size => Content {
      ..now,
      sides: saved[start..end],
    }
    :reassigned(long) => Content { ..now, long }
    else => now
  }
}

// What the piece in `slot` had before these steps.
spec fn rewound(now: Content, slot: Slot, steps: [Step], saved: [Side]) -> Content {
  last = steps.last() else return now
  before = if last.slot == slot { before_change(now, last.change, saved) } else { now }
  rewound(before, slot, steps[..steps.size - 1], saved)
}

spec fn is_rewound(
  before: Pieces,
  after: Pieces,
  slot: Slot,
  stamp: Stamp,
  steps: [Step],
  saved: [Side],
) -> Bool {
  was = piece_at(before, slot) else return piece_at(after, slot) is none
  piece_at(after, slot) is some(now)
    and now.holder == was.holder
    and (was.holder == stamp or now == was)
    and content(now) == rewound(content(was), slot, steps, saved)
}

spec fn is_released(
  before: Pieces,
  after: Pieces,
  slot: Slot,
  stamp: Stamp,
  claims: [Claim],
) -> Bool {
  was = piece_at(before, slot) else return piece_at(after, slot) is none
  now = piece_at(after, slot) else return false
  if every each in claims { each.slot != slot } { return now == was }
  was.holder == stamp
    and content(now) == content(was)
    and any each in claims { each.slot == slot and each.previous_holder == now.holder }
}

// Saving more sides doesn't change what the earlier steps mean.
proof fn more_saved(now: Content, slot: Slot, steps: [Step], saved: [Side], more: [Side]) {
  require saved.is_prefix_of(more)
  require every step in steps { is_saved(step, saved) }

  claim rewound(now, slot, steps, more) == rewound(now, slot, steps, saved)

  if steps.last() is some(last) {
    before = if last.slot == slot { before_change(now, last.change, saved) } else { now }
    more_saved(before, slot, steps[..steps.size - 1], saved, more)
  }
}
