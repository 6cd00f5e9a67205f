// What each of the store's writes does to the map's area.
part of store

spec data AddedArea { value: Int = 0 }

spec fn total_area(strips: Pieces) -> Int { strips.sum(pieces => pieces.sum(each => each.area())) }

// Twice the area of all the pieces.
pub spec fn Store.area(self) -> Int { total_area(@strips) }

// The same, apart from any effect of undoing the edits that the one in hand has beaten.
pub spec fn Store.own_area(self) -> Int { total_area(@strips) - @evicted_area.value }

pub spec fn Store.held(self, slot: Slot) -> Piece { @at(slot) else Piece {} }
pub spec fn Store.holds(self, slot: Slot) -> Bool { is_held(@strips, slot, @stamp) }
pub spec fn Store.saved_sides(self) -> [Side] { @log.saved }

// Whether the edit in hand has written nothing since `before`.
pub spec fn Store.has_only_claimed_since(self, before: Store) -> Bool {
  @stamp == before.stamp and @own_area() == before.own_area() and every slot: Slot {
    if before.holds(slot) { @at(slot) == before.at(slot) }
  }
}

// Whether it has at most added corners to edges since `before`.
pub spec fn Store.has_only_divided_since(self, before: Store) -> Bool {
  @stamp == before.stamp and @own_area() == before.own_area() and every slot: Slot {
    if before.holds(slot) {
      @holds(slot)
        and @held(slot).long == before.held(slot).long
        and (@held(slot).sides.size == 0) == (before.held(slot).sides.size == 0)
    }
  }
}

// Whether it has written just one piece since `before`, which it still holds.
pub spec fn Store.has_only_changed(self, slot: Slot, before: Store) -> Bool {
  @holds(slot)
    and before.holds(slot)
    and @own_area() - @held(slot).area() == before.own_area() - before.held(slot).area()
    and every other: Slot { other == slot or @at(other) == before.at(other) }
}

// Whether `sides` is `earlier` and then a run of the ring's sides, as far as its ends and its area
// can tell.
pub spec fn continues_with(earlier: [Side], sides: [Side], ring: [Side], run: Run) -> Bool {
  last = run.last(ring.size)
  run.is_part_of(ring.size)
    and sides.size > 0
    and sides[0] == (earlier.first() else ring[run.first])
    and area.leading_to(sides, ring[last].start)
      == area.leading_to(earlier, ring[run.first].start) + area.between(ring, run.first, last)
}

// What moving corner k adds to a piece's area. A stretch has only one edge at each of its ends.
pub spec fn gain_by_move(was: Piece, k: Int, to: Point) -> Int {
  size = was.sides.size
  if not (0 <= k < size) { return 0 }
  from = was.sides[k].start
  previous = was.sides[if k == 0 { size - 1 } else { k - 1 }].start
  next = was.sides[if k == size - 1 { 0 } else { k + 1 }].start
  (if was.long != nowhere and k == 0 { 0 } else { area.swept(previous, from, to) })
    - if was.long != nowhere and k == size - 1 { 0 } else { area.swept(next, from, to) }
}

proof fn moved_area(was: Piece, now: Piece, k: Int, to: Point) {
  require 0 <= k < was.sides.size and now.long == was.long
  require now.sides == was.sides.with_item_at(k, Side { ..was.sides[k], start: to })

  claim now.area() == was.area() + gain_by_move(was, k, to)

  last = was.sides.size - 1
  if k < last {
    area.same_corners(was.sides, k + 1, now.sides, k + 1, last - k - 1)
  }
}

// A new corner adds the triangle that it makes with its edge.
proof fn divided_area(was: Piece, now: Piece, k: Int) {
  require 0 <= k < was.sides.size - Int(was.long != nowhere) and now.long == was.long
  require now.sides.size == was.sides.size + 1
  require every i, side in was.sides { now.sides[i + Int(i > k)] == side }

  claim now.area()
    == was.area() + geometry.turn(
      was.sides[k].start,
      now.sides[k + 1].start,
      was.sides[if k + 1 == was.sides.size { 0 } else { k + 1 }].start,
    )

  last = was.sides.size - 1
  area.same_corners(was.sides, 0, now.sides, 0, k)
  if k < last {
    area.same_corners(was.sides, k + 1, now.sides, k + 2, last - k - 1)
  }
}
