// Checking a deed's surveys and areas. Each claims all of the parcel that it reads, so its verdict
// is taken back if an older edit changes any of that.
part of editor

// In both of these, `slot_of` gives the slot that the directory has for item k's parcel.
pub inline fn Editor.check_surveys(edit self, deed: Deed, slot_of: fn(Int) -> Slot, longs: [Long])
    fails Refusal | OutOfReach {
  claim @store.has_only_claimed_since(old @store)
  claim if fails Refusal(refusal) { refusal is :at_survey(k, _) and k < deed.surveys.size }

  // If they pass for a deed with a move, each parcel that's in one piece has just the corners
  // listed.
  claim if succeeds and any step in deed.steps { step is :move_corner(_) } {
    every k, survey in deed.surveys { @has_exactly(slot_of(k), survey) }
  }

  // A move swings each side from the next corner, even if that's on a straight line.
  is_exact = not deed.surveys.is_empty() and deed.steps.any(step => step is :move_corner(_))
  for k, survey in deed.surveys {
    invariant if is_exact {
      every i in 0..k { @has_exactly(slot_of(i), deed.surveys[i]) }
    }

    listed = slot_of(k)
    if not @has_parcel(listed) { fail Refusal.at_survey(k, :no_such_parcel) }
    @store.effort += survey.corners.size
    is_fit = if listed.is_long() {
      checks.fits(survey, @boundary(longs[listed.index()]), is_exact)
    } else {
      checks.fits(survey, @store.piece(listed).sides, is_exact)
    }

    if not is_fit { fail Refusal.at_survey(k, :not_as_surveyed) }
  }
}

spec fn Editor.has_exactly(self, listed: Slot, survey: Survey) -> Bool {
  listed.is_long()
    or (@store.holds(listed) and checks.lists_exactly(survey.corners, @store.held(listed).sides))
}

pub inline fn Editor.check_areas(edit self, areas: [Area], slot_of: fn(Int) -> Slot, longs: [Long])
    fails Refusal | OutOfReach {
  claim @store.has_only_claimed_since(old @store)

  // If they pass, each parcel that's in one piece is there and has an area within its bounds.
  claim if succeeds {
    every k, bounds in areas { @is_within(slot_of(k), bounds) }
  }

  // If they don't, the refusal names the first that fails.
  claim if fails Refusal(refusal) {
    refusal is :at_area(k, _)
      and k < areas.size
      and (slot_of(k).is_long() or not @is_within(slot_of(k), areas[k]))
      and every i in 0..k { @is_within(slot_of(i), areas[i]) }
  }

  for k, bounds in areas {
    invariant every i in 0..k { @is_within(slot_of(i), areas[i]) }

    listed = slot_of(k)
    if not @has_parcel(listed) { fail Refusal.at_area(k, :no_such_parcel) }
    actual = if listed.is_long() {
      @doubled_area(longs[listed.index()])
    } else {
      piece.doubled_area(@store.piece(listed).sides)
    }

    if not checks.allows(bounds, actual) { fail Refusal.at_area(k, :area_out_of_bounds) }
  }
}

spec fn Editor.is_within(self, listed: Slot, bounds: Area) -> Bool {
  sides = @store.held(listed).sides
  listed.is_long()
    or (listed != nowhere
      and @store.holds(listed)
      and sides.size > 0
      and bounds.least <= area.inside(sides) <= bounds.most)
}
