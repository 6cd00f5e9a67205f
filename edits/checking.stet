// Checking a deed's surveys and areas. Each claims all of the parcel that it reads, so its verdict
// is taken back if an older edit changes any of that.
part of editor

// In both of these, `slot_of` gives the slot that the directory has for item k's parcel.
pub inline fn Editor.check_surveys(
  edit self,
  surveys: [Survey],
  slot_of: fn(Int) -> Slot,
  longs: [Long],
) fails Refusal | OutOfReach {
  for k, survey in surveys {
    listed = slot_of(k)
    if not @has_parcel(listed) { fail Refusal.at_survey(k, :no_such_parcel) }
    is_fit = if listed.is_long() {
      checks.fits(survey, @boundary(longs[listed.index()]))
    } else {
      checks.fits(survey, @store.piece(listed).sides)
    }

    if not is_fit { fail Refusal.at_survey(k, :not_as_surveyed) }
  }
}

pub inline fn Editor.check_areas(edit self, areas: [Area], slot_of: fn(Int) -> Slot, longs: [Long])
    fails Refusal | OutOfReach {
  for k, bounds in areas {
    listed = slot_of(k)
    if not @has_parcel(listed) { fail Refusal.at_area(k, :no_such_parcel) }
    actual = if listed.is_long() {
      @doubled_area(longs[listed.index()])
    } else {
      piece.doubled_area(@store.piece(listed).sides)
    }

    if not checks.allows(bounds, actual) { fail Refusal.at_area(k, :area_out_of_bounds) }
  }
}
