// Making a deed on the whole map. Its steps share one stamp and one part of the store's log, and
// the journal has the rest of what they change.
part of mesh

fn Mesh.attempt_with_journal(edit self, deed: Deed) fails Refusal | OutOfReach {
  claim if fails {
    Mesh.undo_journal returned _ and @longs.all == old @longs.all
  }

  claim not @journal.is_open
  claim if succeeds {
    Mesh.finish_layout returned _ or @own_area() == old @own_area()
  }

  @open_journal()
  @attempt_deed(deed) catch halt {
    @undo_journal()
    fail halt
  }

  @close_journal()
}

fn Mesh.attempt_deed(edit self, deed: Deed) fails Refusal | OutOfReach {
  claim if succeeds {
    Mesh.finish_layout returned _ or @own_area() == old @own_area()
  }

  claim before Editor.check_areas(_) { editor.try_step.calls.size == deed.steps.size }

  editor.carry_out(edit self, deed, @editor.crowded.size)
}

Mesh is Maker {
  Context = Size  // This many pieces were listed as crowded before the deed.

  spec fn land_area(self) -> Int { @own_area() }

  fn check_start(edit self, deed: Deed, _already_crowded: Size) {
    @editor.check_surveys(deed, k => @directory.get(deed.surveys[k].parcel), @longs.all)
  }

  fn make_step(edit self, step: Step, _place: Int, already_crowded: Size) {
    claim Mesh.attempt_step.calls.size <= 1
    claim if succeeds { Mesh.attempt_step(step: step) returned _ }
    claim if fails Refusal(_) { Mesh.attempt_step(step: step) failed _ }

    @attempt_step(step)
    @refit_envelopes()
    if @editor.has_crowded_much(already_crowded) { @divide_newly_crowded(already_crowded) }
  }

  fn check_end(edit self, areas: [Area], _already_crowded: Size) {
    @editor.check_areas(areas, k => @directory.get(areas[k].parcel), @longs.all)
  }
}

// A deed may have any number of steps, and each would be slower than the last if a piece could go
// on growing. The pieces that were listed before it began are left for the end of the round.
fn Mesh.divide_newly_crowded(edit self, already_crowded: Size) fails OutOfReach {
  claim if succeeds {
    Mesh.finish_layout returned _ or @own_area() == old @own_area()
  }

  all = Set.of(@editor.crowded[already_crowded..])
  while @editor.crowded.size > already_crowded and @editor.crowded.pop() is some(crowded) {
    if @editor.is_crowded(@editor.store.piece(crowded)) { @divide(crowded, all) }
  }
}

// Each layout of a long parcel may log all of it, so a deed that went on reshaping a road would
// fill the memory. Shortening the log only once it has doubled keeps the time in proportion.
fn Mesh.keep_log_short(edit self) {
  if @editor.store.log_size() < 2 * @journal.shortened_log_size + @log_slack { return }
  @editor.store.shorten_log()
  @journal.shortened_log_size = @editor.store.log_size()
}
