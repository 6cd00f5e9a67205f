// Making a deed on the whole map. Its steps share one stamp and one stretch of the store's log, and
// the journal has the rest of what they change.
part of mesh

fn Mesh.attempt_with_journal(edit self, deed: Deed) fails Refusal | OutOfReach {
  claim if fails {
    Mesh.undo_journal returned _ and @longs.all == old @longs.all
  }

  claim not @journal.is_open
  claim if succeeds {
    Mesh.finish_layout returned _ or @own_area() == old @own_area()
  }

  @open_journal()
  @attempt_deed(deed) catch halt {
    @undo_journal()
    fail halt
  }

  @close_journal()
}

fn Mesh.attempt_deed(edit self, deed: Deed) fails Refusal | OutOfReach {
  claim if succeeds {
    Mesh.finish_layout returned _ or @own_area() == old @own_area()
  }

  // The surveys come first, then each step once and in order, and then the areas. A deed is only
  // made if all of those pass, and a refused step is the last that's tried.
  claim before Mesh.attempt_step(_, step) {
    Editor.check_surveys(deed: deed) returned _
      and deed.steps.get(Mesh.attempt_step.calls.size) == step
  }

  claim before Editor.check_areas(_) { Mesh.attempt_step.calls.size == deed.steps.size }
  claim if succeeds {
    Editor.check_surveys(deed: deed) returned _ and Editor.check_areas(areas: deed.areas) returned _
  }

  claim every Mesh.attempt_step(_, _) failed _ { fails }
  claim if fails Refusal(:at_step(position, _)) { Mesh.attempt_step.calls.size == position + 1 }

  @editor.check_surveys(deed, k => @directory.get(deed.surveys[k].parcel), @longs.all)
  already_crowded = @editor.crowded.size
  for k, step in deed.steps {
    invariant Mesh.finish_layout returned _ or @own_area() == old @own_area()

    @attempt_step(step) catch Refusal(reason) { fail Refusal.at_step(k, reason.cause()) }
    @refit_envelopes()
    if @editor.has_crowded_much(already_crowded) { @divide_newly_crowded(already_crowded) }
  }

  @editor.check_areas(deed.areas, k => @directory.get(deed.areas[k].parcel), @longs.all)
}

// A deed may have any number of steps, and each would be slower than the last if a piece could go
// on growing. The pieces that were listed before it began are left for the end of the round.
fn Mesh.divide_newly_crowded(edit self, already_crowded: Size) fails OutOfReach {
  claim if succeeds {
    Mesh.finish_layout returned _ or @own_area() == old @own_area()
  }

  all = Set.of(@editor.crowded[already_crowded..])
  while @editor.crowded.size > already_crowded and @editor.crowded.pop() is some(crowded) {
    if @editor.is_crowded(@editor.store.piece(crowded)) { @divide(crowded, all) }
  }
}

// Each layout of a long parcel may log all of it, so a deed that went on reshaping a road would
// fill the memory. Shortening the log only once it has doubled keeps the time in proportion.
fn Mesh.keep_log_short(edit self) {
  if @editor.store.log_size() < 2 * @journal.shortened_log_size + @log_slack { return }
  @editor.store.shorten_log()
  @journal.shortened_log_size = @editor.store.log_size()
}
