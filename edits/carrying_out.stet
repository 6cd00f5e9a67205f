// Going through a deed's clauses, in the same way for a worker and for the whole map.
part of editor

// A worker's editor, or the whole map.
pub trait Maker {
  type Context  // This is whatever else it has to know during one deed.

  spec land_area(self) -> Int

  check_start(edit self, deed: Deed, context: Self.Context) fails Refusal | OutOfReach

  // `place` is the step's place among all of the deed's clauses.
  make_step(edit self, step: Step, place: Int, context: Self.Context) fails Refusal | OutOfReach

  check_end(edit self, areas: [Area], context: Self.Context) fails Refusal | OutOfReach
}

// Makes a deed, or fails partway through it.
pub fn carry_out<M: Maker>(edit maker: M, deed: Deed, context: M.Context)
    fails Refusal | OutOfReach {
  // The surveys come first, then each step once and in order, and then the areas. A deed is only
  // made if all of those pass, and a refused step is the last that's tried. Each caller claims
  // that the areas come last, since that claim is rejected here once the package is a dependency.
  claim before try_step(_, step) {
    Editor.check_surveys(deed: deed) returned _ and deed.steps.get(try_step.calls.size) == step
  }

  claim if succeeds {
    Editor.check_surveys(deed: deed) returned _ and Editor.check_areas(areas: deed.areas) returned _
  }

  claim every try_step(_, _) failed _ { fails }
  claim if fails Refusal(:at_step(position, _)) { try_step.calls.size == position + 1 }

  maker.check_start(deed, context)
  for k, step in deed.steps {
    invariant Mesh.finish_layout returned _ or maker.land_area() == old maker.land_area()

    try_step(edit maker, step, deed.surveys.size + k, context) catch Refusal(reason) {
      fail Refusal.at_step(k, reason.cause())
    }
  }

  maker.check_end(deed.areas, context)
}

// A claim can't name the calls of a trait's member, so they go through here.
inline fn try_step<M: Maker>(edit maker: M, step: Step, place: Int, context: M.Context)
    fails Refusal | OutOfReach {
  maker.make_step(step, place, context)
}

// A worker only changes pieces, so the store's log is enough to undo all of the steps.
fn Editor.attempt_deed(edit self, deed: Deed, jobs: [Job], longs: [Long])
    fails Refusal | OutOfReach {
  claim if succeeds { @store.own_area() == old @store.own_area() }
  claim before Editor.check_areas(_) { try_step.calls.size == deed.steps.size }

  carry_out(edit self, deed, Brief { jobs, longs, already_crowded: @crowded.size })
}

// What a worker is given for a deed, and how many pieces were listed as crowded before it.
data Brief { jobs: [Job], longs: [Long], already_crowded: Size }

Editor is Maker {
  Context = Brief

  spec fn land_area(self) -> Int { @store.own_area() }

  fn check_start(edit self, deed: Deed, brief: Brief) {
    @check_surveys(deed, k => brief.jobs[k].first, brief.longs)
  }

  fn make_step(edit self, step: Step, place: Int, brief: Brief) {
    claim Editor.attempt_step.calls.size <= 1
    claim if succeeds { Editor.attempt_step(step: step) returned _ }
    claim if fails Refusal(_) { Editor.attempt_step(step: step) failed _ }

    if @has_crowded_much(brief.already_crowded) { fail OutOfReach {} }
    @attempt_step(step, brief.jobs[place], brief.longs)
  }

  fn check_end(edit self, areas: [Area], brief: Brief) {
    jobs = brief.jobs.last_items(areas.size)
    @check_areas(areas, k => jobs[k].first, brief.longs)
  }
}
