// A land map whose parcels can be split, merged and adjusted.

pub module

import cores
import tasks
import ./batch { Crew }
import ./checks
import ./editor
import ./geometry
import ./loading
import ./mesh { Mesh }
import ./referee

pub type Point = geometry.Point
pub type Parcel = mesh.Parcel
pub type BadMap = loading.BadMap
pub type Edit = editor.Edit
pub type Split = editor.Split
pub type Merge = editor.Merge
pub type Move = editor.Move
pub type Deed = editor.Deed
pub type Step = editor.Step
pub type Survey = checks.Survey
pub type Area = checks.Area
pub type Refusal = editor.Refusal
pub type Cause = editor.Cause
pub type Report = referee.Report
pub type Refused = referee.Refused
pub type Collision = referee.Collision

// A batch's task was canceled or ran out of time. The edits in `report` are done, and the others
// have left no trace.
pub data Canceled { report: Report }

pub Canceled is Shown {
  fn text(self) -> Text uses nothing {
    "the batch was canceled after {@report.commit_order.size} commits"
  }
}

// Parcels that cover one piece of land, with no gap or overlap.
pub type Land { mesh: Mesh, crew: Crew = Crew() }

// Links parcels into a map. Their corners may run either way around, and neighbors have to list the
// same corners along the boundary that they share.
pub fn Land.of(parcels: [Parcel]) -> Land fails BadMap uses nothing {
  Land { mesh: loading.link(parcels) }
}

// Returns a parcel, with its corners counterclockwise from the least by x and then y.
pub fn Land.parcel(self, id: Int) -> Parcel? uses nothing { @mesh.parcel(id) }

// Returns every parcel, in order of id. Two maps are the same exactly when these lists are equal.
pub fn Land.parcels(self) -> List<Parcel> uses nothing { @mesh.parcels() }

// Returns twice the total area, which is always a whole number.
pub fn Land.doubled_area(self) -> i128 uses nothing { @mesh.doubled_area() }

// Applies one edit on this thread. If it's refused, the map is as it was.
pub fn Land.apply(edit self, change: Edit) fails Refusal uses nothing { @mesh.apply(change) }

// Fewer edits than this take less time than waking a thread does. A deed counts as its clauses.
const least_edits_per_worker = 250

// Applies a batch of edits, on one thread for each core unless `max_threads` is lower. Each is
// committed or refused just as if `apply` had been called for each in turn.
//
// In a server's request or a test, the workers take turns on one thread.
pub fn Land.apply_all(edit self, edits: [Edit], max_threads: Size? = none) -> Report fails Canceled
    uses tasks {
  require max_threads != 0
  require edits.size <= 1 << 32  // An age has 32 bits.

  claim if succeeds {
    result.has_each_once(edits.size) and result.is_in_order() and result.has_older_winners()
  }

  // A canceled batch's report has the oldest edits.
  claim if fails Canceled { report } {
    report.has_each_once(report.commit_order.size + report.refused.size)
      and report.is_in_order()
      and report.has_older_winners()
  }

  thread_count = min(cores.count(), max_threads else cores.count())
  work = editor.total_work(editor.first_with_work(edits, thread_count * least_edits_per_worker))
  worker_count = min(thread_count, 1 + work / least_edits_per_worker)
  report = @crew.run(edit @mesh, edits, worker_count, should_go_on: () => tasks.yield_now())
  if report.commit_order.size + report.refused.size < edits.size { fail Canceled { report } }
  report
}
