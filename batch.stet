// Runs a batch of edits, for now on one thread.
import tasks
import ./editor { Edit, Refusal }
import ./mesh { Mesh }
import ./referee { Referee, Report }

// If the caller is canceled, the report leaves out the edits that didn't finish.
pub fn run(edit mesh: Mesh, edits: [Edit], _worker_count: Size) -> Report {
  var referee = Referee(edits.size, 1)
  while tasks.yield_now() and referee.deal(0) is some(age) {
    var refusal: Refusal? = none
    mesh.apply(edits[age]) catch reason { refusal = reason }
    _ = referee.finish(0, refusal)
  }

  referee.report
}
