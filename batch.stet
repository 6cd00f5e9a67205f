// Runs a batch of edits on worker threads.
import cores
import tasks { Notify }
import ./claims { Claims, Halt }
import ./editor { Edit, Editor, Refusal }
import ./mesh { Mesh }
import ./referee { Referee, Report }
import ./shard { Age }
import ./sharing { LockedReferee, LockedShard, Rulings, Shards }

// If the caller is canceled, the report leaves out the edits that didn't finish.
pub fn run(edit mesh: Mesh, edits: [Edit], worker_count: Size) -> Report {
  changed = Notify.new()
  var shards = List<LockedShard>()
  for part in take replace(edit mesh.shards, []) { shards.push(LockedShard(part, changed)) }

  referee = LockedReferee(Referee(edits.size, worker_count), changed)
  report = with Shards = edit shards, Rulings = take referee {
    _ = cores.map(List.filled_by(worker_count, seat => seat), seat => work(seat, edits, changed))
    Rulings.report()
  }

  for edit locked in shards { mesh.shards.push(locked.take_shard()) }
  report
}

// A cancel reaches every worker, so one that stops with an edit in its seat strands nobody.
fn work(seat: Size, edits: [Edit], changed: Notify) {
  var editor = Editor.new(Claims(seat, changed)), dealt = Rulings.deal(seat)
  while dealt is some(age) and tasks.yield_now() {
    editor.store.age = age
    dealt = run_edit(edit editor, seat, edits[age]) catch halt {
      editor.undo()
      editor.store.release_all()
      if halt is :canceled or not changed.wait_until(() => Rulings.retry(seat)) { return }
      continue
    }

    editor.store.release_all()
  }
}

// Commits or refuses an edit, and returns the worker's next one. A refusal also has to go through
// the referee while its claims are held, to get its place among the commits.
fn run_edit(edit editor: Editor<Claims>, seat: Size, change: Edit) -> Age? fails Halt {
  var refusal: Refusal? = none
  editor.attempt(change) catch Refusal(reason) { refusal = reason }
  :finished(next) = Rulings.finish(seat, refusal) else fail :beaten
  if refusal is none { editor.commit() } else { editor.undo() }
  next
}
