// Runs a batch of edits on worker threads, in rounds.
//
// In a round, each worker is lent a region of the map, and makes the edits that start there. An
// edit claims pieces as it finds them, and keeps its claims and its undo log until it's committed.
// One that needs more than its region is undone, and tried again on the whole map once all older
// edits have been committed. Any younger edit that holds a piece which it needs then backs off, and
// is tried again in its own turn. So the map ends up just as if the edits had been made in order.
import ./editor { Edit, Refusal }
import ./mesh { Mesh }
import ./piece { Stamp }
import ./plan as planning { Plan, no_strip }
import ./referee { Age, Referee, Report, Standing }
import ./worker { Worker }

// A longer round would have logs that don't fit in a core's cache, and be slower to notice a
// cancel.
const default_round_size = 8192

// The lists are kept from one batch to the next, so that their memory is used again.
pub type Crew { workers: List<Worker> = [], plan: Plan = Plan() }

pub fn Crew.new() -> Crew { Crew {} }

// It stops between rounds if `should_go_on` is false, and the report then leaves out the rest.
pub fn Crew.run(
  edit self,
  edit mesh: Mesh,
  edits: [Edit],
  worker_count: Size,
  round_size: Size = default_round_size,
  should_go_on: fn() -> Bool = always_go_on,
) -> Report {
  require round_size > 0

  spec finished = result.commit_order.size + result.refused.size

  claim finished <= edits.size, result.has_each_once(finished)
  claim result.is_in_order(), result.has_older_winners()

  while @workers.size < worker_count { @workers.push(Worker(mesh.editor.stretch_size)) }

  var referee = Referee()
  while referee.finished < edits.size and should_go_on() {
    invariant referee.finished == referee.standings.size <= edits.size

    round = edits[referee.finished..].first_items(round_size)
    run_round(edit mesh, edit @workers[..worker_count], edit @plan, edit referee, round)
  }

  referee.report
}

pub fn always_go_on() -> Bool { true }

fn run_round(
  edit mesh: Mesh,
  edit workers: [Worker],
  edit plan: Plan,
  edit referee: Referee,
  edits: [Edit],
) {
  claim referee.finished == referee.standings.size == old referee.standings.size + edits.size

  (first_age, first_stamp) = (referee.finished, mesh.take_stamps(edits.size))
  referee.admit(edits.size)
  plan.make(edit mesh, edits, workers.size)
  for k, job in plan.jobs {
    if job.strip == no_strip {
      referee.record(Age(first_age + k), :refused(:no_such_parcel))
    }
  }

  run_workers(edit mesh, edit workers, plan, edits, first_stamp)
  for each in workers {
    for (k, standing) in each.setbacks { referee.record(Age(first_age + k), standing) }
  }

  while referee.next_retry() is some(age) {
    k = age - first_age
    var standing = Standing.made
    mesh.apply_as(first_stamp + u32(k), edits[k]) catch reason { standing = :refused(reason) }
    referee.record(age, standing)
    while mesh.editor.store.beaten.pop() is some(loser) {
      referee.back_off(Age(first_age + (loser - first_stamp)))
    }
  }

  plan.unlist_vacant(edit mesh, referee.standings[first_age..])
  mesh.divide_crowded()
}

fn run_workers(
  edit mesh: Mesh,
  edit workers: [Worker],
  plan: Plan,
  edits: [Edit],
  first_stamp: Stamp,
) {
  borders = plan.borders(mesh.strips.count(), workers.size)
  edit whole = mesh.editor
  for k, edit each in workers {
    whole.store.lend(borders[k], borders[k + 1], k, edit each.editor.store)
  }

  workers.parallel_each((k, edit each) => {
    each.choose(plan.jobs, borders[k], borders[k + 1])
    each.run(edits, plan.jobs, first_stamp, mesh.longs)
  })

  for k, edit each in workers {
    whole.store.take_back(borders[k], borders[k + 1], k, edit each.editor.store)
    whole.crowded.append(each.editor.crowded.take())
  }
}
