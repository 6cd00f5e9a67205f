// Runs a batch of edits on worker threads, in rounds.
//
// In a round, each worker is lent a region of the map, and makes the edits that start there. An
// edit claims pieces as it finds them, and keeps its claims and its undo log until it's committed.
// One that needs more than its region is undone, and tried again on the whole map once all older
// edits have been committed. Any younger edit that holds a piece which it needs then backs off, and
// is tried again in its own turn. So the map ends up just as if the edits had been made in order.
//
// One edit of a long parcel can take as long as a whole round of others. So a round asks whether to
// go on before each retry, and whenever the workers have done a shift's work.
import ./editor { Edit, Refusal }
import ./mesh { Mesh, Parcel }
import ./piece { Stamp }
import ./plan as planning { Plan, no_strip }
import ./referee { Age, Referee, Refused, Report, Standing }
import ./worker { Worker }

// A longer round would have logs that don't fit in a core's cache. A deed counts as its clauses.
const default_round_size = 8192

// A round of long deeds has this many for each worker, so that they can be shared out.
const least_deeds_per_worker = 4

// Planning a round can't be canceled. So past this many clauses, it only has a deed for each
// worker.
const most_clauses_to_share = 1 << 20

// The lists are kept from one batch to the next, so that their memory is used again.
pub type Crew { workers: List<Worker> = [], plan: Plan = Plan() }

pub fn Crew.new() -> Crew { Crew {} }

// It stops between edits if `should_go_on` is false, and the report then leaves out the rest.
pub fn Crew.run(
  edit self,
  edit mesh: Mesh,
  edits: [Edit],
  worker_count: Size,
  round_size: Size = default_round_size,
  should_go_on: fn() -> Bool = always_go_on,
) -> Report {
  require round_size > 0

  spec finished = result.commit_order.size + result.refused.size

  claim finished <= edits.size, result.has_each_once(finished)
  claim result.is_in_order(), result.has_older_winners()

  // The map and the report are those of the same edits one at a time, on any number of workers.
  tested claim one_at_a_time(old mesh, edits[..finished])
    == (mesh.parcels(), Report { ..result, collisions: [] })

  while @workers.size < worker_count { @workers.push(Worker(mesh.editor.stretch_size)) }

  var referee = Referee()
  while referee.finished < edits.size and should_go_on() {
    round = next_round(edits[referee.finished..], round_size, worker_count)
    run_round(
      edit mesh,
      edit @workers[..worker_count],
      edit @plan,
      edit referee,
      round,
      should_go_on,
    )
  }

  referee.report
}

fn next_round(edits: [Edit], round_size: Size, worker_count: Size) -> [Edit] {
  count = editor.first_with_work(edits, round_size).size
  few_each = edits.first_items(least_deeds_per_worker * worker_count)
  to_share = editor.first_with_work(few_each, most_clauses_to_share).size
  edits.first_items(max(count, min(max(to_share, worker_count), round_size)))
}

// This is what a batch is compared with. Only its claim and the tests should call it.
pub fn one_at_a_time(start: Mesh, edits: [Edit]) -> (List<Parcel>, Report) {
  var mesh = copy start, report = Report {}
  for k, change in edits {
    mesh.apply(change) catch reason {
      report.refused.push(Refused {
        index: Age(k),
        reason,
        commits_before: report.commit_order.size,
      })

      continue
    }

    report.commit_order.push(Age(k))
  }

  (mesh.parcels(), report)
}

pub fn always_go_on() -> Bool { true }

fn run_round(
  edit mesh: Mesh,
  edit workers: [Worker],
  edit plan: Plan,
  edit referee: Referee,
  edits: [Edit],
  should_go_on: fn() -> Bool,
) {
  proved require referee.finished == referee.standings.size

  // It finishes every edit, unless it's canceled and undoes the rest.
  claim referee.finished == referee.standings.size <= old referee.standings.size + edits.size
  claim withdraw returned _ or referee.finished == old referee.standings.size + edits.size

  claim never uses Referee.record except [record_first_tries, retry]
  claim never uses Mesh.apply_as except [retry]

  // An edit is tried again under the stamp that it first had.
  claim before retry(_, judge, stamp, change) {
    k = judge.finished - old referee.finished
    last run_workers(_, _, _, _, first) returned _ and stamp == first + k and edits.get(k) == change
  }

  // Only an undone edit is, and a round has no more retries than edits.
  claim before retry(_, judge) { judge.standings.get(judge.finished) == :undone }
  claim if succeeds { retry.calls.size <= edits.size }

  (first_age, first_stamp) = (referee.finished, mesh.take_stamps(edits.size))
  plan.make(edit mesh, edits, workers.size)
  run_workers(edit mesh, edit workers, plan, edits, first_stamp, should_go_on)
  record_first_tries(edit referee, plan.strips, workers)

  while referee.next_retry() is some(age) {
    invariant retry.calls.size
      <= referee.finished
        - first_age
        + Int(referee.standings.get(referee.finished) is some(next) and next is not :undone)

    k = age - first_age
    if not should_go_on() {
      withdraw(edit mesh, edit referee, first_stamp + u32(k))
      break
    }

    retry(edit mesh, edit referee, first_stamp + u32(k), edits[k])
  }

  plan.unlist_vacant(edit mesh, referee.standings[first_age..])
  mesh.divide_crowded()
}

// Takes back every unfinished edit. The oldest of them has this stamp, and stands undone already.
fn withdraw(edit mesh: Mesh, edit referee: Referee, stamp: Stamp) {
  claim referee.finished == referee.standings.size == old referee.finished

  mesh.editor.store.undo_younger(stamp)
  referee.dismiss_unfinished()
}

// Makes the oldest unfinished edit on the whole map, where it wins any piece that it needs.
fn retry(edit mesh: Mesh, edit referee: Referee, stamp: Stamp, change: Edit) {
  spec age = old referee.finished

  claim referee.finished == age and referee.standings.size == old referee.standings.size
  claim match referee.standings[age] {
    :made => Mesh.apply_as(stamp: stamp, change: change) returned _
    :refused(reason) => any Mesh.apply_as(_, _, _) failed given { given == reason }
    :undone => false
  }

  // The referee hears of each edit that backs off, and no other younger edit's piece is touched.
  claim mesh.editor.store.stamp == stamp and mesh.editor.store.spares_younger(old mesh.editor.store)
  claim every loser in mesh.editor.store.beaten { referee.has_beaten(age, age + loser - stamp) }

  // No other edit's standing changes.
  claim every other, standing in old referee.standings {
    other == age
      or referee.standings[other] == standing
      or any loser in mesh.editor.store.beaten { other == age + loser - stamp }
  }

  var standing = Standing.made
  mesh.apply_as(stamp, change) catch reason { standing = :refused(reason) }
  referee.record(Age(referee.finished), standing)
  for loser in reverse mesh.editor.store.beaten {
    referee.back_off(Age(referee.finished + (loser - stamp)))
  }
}

// Has the referee take on a round's edits, as the workers have left them.
fn record_first_tries(edit referee: Referee, strips: [u8], workers: [Worker]) {
  spec first = old referee.standings.size

  claim referee.standings.size == first + strips.size and referee.finished == old referee.finished

  // An edit stands as its worker reports. If it has none, it doesn't stand as made.
  claim every each in workers { are_recorded(referee, first, workers, each.queue) }
  claim every k in 0..strips.size {
    if referee.standings[first + k] is :made { is_reported(workers, k, :made) }
  }

  first_age = referee.standings.size
  referee.admit(strips.size)
  for k, strip in strips {
    if strip == no_strip {
      referee.record(Age(first_age + k), :refused(:no_such_parcel))
    }
  }

  for number, each in workers {
    invariant every i in 0..number { are_recorded(referee, first, workers, workers[i].queue) }

    for turn, k in each.queue {
      invariant every i in 0..number { are_recorded(referee, first, workers, workers[i].queue) }
      invariant are_recorded(referee, first, workers, each.queue[..turn])

      referee.record(Age(first_age + k), each.standings[turn])
    }
  }
}

spec fn are_recorded(referee: Referee, first: Int, workers: [Worker], queue: [u32]) -> Bool {
  every k in queue {
    referee.standings.get(first + k) is some(standing) and is_reported(workers, k, standing)
  }
}

spec fn is_reported(workers: [Worker], k: Int, standing: Standing) -> Bool {
  any each in workers { each.reports(k, standing) }
}

fn run_workers(
  edit mesh: Mesh,
  edit workers: [Worker],
  plan: Plan,
  edits: [Edit],
  first_stamp: Stamp,
  should_go_on: fn() -> Bool,
) {
  // Each edit that starts in the map goes to exactly one worker.
  claim every k, strip in plan.strips {
    if strip < mesh.strips.count() {
      any each in workers { each.has(k) }
    }
  }

  claim every k in 0..plan.strips.size {
    every j in 0..workers.size {
      every i in 0..j { not (workers[i].has(k) and workers[j].has(k)) }
    }
  }

  claim every each in workers { each.first_stamp == first_stamp }

  borders = plan.borders(mesh.strips.count(), workers.size)
  edit whole = mesh.editor
  for k, edit each in workers {
    whole.store.lend(borders[k], borders[k + 1], k, edit each.editor.store)
  }

  workers.parallel_each((k, edit each) => {
    each.take_on(plan.strips, borders[k], borders[k + 1], first_stamp)
    each.work_shift(edits, plan, first_stamp, mesh.longs.all)
  })

  // A worker's thread can't see a cancel, so they all come back to this one between shifts.
  while workers.any(each => each.has_work_left()) and should_go_on() {
    workers.parallel_each(
      (_, edit each) => each.work_shift(edits, plan, first_stamp, mesh.longs.all)
    )
  }

  for k, edit each in workers {
    each.leave_rest_undone()
    whole.store.take_back(borders[k], borders[k + 1], k, edit each.editor.store)
    whole.crowded.append(each.editor.crowded.take())
  }

  prove every k, strip in plan.strips {
    if strip < mesh.strips.count() { workers[band_of(borders, strip)].has(k) }
  }
}

// Returns the worker whose borders a strip lies between.
spec fn band_of(borders: [Int], strip: Int) -> Int {
  claim if borders.size > 0 and borders[0] <= strip < borders[borders.size - 1] {
    0 <= result < borders.size - 1 and borders[result] <= strip < borders[result + 1]
  }

  if borders.size < 2 { return 0 }
  if borders[borders.size - 2] <= strip { return borders.size - 2 }
  band_of(borders[..borders.size - 1], strip)
}
