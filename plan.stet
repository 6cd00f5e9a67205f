// Does a round's work on the directory, which workers can't change, and shares out the strips.
//
// During a round, an id that a split asks for or a merge gives up stays listed with a vacant piece.
// So claiming that piece claims the id.
import parallel
import ./directory { ParcelId }
import ./editor { Deed, Edit, Step }
import ./mesh { Mesh }
import ./piece { Slot, max_strips, nowhere }
import ./referee { Standing }

// No worker is lent this strip. It's for the edits that name a parcel which can't exist.
pub const no_strip: u8 = max_strips

pub type Kind = split | merge | move_corner | check | deed

// The slots of the parcels that an edit or a clause names, and the strip that it starts in. A move
// or a check names the same parcel twice. A deed names none itself.
pub data Job {
  first: Slot = nowhere,
  second: Slot = nowhere,
  strip: u8 = no_strip,
  kind: Kind = :merge,
}

// The lists are kept from one round to the next, so that their memory is used again.
pub type Plan {
  pub readonly jobs: List<Job> = [],
  names: List<Names> = [],
  picked: List<u32> = [],

  // The deeds' surveys, steps and areas, all in order. Edit k has those from `starts[k]` up to
  // `starts[k + 1]`.
  clauses: List<Clause> = [],
  starts: List<Size> = [],
}

data Names { first: ParcelId = 0, second: ParcelId = 0 }

pub type Clause { pub readonly job: Job = Job {}, names: Names = Names {} }

pub fn Plan.new() -> Plan { Plan {} }

// The round has to have a deed in it.
pub inline fn Plan.clauses_of(self, k: Int) -> [Clause] { @clauses[@starts[k]..@starts[k + 1]] }

// How many lookups are on their way from memory at once.
const lead = 16

pub fn Plan.make(edit self, edit mesh: Mesh, edits: [Edit], thread_count: Size) {
  @jobs.grow_to(edits.size, Job {})
  @jobs.truncate(edits.size)
  @names.grow_to(edits.size, Names {})
  edit jobs = @jobs[..]
  edit names = @names[..edits.size]
  share = edits.size.ceil_div(thread_count)
  parallel.each_index(edits.size.ceil_div(share), part => {
    look_up(
      mesh,
      edits.chunk_up_to(part, share),
      edit jobs.chunk_up_to(part, share),
      edit names.chunk_up_to(part, share),
    )
  })

  if jobs.any(job => job.kind is :deed) {
    @look_up_clauses(mesh, edits, share)
  } else {
    @clauses.clear()
  }

  @reserve_ids(edit mesh)
}

// An id that isn't listed yet may be given out by a split, so those edits are taken in order. So
// are all deeds.
fn Plan.reserve_ids(edit self, edit mesh: Mesh) {
  pick(@jobs.size, k => (@jobs[k].first == nowhere) | (@jobs[k].second == nowhere), edit @picked)
  for turn, k in @picked {
    if @picked.get(turn + 2 * lead) is some(later) { @names.prefetch(later) }
    if @picked.get(turn + lead) is some(later) { mesh.directory.prefetch(@names[later].second) }

    if @jobs[k].kind is :deed {
      @jobs[k].strip = reserve_for_deed(edit mesh, edit @clauses, @starts[k], @starts[k + 1])
    } else {
      reserve_for(edit mesh, edit @jobs[k], @names[k])
    }
  }
}

// Returns the strip that the deed starts in. If no clause has one, any worker will do.
inline fn reserve_for_deed(edit mesh: Mesh, edit clauses: [Clause], start: Int, end: Int) -> u8 {
  var strip = no_strip
  for k in start..end {
    if clauses.get(k + lead) is some(later) { mesh.directory.prefetch(later.names.second) }

    edit clause = clauses[k]
    reserve_for(edit mesh, edit clause.job, clause.names)
    if strip == no_strip { strip = clause.job.strip }
  }

  if strip == no_strip { 0 } else { strip }
}

inline fn reserve_for(edit mesh: Mesh, edit job: Job, names: Names) {
  // An id that has only been listed since the round began has a vacant piece, so it isn't long.
  if job.first == nowhere {
    job.first = mesh.directory.get(names.first)
    job.strip = u8(job.first.strip())
  }

  if job.first != nowhere and job.second == nowhere {
    job.second = if job.kind is :split {
      mesh.reserve(names.second, job.strip)
    } else {
      mesh.directory.get(names.second)
    }
  }

  if job.first == nowhere or job.second == nowhere { job.strip = no_strip }
}

fn look_up(mesh: Mesh, edits: [Edit], edit jobs: [Job], edit names: [Names]) {
  for k in 0..edits.size + lead {
    if k < edits.size {
      (jobs[k].kind, names[k]) = if editor.as_step(edits[k]) is some(step) {
        names_in(step)
      } else {
        (Kind.deed, Names {})
      }

      mesh.directory.prefetch(names[k].first)
      mesh.directory.prefetch(names[k].second)
    }

    if k >= lead {
      edit job = jobs[k - lead]
      if job.kind is :deed {
        job = Job { kind: :deed }
      } else {
        find_slots(mesh, edit job, names[k - lead], () => editor.as_step(edits[k - lead]))
      }
    }
  }
}

// Each thread takes the clauses of `share` edits.
fn Plan.look_up_clauses(edit self, mesh: Mesh, edits: [Edit], share: Size) {
  @starts.grow_to(edits.size + 1, 0)
  var count: Size = 0
  for k, change in edits {
    if change is :deed(deed) { count += editor.clause_count(deed.value) }
    @starts[k + 1] = count
  }

  @clauses.grow_to(count, Clause {})
  @clauses.truncate(count)
  bounds =
    List.filled_by(edits.size.ceil_div(share) + 1, part => @starts[min(part * share, edits.size)])
  parallel.parts(edit @clauses, bounds, (part, edit clauses) => {
    name_clauses(edits.chunk_up_to(part, share), edit clauses)
    find_clause_slots(mesh, edits.chunk_up_to(part, share), edit clauses)
  })
}

fn name_clauses(edits: [Edit], edit clauses: [Clause]) {
  var at = 0
  for k, change in edits {
    if edits.get(k + lead) is some(:deed(later)) { prefetch_lists(later.value) }

    :deed(deed) = change else continue
    for i, survey in deed.surveys { clauses[at + i] = check_of(survey.parcel) }
    at += deed.surveys.size
    for i, step in deed.steps {
      (kind, names) = names_in(step)
      clauses[at + i] = Clause { job: Job { kind }, names }
    }

    at += deed.steps.size
    for i, area in deed.areas { clauses[at + i] = check_of(area.parcel) }
    at += deed.areas.size
  }
}

pub inline fn prefetch_lists(deed: Deed) {
  deed.surveys.prefetch(0)
  deed.steps.prefetch(0)
  deed.areas.prefetch(0)
}

fn find_clause_slots(mesh: Mesh, edits: [Edit], edit clauses: [Clause]) {
  var at = 0
  for change in edits {
    :deed(deed) = change else continue
    for i in 0..editor.clause_count(deed.value) {
      if clauses.get(at + lead) is some(later) {
        mesh.directory.prefetch(later.names.first)
        mesh.directory.prefetch(later.names.second)
      }

      edit clause = clauses[at]
      find_slots(mesh, edit clause.job, clause.names, () => deed.steps.get(i - deed.surveys.size))
      at += 1
    }
  }
}

fn check_of(id: ParcelId) -> Clause {
  Clause { job: Job { kind: :check }, names: Names { first: id, second: id } }
}

inline fn names_in(step: Step) -> (Kind, Names) {
  match step {
    :split(split) => (Kind.split, Names { first: split.parcel, second: split.new_parcel })
    :merge(merge) => (Kind.merge, Names { first: merge.parcel, second: merge.absorbed })
    :move_corner(move) => (Kind.move_corner, Names { first: move.parcel, second: move.parcel })
  }
}

// A long parcel isn't in any one strip, so there it goes by the job's step. A check has none.
inline fn find_slots(mesh: Mesh, edit job: Job, names: Names, step_of: fn() -> Step?) {
  job.first = mesh.directory.get(names.first)
  job.second = mesh.directory.get(names.second)
  job.strip = u8(job.first.strip())
  if not job.first.is_long() { return }
  job.strip = match step_of() {
    some(:split(split)) => u8(mesh.strips.of(split.from))
    some(:merge(_)) => 0  // No worker can make it anyway.
    some(:move_corner(move)) => u8(mesh.strips.of(move.from))
    none => no_strip
  }
}

// Takes the ids of absorbed parcels and refused splits out of the directory, unless a later edit
// has used them. The edits that a cancel has left out of `standings` weren't made either.
pub fn Plan.unlist_vacant(edit self, edit mesh: Mesh, standings: [Standing]) {
  pick(@jobs.size, k => may_leave_vacant(@jobs[k].kind, standings, k), edit @picked)
  for turn, k in @picked {
    if @picked.get(turn + lead) is some(later) {
      mesh.directory.prefetch(@names[later].second)
      mesh.editor.store.prefetch_piece(@jobs[later].second)
    }

    mesh.unlist_if_vacant(@names[k].second)
  }

  if @clauses.is_empty() { return }
  for k in 0..@jobs.size {
    for clause in @clauses_of(k) {
      if may_leave_vacant(clause.job.kind, standings, k) {
        mesh.unlist_if_vacant(clause.names.second)
      }
    }
  }
}

inline fn may_leave_vacant(kind: Kind, standings: [Standing], k: Int) -> Bool {
  is_made = standings.get(k) is some(:made)
  ((kind is :merge) & is_made) | ((kind is :split) & (not is_made))
}

// Lists the numbers below `count` that pass a test, without a branch that could be mispredicted.
pub inline fn pick(count: Size, test: fn(Int) -> Bool, edit picked: List<u32>) {
  claim every k in picked { k < count and test(k) }
  claim every k in 0..count {
    if test(k) {
      any each in picked { each == k }
    }
  }

  claim is_rising(picked)

  picked.grow_to(count, 0)
  var size = 0
  for k in 0..count {
    invariant every i in 0..size { picked[i] < k and test(picked[i]) }

    picked[size] = u32(k)
    size += Int(test(k))
  }

  picked.truncate(size)
}

pub spec fn is_rising(numbers: [u32]) -> Bool {
  every k in 1..numbers.size { numbers[k - 1] < numbers[k] }
}

// How many edits of imbalance it's worth to have one edit fewer beside a border. That one is likely
// to be tried again on one thread, along with others that it beats.
const border_weight = 4

// Returns the borders of a run of strips for each worker, from 0 to `strip_count`. The runs have
// about as many jobs and clauses each, and their borders keep away from busy strips.
pub fn Plan.borders(self, strip_count: Size, worker_count: Size) -> List<Int> {
  require worker_count > 0

  claim result.size == worker_count + 1 and result[0] == 0 and result[worker_count] == strip_count
  claim every j in 0..result.size {
    every i in 0..j { result[i] <= result[j] }
  }

  var counts = [0; 256]
  for job in @jobs { counts[job.strip] += 1 }
  for clause in @clauses { counts[clause.job.strip] += 1 }

  var borders: List<Int> = [0]
  for workers_left in reverse 2..worker_count + 1 {
    start = borders[borders.size - 1]
    fair_share = counts[start..strip_count].sum() / workers_left
    var best = strip_count, least_cost = Int.max_value(), share = 0
    for border in start + 1..strip_count {
      share += counts[border - 1]
      cost = (share - fair_share).abs() + border_weight * (counts[border - 1] + counts[border])
      if cost < least_cost { (best, least_cost) = (border, cost) }
    }

    borders.push(best)
  }

  borders.push(strip_count)
  borders
}
