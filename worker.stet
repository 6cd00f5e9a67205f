// One thread's share of a batch: the edits that start in the strips that it has been lent.
import ./editor { Edit, Editor, Refusal, Step }
import ./geometry
import ./long { Long }
import ./piece { Slot, Stamp }
import ./plan as planning { Job, Plan }
import ./referee { Standing }
import ./ring
import ./store { OutOfReach, Store }

pub type Worker {
  pub editor: Editor,
  pub readonly queue: List<u32> = [],                          // Its edits' places in the round.
  pub readonly standings: List<Standing> = [],                 // How each that it has tried ended.
  pub readonly first_stamp: ProofOnly<Stamp> = proof_only(0),  // The round's stamps begin here.

  // One move claims every parcel around its corner, and there may be any number of those. So once a
  // round's log is this long, the rest of its edits are left for the whole map, which commits each.
  pub most_claims: Size = 1 << 20,

  // This is more than a round of ordinary edits takes, and a few hundredths of a second at worst.
  pub shift_effort: Int = 1 << 20,
}
  claim planning.is_rising(@queue), @standings.size <= @queue.size

pub fn Worker.new(stretch_size: Size) -> Worker { Worker { editor: Editor { stretch_size } } }

pub spec fn Worker.has(self, k: Int) -> Bool {
  any each in @queue { each == k }
}

pub spec fn Worker.has_just(self, strips: [u8], start: Int, end: Int) -> Bool {
  every k, strip in strips { @has(k) == (start <= strip < end) }
}

pub spec fn Worker.reports(self, k: Int, standing: Standing) -> Bool {
  any turn, each in @queue { each == k and @standings.get(turn) == standing }
}

// Takes on the edits that start in the strips from `start` up to `end`.
pub fn Worker.take_on(edit self, strips: [u8], start: Int, end: Int, first_stamp: Stamp) {
  claim @has_just(strips, start, end), @standings.is_empty(), @first_stamp == first_stamp

  @standings.clear()
  @first_stamp = proof_only(first_stamp)
  planning.pick(strips.size, k => (start <= strips[k]) & (strips[k] < end), edit @queue)
}

pub fn Worker.has_work_left(self) -> Bool { @standings.size < @queue.size }

// Tries the next edits of its queue, from the oldest to the youngest, and commits none of them. It
// stops between edits once they've taken a shift's effort.
pub fn Worker.work_shift(edit self, edits: [Edit], plan: Plan, first_stamp: Stamp, longs: [Long]) {
  spec first_turn = old @standings.size

  claim @queue == old @queue, @first_stamp == old @first_stamp
  claim (old @standings).is_prefix_of(@standings)

  // An edit's stamp comes from its place in the list, and its standing from its own try.
  claim before try_edit(_, stamp, change) { edits.get(stamp - first_stamp) == change }
  claim before try_edit(_, stamp, _, jobs) { jobs == plan.jobs_of(stamp - first_stamp) }

  claim every turn in first_turn..@standings.size {
    @standings[turn] is :undone or any try_edit(_, stamp) returned standing {
      stamp == first_stamp + @queue[turn] and standing == @standings[turn]
    }
  }

  // No try goes unreported. An edit that was made, and stood as undone, would be made twice.
  claim every try_edit(_, stamp) returned standing { @reports(stamp - first_stamp, standing) }

  @editor.store.effort = 0
  while @has_work_left() and @editor.store.effort < @shift_effort {
    if @editor.store.claim_count() > @most_claims {
      @standings.push(:undone)
      continue
    }

    (turn, k) = (@standings.size, @queue[@standings.size])
    look_ahead(@editor.store, @queue[turn..], edits, plan)
    @standings.push(try_edit(edit @editor, first_stamp + k, edits[k], plan.jobs_of(k), longs))
  }
}

// A cancel may leave it with edits that it hasn't tried.
pub fn Worker.leave_rest_undone(edit self) {
  claim @queue == old @queue, @first_stamp == old @first_stamp, @standings.size == @queue.size
  claim every turn, standing in @standings { standing == ((old @standings).get(turn) else :undone) }

  @standings.grow_to(@queue.size, :undone)
}

inline fn try_edit(
  edit editor: Editor,
  stamp: Stamp,
  change: Edit,
  jobs: [Job],
  longs: [Long],
) -> Standing {
  claim (result is :made) == (Editor.attempt(change: change) returned _)
  claim editor.store.stamp == stamp

  // An edit that isn't made leaves nothing behind, apart from a refused one's claims.
  claim if result is :undone { editor.store.has_pieces_of(old editor.store) }
  claim if result is :refused(_) { editor.store.has_contents_of(old editor.store) }

  editor.store.begin(stamp)
  editor.attempt(change, jobs, longs) catch halt {
    match halt {
      Refusal(reason) => {
        editor.store.undo_changes()
        return :refused(reason)
      }
      OutOfReach(_) => {
        editor.store.abandon()
        return :undone
      }
    }
  }

  :made
}

// An edit finds what it needs by a chain of five trips to memory, each of which takes about as long
// as a whole edit. So each trip is started a few turns before the next.
inline fn look_ahead(store: Store, queue: [u32], edits: [Edit], plan: Plan) {
  if queue.get(15) is some(k) { plan.prefetch_jobs(k) }

  if queue.get(12) is some(k) {
    edits.prefetch(k)
    for job in plan.jobs_of(k) {
      store.prefetch_piece(job.first)
      store.prefetch_piece(job.second)
    }
  }

  if queue.get(9) is some(k) {
    if edits[k] is :deed(deed) { planning.prefetch_lists(deed.value) }
    for job in plan.jobs_of(k) {
      store.prefetch_sides(job.first)
      if job.kind is :merge { store.prefetch_sides(job.second) }
    }
  }

  if queue.get(6) is some(k) {
    each_neighbor(store, edits[k], plan, k, slot => store.prefetch_piece(slot))
  }

  if queue.get(3) is some(k) {
    each_neighbor(store, edits[k], plan, k, slot => store.prefetch_sides(slot))
  }
}

// Visits the neighbors that edit k is likely to change.
inline fn each_neighbor(store: Store, change: Edit, plan: Plan, k: Int, visit: fn(Slot)) {
  if change is :deed(deed) {
    jobs = plan.jobs_of(k)[deed.surveys.size..]
    for i, step in deed.steps { each_neighbor_of(store, step, jobs[i], visit) }
  } else {
    each_neighbor_of(store, editor.as_step(change), plan.jobs_of(k)[0], visit)
  }
}

inline fn each_neighbor_of(store: Store, step: Step, job: Job, visit: fn(Slot)) {
  if step is :move_corner(move) {
    sides = store.sides_if_here(job.first)
    k = ring.find_corner(sides, move.from) else return
    visit(sides[k].across)
    visit(sides[geometry.before(k, sides.size)].across)
  } else {
    for side in store.sides_if_here(if step is :merge(_) { job.second } else { job.first }) {
      visit(side.across)
    }
  }
}
