// One thread's share of a batch: the edits that start in the strips that it has been lent.
import ./editor { Edit, Editor, Refusal }
import ./geometry
import ./long { Long }
import ./piece { Slot, Stamp }
import ./referee { Standing }
import ./store { OutOfReach, Store }

// The slots of the one or two parcels that an edit names, and the strip that it starts in.
pub data Job { first: Slot, second: Slot, strip: u8 }

pub type Worker {
  pub editor: Editor,
  pub first_strip: Int = 0,
  pub end_strip: Int = 0,
  pub readonly setbacks: List<(Int, Standing)> = [],  // These edits weren't made.
  queue: List<u32> = [],
}

pub fn Worker.new(stretch_size: Size) -> Worker { Worker { editor: Editor { stretch_size } } }

// Tries its edits from the oldest to the youngest, and commits none of them.
pub fn Worker.run(edit self, edits: [Edit], jobs: [Job], first_stamp: Stamp, longs: [Long]) {
  @fill_queue(jobs)
  @setbacks.clear()
  for turn, k in @queue {
    look_ahead(@editor.store, @queue[turn..], edits, jobs)
    @editor.store.begin(first_stamp + k)
    @editor.attempt(edits[k], jobs[k].first, jobs[k].second, longs) catch halt {
      match halt {
        Refusal(reason) => {
          @editor.store.undo_changes()
          @setbacks.push((k, :refused(reason)))
        }
        OutOfReach(_) => {
          @editor.store.abandon()
          @setbacks.push((k, :undone))
        }
      }
    }
  }
}

// An edit finds what it needs by a chain of four trips to memory, each of which takes about as long
// as a whole edit. So each trip is started a few turns before the next.
inline fn look_ahead(store: Store, queue: [u32], edits: [Edit], jobs: [Job]) {
  if queue.get(8) is some(k) {
    edits.prefetch(k)
    store.prefetch_piece(jobs[k].first)
    store.prefetch_piece(jobs[k].second)
  }

  if queue.get(6) is some(k) {
    store.prefetch_sides(jobs[k].first)
    store.prefetch_sides(jobs[k].second)
  }

  if queue.get(4) is some(k) {
    each_neighbor(store, edits[k], jobs[k], slot => store.prefetch_piece(slot))
  }

  if queue.get(2) is some(k) {
    each_neighbor(store, edits[k], jobs[k], slot => store.prefetch_sides(slot))
  }
}

// Visits the neighbors that an edit is likely to change.
inline fn each_neighbor(store: Store, change: Edit, job: Job, visit: fn(Slot)) {
  if change is :move_corner(move) {
    sides = store.sides_if_here(job.first)
    k = sides.find_where(side => side.start == move.from) else return
    visit(sides[k].across)
    visit(sides[geometry.before(k, sides.size)].across)
  } else {
    for side in store.sides_if_here(if change is :merge(_) { job.second } else { job.first }) {
      visit(side.across)
    }
  }
}

fn Worker.fill_queue(edit self, jobs: [Job]) {
  @queue.grow_to(jobs.size, 0)
  var count = 0
  for k, job in jobs {
    @queue[count] = u32(k)
    count += Int((@first_strip <= job.strip) & (job.strip < @end_strip))
  }

  @queue.truncate(count)
}
