// One worker's way into the shared map. It claims each element as the edit first reads it, and
// holds every claim until the edit has been committed or undone. That's why the commit order can be
// replayed: nothing that an edit has seen can change before it commits.
import tasks { Notify }
import ./geometry { Point }
import ./ring { Ring }
import ./shard { Age, CornerId, Edge, EdgeId, Element, Entry, ParcelId, ShardIndex }
import ./sharing { Claim, Rulings, Shards }
import ./store { Store }

// Why an edit can't have an element, and has to be undone.
pub type Halt = beaten | canceled

pub type Claims {
  seat: Size,
  changed: Notify,
  pub age: Age = 0,
  held: List<List<Element>>,  // There's a list for each shard, so that one call releases it all.
  shards_in_use: List<ShardIndex> = [],
}

pub fn Claims.new(seat: Size, changed: Notify) -> Claims {
  Claims { seat, changed, held: List.filled(shard.shard_count, []) }
}

pub fn Claims.release_all(edit self) {
  while @shards_in_use.pop() is some(index) {
    Shards.release(index, @age, @held[index])
    @held[index].clear()
  }
}

fn Claims.remember(edit self, element: Element) {
  index = element.shard()
  if @held[index].is_empty() { @shards_in_use.push(index) }
  @held[index].push(element)
}

// Claims an element by calling `ask`, and returns its value. If a younger edit holds it, this waits
// for that one to back off.
fn Claims.acquire<T: Plain>(edit self, element: Element, ask: nonblocking fn(Age) -> Claim<T>) -> T
    fails Halt {
  var answer = ask(@age)
  if answer is :held_by(_) {
    // The element may change hands meanwhile, so each new holder is contested too.
    is_settled = @changed.wait_until(() => {
      answer = ask(@age)
      :held_by(holder) = answer else return true
      Rulings.contest(@seat, holder)
    })

    if not is_settled { fail :canceled }
  }

  :granted(value) = answer else fail :beaten
  @remember(element)
  value
}

fn Claims.acquire_corner(edit self, id: CornerId) -> Point fails Halt {
  @acquire(:corner(id), age => Shards.claim_corner(id.shard(), age, id))
}

fn Claims.acquire_edge(edit self, id: EdgeId) -> Edge fails Halt {
  @acquire(:edge(id), age => Shards.claim_edge(id.shard(), age, id))
}

pub Claims is Store {
  fn read_edge(edit self, id: EdgeId) -> Edge fails Halt uses Rulings, Shards, tasks {
    @acquire_edge(id)
  }

  fn read_parcel(edit self, id: ParcelId) -> EdgeId? fails Halt uses Rulings, Shards, tasks {
    @acquire(:parcel(id), age => Shards.claim_parcel(shard.parcel_shard(id), age, id))
  }

  // Taking a shard's lock costs far more than a claim does, so one call claims as many sides as it
  // can. That's usually the whole ring.
  fn read_ring(edit self, first: EdgeId, edit ring: Ring) fails Halt uses Rulings, Shards, tasks {
    var id = first
    while not ring.is_closed() {
      known = ring.size()
      id = Shards.claim_sides(id.shard(), @age, id, edit ring)
      for k in known..ring.size() {
        @remember(:edge(ring.ids[k]))
        @remember(:corner(ring.edges[k].corner))
      }

      if ring.is_closed() { break }
      edge = @acquire_edge(id)
      ring.push(id, edge, @acquire_corner(edge.corner))
      id = edge.next
    }
  }

  fn write(edit self, entry: Entry) -> Entry uses Shards {
    Shards.write(entry.shard(), @age, entry)
  }

  fn add_corner(edit self, home: ShardIndex, point: Point) -> CornerId uses Shards {
    id = Shards.add_corner(home, @age, point)
    @remember(:corner(id))
    id
  }

  fn add_edge(edit self, home: ShardIndex, edge: Edge) -> EdgeId uses Shards {
    id = Shards.add_edge(home, @age, edge)
    @remember(:edge(id))
    id
  }

  fn free(edit self, element: Element) uses Shards { Shards.free(element.shard(), element) }
}
