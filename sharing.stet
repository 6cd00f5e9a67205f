// The shards and the referee behind locks, so that threads can share them. A lock is only held for
// one call, and it's an edit's claims that keep others away between calls. One Notify for the whole
// batch is woken whenever something happens that an edit may be waiting for.
import tasks { Notify }
import ./editor { Refusal }
import ./geometry { Point }
import ./referee { Referee, Report }
import ./ring { Ring }
import ./shard { Age, CornerId, Edge, EdgeId, Element, Entry, ParcelId, Shard }

// The element's value, or else the other edit that holds it.
pub type Claim<T> = granted(T) | held_by(Age)

// The first argument picks the shard.
pub port Shards {
  claim_corner(shard: Int, age: Age, id: CornerId) -> Claim<Point>
  claim_edge(shard: Int, age: Age, id: EdgeId) -> Claim<Edge>
  claim_parcel(shard: Int, age: Age, id: ParcelId) -> Claim<EdgeId?>

  // Claims sides and adds them to the ring, from `start` on, until it closes or comes to a side
  // that's held or isn't wholly in this shard. Returns the edge that it stopped at.
  claim_sides(shard: Int, age: Age, start: EdgeId, edit ring: Ring) -> EdgeId

  add_corner(shard: Int, age: Age, point: Point) -> CornerId
  add_edge(shard: Int, age: Age, edge: Edge) -> EdgeId
  write(shard: Int, age: Age, entry: Entry) -> Entry
  free(shard: Int, element: Element)
  release(shard: Int, age: Age, elements: [Element])
}

pub locked type LockedShard { shard: Shard, changed: Notify, has_waiters: Bool = false }

pub fn LockedShard.new(take shard: Shard, changed: Notify) -> LockedShard {
  LockedShard { shard, changed }
}

// Takes the shard back out, once the threads have ended.
pub fn LockedShard.take_shard(edit self) -> Shard { replace(edit @shard, Shard(0)) }

// Claims the element, or else returns the edit that's in the way.
fn LockedShard.rival(edit self, age: Age, element: Element) -> Age? {
  holder = @shard.claim_for(age, element)
  if holder == age { return none }
  @has_waiters = true
  holder
}

pub LockedShard is Shards {
  fn claim_corner(edit self, _shard: Int, age: Age, id: CornerId) -> Claim<Point> {
    if @rival(age, :corner(id)) is some(rival) { return :held_by(rival) }
    :granted(@shard.corner(id))
  }

  fn claim_edge(edit self, _shard: Int, age: Age, id: EdgeId) -> Claim<Edge> {
    if @rival(age, :edge(id)) is some(rival) { return :held_by(rival) }
    :granted(@shard.edge(id))
  }

  fn claim_parcel(edit self, _shard: Int, age: Age, id: ParcelId) -> Claim<EdgeId?> {
    if @rival(age, :parcel(id)) is some(rival) { return :held_by(rival) }
    :granted(@shard.parcel(id))
  }

  fn claim_sides(edit self, index: Int, age: Age, start: EdgeId, edit ring: Ring) -> EdgeId {
    var id = start
    while id.shard() == index and not ring.is_closed() {
      (edge, point) = @shard.claim_side(age, id) else break
      ring.push(id, edge, point)
      id = edge.next
    }

    id
  }

  fn add_corner(edit self, _shard: Int, age: Age, point: Point) -> CornerId {
    id = @shard.add_corner(point)
    @shard.claim_for(age, :corner(id))
    id
  }

  fn add_edge(edit self, _shard: Int, age: Age, edge: Edge) -> EdgeId {
    id = @shard.add_edge(edge)
    @shard.claim_for(age, :edge(id))
    id
  }

  fn write(edit self, _shard: Int, age: Age, entry: Entry) -> Entry {
    if @shard.holder(entry.element()) != age { panic("an edit only writes what it has claimed") }
    @shard.write(entry)
  }

  fn free(edit self, _shard: Int, element: Element) { @shard.free(element) }

  fn release(edit self, _shard: Int, age: Age, elements: [Element]) {
    for element in elements { @shard.release(age, element) }
    if replace(edit @has_waiters, false) { @changed.wake_all() }
  }
}

pub type Verdict = finished(Age?) | beaten  // A finished edit's worker is dealt its next one.

pub port Rulings {
  deal(seat: Size) -> Age?
  contest(seat: Size, holder: Age) -> Bool  // Returns whether the edit at `seat` has to back off.
  finish(seat: Size, refusal: Refusal?) -> Verdict
  retry(seat: Size) -> Bool
  report() -> Report
}

pub locked type LockedReferee { referee: Referee, changed: Notify }

pub fn LockedReferee.new(take referee: Referee, changed: Notify) -> LockedReferee {
  LockedReferee { referee, changed }
}

pub LockedReferee is Rulings {
  fn deal(edit self, seat: Size) -> Age? { @referee.deal(seat) }

  // A holder that loses needs no wake. If it's asleep, it's waiting for claims that are about to be
  // released, and it finds out at its next contest or when it tries to finish.
  fn contest(edit self, seat: Size, holder: Age) -> Bool {
    @referee.contest(seat, holder)
    @referee.is_beaten(seat)
  }

  fn finish(edit self, seat: Size, refusal: Refusal?) -> Verdict {
    if not @referee.finish(seat, refusal) { return :beaten }
    if @referee.seats.any(other => other?.beaten_by is not none) { @changed.wake_all() }
    :finished(@referee.deal(seat))
  }

  fn retry(edit self, seat: Size) -> Bool { @referee.retry(seat) }
  fn report(self) -> Report { @referee.report }
}
