// The map's elements, and one of the shards that store them. Each shard has its own lock while
// threads are at work.
import ./geometry { Point }
import ./pool { Pool }

// The runtime has this many locks for a list of providers, so more shards would only share them.
pub const shard_count = 1 << shard_bits
const shard_bits = 7

pub type ShardIndex = Int where 0 <= it < shard_count

// A parcel's number, which the registry chooses.
pub type ParcelId = Int

// An edit's place in its batch, so a lower number is older.
pub type Age = u32

// The low bits of these ids name a shard, and the rest name a slot in it.
pub type CornerId = distinct u32
pub type EdgeId = distinct u32

// One side of one parcel, which has the parcel on its left. It starts at `corner`, and ends where
// `next` starts. Its twin is the neighbor's edge along the same line. On the map's outline it has
// no twin.
pub data Edge { corner: CornerId, next: EdgeId, twin: EdgeId? }

pub type Element = corner(CornerId) | edge(EdgeId) | parcel(ParcelId)

// An element with its value. A parcel's value is any one of its edges, or none if it doesn't exist.
pub type Entry = corner(CornerId, Point) | edge(EdgeId, Edge) | parcel(ParcelId, EdgeId?)

pub fn CornerId.shard(self) -> ShardIndex { Int(self) % shard_count }
pub fn EdgeId.shard(self) -> ShardIndex { Int(self) % shard_count }
fn CornerId.slot(self) -> Size { Int(self) / shard_count }
fn EdgeId.slot(self) -> Size { Int(self) / shard_count }

// The hash spreads any scheme of numbering over all of the shards.
pub fn parcel_shard(id: ParcelId) -> ShardIndex {
  Int((u64.wrap(id) *% 0x9e37_79b9_7f4a_7c15) >> (64 - shard_bits))
}

pub fn Element.shard(self) -> ShardIndex {
  match self {
    :corner(id) => id.shard()
    :edge(id) => id.shard()
    :parcel(id) => parcel_shard(id)
  }
}

pub fn Entry.element(self) -> Element {
  match self {
    :corner(id, _) => :corner(id)
    :edge(id, _) => :edge(id)
    :parcel(id, _) => :parcel(id)
  }
}

pub fn Entry.shard(self) -> ShardIndex { @element().shard() }

// The holder sits beside the value, so checking for a conflict costs no extra trip to memory.
data Slot<T> { value: T, holder: Age? = none }

fn Slot.is_open_to(self, age: Age) -> Bool { @holder is none or @holder == age }

pub type Shard {
  index: ShardIndex,
  corners: Pool<Slot<Point>> = Pool(),
  edges: Pool<Slot<Edge>> = Pool(),
  parcels: Map<ParcelId, EdgeId> = Map(),
  parcel_holders: Map<ParcelId, Age> = Map(),  // An id can be claimed even if no parcel has it.
}

pub fn Shard.new(index: ShardIndex) -> Shard { Shard { index } }

pub fn Shard.corner(self, id: CornerId) -> Point { @corners.slots[id.slot()].value }
pub fn Shard.edge(self, id: EdgeId) -> Edge { @edges.slots[id.slot()].value }
pub fn Shard.parcel(self, id: ParcelId) -> EdgeId? { @parcels.get(id) }
pub fn Shard.parcel_ids(self) -> List<ParcelId> { @parcels.keys() }

pub fn Shard.add_corner(edit self, point: Point) -> CornerId {
  slot = @corners.add(Slot { value: point })
  CornerId(@id_of(slot))
}

pub fn Shard.add_edge(edit self, edge: Edge) -> EdgeId {
  slot = @edges.add(Slot { value: edge })
  EdgeId(@id_of(slot))
}

fn Shard.id_of(self, slot: Size) -> u32 {
  u32.of(slot * shard_count + @index) else panic("a shard has run out of 32-bit ids")
}

// Stores an entry, and returns the one that it replaced. Writing that one undoes the write.
pub fn Shard.write(edit self, entry: Entry) -> ignorable Entry {
  match entry {
    :corner(id, point) => :corner(id, replace(edit @corners.slots[id.slot()].value, point))
    :edge(id, edge) => :edge(id, replace(edit @edges.slots[id.slot()].value, edge))
    :parcel(id, edge) => {
      previous = @parcel(id)
      if edge is some(first) { @parcels[id] = first } else { @parcels.swap_remove(id) }
      :parcel(id, previous)
    }
  }
}

// Frees a corner or an edge that nothing links to any more.
pub fn Shard.free(edit self, element: Element) {
  match element {
    :corner(id) => @corners.free(id.slot())
    :edge(id) => @edges.free(id.slot())
    :parcel(_) => panic("a parcel is removed by a write")
  }
}

// Returns the edit that has claimed the element.
pub fn Shard.holder(self, element: Element) -> Age? {
  match element {
    :corner(id) => @corners.slots[id.slot()].holder
    :edge(id) => @edges.slots[id.slot()].holder
    :parcel(id) => @parcel_holders.get(id)
  }
}

// Claims the element, unless another edit holds it. Returns its holder afterward.
pub fn Shard.claim_for(edit self, age: Age, element: Element) -> ignorable Age {
  if @holder(element) is some(holder) { return holder }
  @set_holder(element, age)
  age
}

// Claims an edge together with its corner, and returns their values. It claims neither if another
// edit holds one, or if the corner is in another shard.
pub fn Shard.claim_side(edit self, age: Age, id: EdgeId) -> (Edge, Point)? {
  edit edge = @edges.slots[id.slot()]
  if not edge.is_open_to(age) or edge.value.corner.shard() != @index { return none }
  edit corner = @corners.slots[edge.value.corner.slot()]
  if not corner.is_open_to(age) { return none }

  edge.holder = age
  corner.holder = age
  (edge.value, corner.value)
}

// An element that this edit freed may belong to another by now, and is then left alone.
pub fn Shard.release(edit self, age: Age, element: Element) {
  if @holder(element) == age { @set_holder(element, none) }
}

fn Shard.set_holder(edit self, element: Element, holder: Age?) {
  match element {
    :corner(id) => @corners.slots[id.slot()].holder = holder
    :edge(id) => @edges.slots[id.slot()].holder = holder
    :parcel(id) => if holder is some(age) {
      @parcel_holders[id] = age
    } else {
      @parcel_holders.swap_remove(id)
    }
  }
}
