// Makes up a county's batches of edits, by trying them on its own copy of the map.
import parcels { Edit, Land, Merge, Move, Parcel, Point, Split }
import random { Rng }
import ./survey { grain }

const neighborhood_count = 5
const neighborhood_size = 200
const most_corners_to_merge = 16

type Kind = split | merge | move_corner

pub type Clerk {
  land: Land,
  rng: Rng,
  ids: Map<Int, ()>,
  usual_count: Size,
  roads: Set<Int>,
  next_id: Int = 50_000_000,
  owners: Map<(Point, Point), Int> = Map(),  // The parcel that was last seen left of each side.
  filed: Int = 0,
  refused: Int = 0,
}

pub fn Clerk.new(map: [Parcel], take rng: Rng) -> Clerk {
  roads = Set.of(map.filter_map(parcel => if parcel.corners.size > 12 { parcel.id } else { none }))
  var clerk = Clerk {
    land: Land.of(map),
    rng,
    ids: Map.of(map, parcel => (parcel.id, ())),
    usual_count: map.size,
    roads,
  }

  for parcel in map { clerk.note_sides(parcel.id) }
  clerk
}

// Half of the edits are scattered over the map, and half are bunched in a few neighborhoods. Taken
// in order, one in twenty is refused.
pub fn Clerk.next_batch(edit self, size: Size) -> List<Edit> {
  var neighborhoods = List.filled_by(neighborhood_count, _ => @neighborhood())
  List.filled_by(size, _ => {
    kind = @next_kind()
    place = @rng.below(2 * neighborhood_count)
    var change: Edit? = none
    while change is none {
      // A neighborhood may run out of things to do, so a few tries go elsewhere.
      id = if place < neighborhood_count and @rng.chance(0.999) {
        neighborhoods[place][@rng.below(neighborhoods[place].size)]
      } else {
        @any_id()
      }

      change = @try_edit(kind, id)
    }

    filed = change else panic("the loop found an edit")
    if filed is :split(split) {
      @next_id += 1
      if place < neighborhood_count { neighborhoods[place].push(split.new_parcel) }
    }

    filed
  })
}

// A third of the edits are moves. The rest keep the number of parcels about where it began.
fn Clerk.next_kind(edit self) -> Kind {
  if @rng.below(3) == 0 { return :move_corner }
  if @ids.size + @rng.between(-50, 50) < @usual_count { :split } else { :merge }
}

fn Clerk.any_id(edit self) -> Int { @ids.key_at(@rng.below(@ids.size)) }

// Returns the parcels nearest to a random one. The search doesn't go on along a road.
fn Clerk.neighborhood(edit self) -> List<Int> {
  var found = Set.of([@any_id()]), queue = found.keys(), next = 0
  while next < queue.size and queue.size < neighborhood_size {
    corners = @land.parcel(queue[next])?.corners else []
    side_count = if @roads.has(queue[next]) { 2 } else { corners.size }
    for k in 0..side_count {
      neighbor = @across(corners, k) else continue
      if not found.has(neighbor) { queue.push(neighbor) }
      found.add(neighbor)
    }

    next += 1
  }

  queue
}

// Returns an edit of this parcel, unless it's refused and there have been enough of those.
fn Clerk.try_edit(edit self, kind: Kind, id: Int) -> Edit? {
  // A road's corners are moved as often as a lot's, but it's seldom split or merged.
  if @roads.has(id) and kind is not :move_corner and @rng.chance(0.9) { return none }
  change = try @propose(kind, try @land.parcel(id))
  @land.apply(change) catch _ {
    if @refused * 20 > @filed { return none }
    @refused += 1
    @filed += 1
    return change
  }

  @filed += 1
  @note_sides(id)
  if change is :split(split) {
    @ids[split.new_parcel] = ()
    @note_sides(split.new_parcel)
  }

  if change is :merge(merge) { @ids.swap_remove(merge.absorbed) }
  change
}

fn Clerk.propose(edit self, kind: Kind, parcel: Parcel) -> Edit? {
  (id, corners) = (parcel.id, parcel.corners)
  k = @rng.below(corners.size)
  match kind {
    :split => {
      // Larger lots are split more often, and a road only gives up a sliver.
      if @rng.below(12) >= corners.size { return none }
      end = (k + @rng.between(2, min(corners.size, 12) / 2 + 1)) % corners.size
      :split(Split {
        parcel: id,
        from: @point_on(corners, k),
        to: @point_on(corners, end),
        new_parcel: @next_id,
      })
    }
    :merge => {
      absorbed = try @across(corners, k)
      size = (try @land.parcel(absorbed)).corners.size
      own_size = if @roads.has(id) { 0 } else { corners.size }
      if size + own_size > most_corners_to_merge { return none }
      :merge(Merge { parcel: id, absorbed })
    }
    :move_corner => {
      reach = if @rng.chance(0.05) { 100 } else { 6 }
      (from, dx, dy) = (corners[k], @rng.between(-reach, reach), @rng.between(-reach, reach))
      to = Point { x: i32(from.x + dx * grain), y: i32(from.y + dy * grain) }
      :move_corner(Move { parcel: id, from, to })
    }
  }
}

// The answer may be out of date, as a clerk's can be.
fn Clerk.across(self, corners: [Point], k: Int) -> Int? {
  @owners.get((corners[(k + 1) % corners.size], corners[k]))
}

fn Clerk.note_sides(edit self, id: Int) {
  corners = (@land.parcel(id) else panic("the parcel was just edited")).corners
  for k, corner in corners { @owners[(corner, corners[(k + 1) % corners.size])] = id }
}

// Returns the corner that side k starts at, or sometimes a whole-number point along it.
fn Clerk.point_on(edit self, corners: [Point], k: Int) -> Point {
  (a, b) = (corners[k], corners[(k + 1) % corners.size])
  (dx, dy) = (Int(b.x) - a.x, Int(b.y) - a.y)
  steps = dx.gcd(dy)
  step = if @rng.chance(0.3) { @rng.below(steps) } else { 0 }
  Point { x: i32(a.x + dx / steps * step), y: i32(a.y + dy / steps * step) }
}
