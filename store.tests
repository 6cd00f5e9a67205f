import random { Rng }

fn any_side(edit rng: Rng) -> Side {
  Side { start: Point { x: i32(rng.below(99)), y: 0 }, across: Slot.at(0, rng.below(99)) }
}

const piece_count = 6

fn any_store(edit rng: Rng) -> Store {
  var strips = no_pieces()
  for _ in 0..piece_count {
    strips[0].push(Piece { sides: List.filled_by(rng.between(1, 4), _ => any_side(edit rng)) })
  }

  Store(strips)
}

// Has the edit in hand claim a piece, and make a few changes of any kind to it.
fn scribble(edit store: Store, slot: Slot, edit rng: Rng) {
  store.claim(slot)
  for _ in 0..rng.below(4) {
    size = store.piece(slot).sides.size
    (k, side) = (rng.below(size), any_side(edit rng))
    corner = store.piece(slot).sides[k].start
    match rng.below(6) {
      0 => store.move(slot, k, corner, side.start)
      1 => store.link(slot, k, side.across)
      2 => if k < store.piece(slot).edges().size {
        store.divide(slot, k, corner, side.start, store.piece(slot).sides[(k + 1) % size].start)
      }
      3 => store.set_long(slot, side.across)
      4 => store.push(slot, side)
      else =>
        store.put_back(slot, store.take_out(slot), Run { first: k, size: rng.between(1, size) })
    }
  }
}

// Makes an edit that depends only on its seed and on the pieces, and returns those that it claims.
fn scribble_edit(edit store: Store, stamp: Stamp, seed: Int) -> List<Slot> {
  var rng = random.new(seed)
  slots = List.filled_by(rng.between(1, 3), _ => Slot.at(0, rng.below(piece_count)))
  store.begin(stamp)
  for slot in slots { scribble(edit store, slot, edit rng) }
  slots
}

test "an abandoned edit leaves every piece as it was, with its holder" (seed: Int) {
  var rng = random.new(seed), store = any_store(edit rng)
  for stamp in 1..9 {
    before = copy store.strips
    _ = scribble_edit(edit store, Stamp(stamp), rng.below(1 << 32))
    if rng.chance(0.5) {
      store.abandon()
      expect store.strips == before
    }
  }
}

test "younger edits that back off leave the pieces as if they'd never been made" (seed: Int) {
  var rng = random.new(seed), store = any_store(edit rng), plain = copy store, worker = Store()
  seeds = List.filled_by(9, _ => rng.below(1 << 32))
  oldest = rng.between(1, 6)

  store.lend(0, 1, 0, edit worker)
  var claimed = Map<Int, List<Slot>>()
  for age in 1..9 {
    if age != oldest {
      claimed[age] = scribble_edit(edit worker, Stamp(age), seeds[age])
    }
  }

  store.take_back(0, 1, 0, edit worker)
  var contested = Set.of(scribble_edit(edit store, Stamp(oldest), seeds[oldest]))

  // The losers are the younger edits that claimed one of its pieces, or one of another loser's.
  var losers = List<Stamp>()
  for age in 1..9 {
    if age > oldest and claimed[age].any(slot => contested.has(slot)) {
      losers.push(Stamp(age))
      contested.extend(claimed[age])
    } else {
      _ = scribble_edit(edit plain, Stamp(age), seeds[age])
    }
  }

  expect store.beaten.sorted() == losers
  expect store.strips == plain.strips
}

test "a shortened log changes no piece, and still undoes its edit" (seed: Int) {
  var rng = random.new(seed), store = any_store(edit rng)
  before = copy store.strips
  store.begin(1)
  for _ in 0..3 {
    for _ in 0..20 {
      scribble(edit store, Slot.at(0, rng.below(piece_count)), edit rng)
    }

    written = copy store.strips
    store.shorten_log()
    expect store.strips == written
  }

  store.abandon()
  expect store.strips == before
}
