pub fn element_count(shard: Shard) -> Int {
  pool.used_count(shard.corners) + pool.used_count(shard.edges) + shard.parcels.size
}

pub fn has_claims(shard: Shard) -> Bool {
  shard.corners.slots.any(slot => slot.holder is not none)
    or shard.edges.slots.any(slot => slot.holder is not none)
    or not shard.parcel_holders.is_empty()
}

test "an element has one holder, and only that one can release it" {
  var shard = Shard(5)
  corner = shard.add_corner(Point { x: 0, y: 0 })
  edge = shard.add_edge(Edge { corner, next: 0, twin: none })
  element = each(Element.corner(corner), Element.edge(edge), Element.parcel(7))

  expect shard.claim_for(2, element) == 2 and shard.claim_for(2, element) == 2
  shard.release(1, element)
  expect shard.claim_for(1, element) == 2
  shard.release(2, element)
  expect not has_claims(shard) and shard.claim_for(1, element) == 1
}
