pub fn element_count(shard: Shard) -> Int {
  pool.used_count(shard.corners) + pool.used_count(shard.edges) + shard.parcels.size
}
