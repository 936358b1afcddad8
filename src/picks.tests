type PoolSize = Int where 0 <= it <= 20

// Each value is a different bit, so a sum shows exactly which values were picked.
fn pool_of_bits(first_bit: Int, size: Size, quota: Size) -> Pool {
  Pool { values: List.filled_by(size, at => 1 << (first_bit + at)), quota }
}

test "every lane picks exactly its quota from each pool" (seed: u64, shapes: [(PoolSize, u8); 3]) {
  var pools = List<Pool>()
  for at, (size, quota) in shapes {
    pools.push(pool_of_bits(20 * at, size, Int(quota) % (size + 1)))
  }

  for picked in sum_picks(pools, Trials { seed, purpose: :relabel, first: 0, count: lanes }) {
    for pool in pools {
      expect pool.values.count(bit => (picked & bit) != 0) == pool.quota
    }
  }
}

test "every subset is about as likely as any other" {
  pools = [pool_of_bits(0, 7, 3)]
  var counts = Map<Int, Int>()
  for first in 0..35_000 by lanes {
    for picked in sum_picks(pools, Trials { seed: 1, purpose: :relabel, first, count: lanes }) {
      counts.increment(picked)
    }
  }

  // With 34 degrees of freedom, chi-squared is above 65 once in 1,000.
  expect counts.size == 35
  expect counts.values().sum(count => (count - 1000) * (count - 1000)) < 65 * 1000
}
