import ./plain

type PoolSize = Int where 0 <= it <= 20

// How many values a pool has, and how many of them a trial picks.
data Shape { size: Size, quota: Size }

fn pick(shapes: [Shape], value_at: fn(Int, Int) -> Int, seed: u64, count: Size) -> List<Int> {
  var columns = List<(Column, Column)>()
  for pool, shape in shapes {
    (values, seam) =
      (List.filled_by(shape.size, at => value_at(pool, at)), shape.size - shape.quota)
    columns.push((Column.of(values[..seam]), Column.of(values[seam..])))
  }

  pools = columns.map(groups => Pool { before: groups.0, after: groups.1 })
  sum_picks(pools, Trials { seed, purpose: :relabel, first: 0, count })
}

// Each value is a different bit, so a sum shows exactly which values were picked.
fn pick_bits(pools: [Shape], seed: u64, count: Size) -> List<Int> {
  pick(pools, (pool, at) => 1 << (20 * pool + at), seed, count)
}

test "every lane picks exactly its quota from each pool" (seed: u64, shapes: [(PoolSize, u8); 3]) {
  pools = shapes.map(((size, quota)) => Shape { size, quota: Int(quota) % (size + 1) })
  for picked in pick_bits(pools, seed, lanes) {
    for at, pool in pools {
      expect ((picked >> (20 * at)) & 0xf_ffff).count_ones() == pool.quota
    }
  }
}

test "every subset is about as likely as any other" {
  var counts = Map<Int, Int>()
  for picked in pick_bits([Shape { size: 7, quota: 3 }], 1, 35_000) { counts.increment(picked) }

  // With 34 degrees of freedom, chi-squared is above 65 once in 1,000.
  expect counts.size == 35
  expect counts.values().sum(count => (count - 1000) * (count - 1000)) < 65 * 1000
}

// All the pools take their values from the start of `values`.
fn expect_plain_picks(pools: [Shape], values: [Int], seed: u64, count: Size) {
  sums = pick(pools, (_, at) => values[at], seed, count)
  for trial in 0..count {
    var generator = plain.Generator(seed, 1, trial), expected = 0
    for pool in pools {
      for at, is_picked in generator.labels(pool.size, pool.quota) {
        if is_picked { expected += values[at] }
      }
    }

    expect sums[trial] == expected
  }
}

fn scattered(size: Size) -> List<Int> { List.filled_by(size, at => at * at * 7919 % 50_021 - 999) }

test "the picks are the plain version's across tiles and slabs, and after an odd pool" {
  size: Size = each(tile_size - 1, tile_size, tile_size + 1, slab_size + 3)
  pools = [
    Shape { size: 5, quota: 2 },
    Shape { size, quota: size / 3 },
    Shape { size: 4, quota: 2 },
  ]
  expect_plain_picks(pools, scattered(size), 1, 2 * lanes + 1)
}

test "the picks are the plain version's when an outlier keeps one tile from using bands" {
  var values = scattered(8 * tile_size)
  values[tile_size + 5] = 1 << 50
  expect_plain_picks(
    [Shape { size: values.size, quota: each(3, 6000, values.size - 3) }],
    values,
    1,
    3,
  )
}
