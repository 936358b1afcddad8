import ./plain

fn expect_plain_heads(series: [List<Int>; 2], seed: u64, first: Int, count: Size) {
  trials = Trials { seed, purpose: :weigh_before, first, count }
  (first_column, second_column) = (Column.of(series[0]), Column.of(series[1]))
  heads = toss<2>(trials, series[0].size, [:of(first_column), :of(second_column)])
  expect heads.size == count
  for trial in 0..count {
    for which, values in series {
      kept = plain.keep_heads(values, seed, 2, first + trial)
      expect heads[trial].sums[which] == kept.sum() and heads[trial].count == kept.size
    }
  }
}

fn scattered(size: Size, factor: Int) -> List<Int> {
  List.filled_by(size, at => (at * at * 7919 % 1001 - 500) * factor)
}

test "each lane keeps the values that the plain version keeps" (seed: u64, first: u32, size: u8) {
  expect_plain_heads([scattered(size, 1), scattered(size, 1_000_000_000_007)], seed, first, row)
}

test "counting agrees with summing at the edges of a word, a tile and a slab" {
  size: Size =
    each(0, 1, 63, 64, 65, 128, 129, tile_size - 1, tile_size, tile_size + 1, slab_size + 1)
  expect_plain_heads([scattered(size, 47), List.filled(size, 1)], 1, 0, 2)
}

test "a few large values of any width are kept whole" (values: List<i32>, at: u8, width: u8) {
  var with_outliers = values.map(value => Int(value % 20_000))
  with_outliers.insert(Int(at) % (values.size + 1), 1 << (width % 60))
  with_outliers.push(1 - (1 << (width % 60)))
  expect_plain_heads([with_outliers, with_outliers.map(value => -value)], 1, 0, row)
}

test "each lane keeps the plain version's values, for any number of trials" {
  expect_plain_heads(
    [scattered(70, 1), scattered(70, 99)],
    1,
    5,
    each(0, 1, row + 1, row * rows_per_task + 1),
  )
}
