import ./plain

test "each lane keeps the values that the plain version keeps" (seed: u64, first: u32, size: u8) {
  values = List.filled_by(size, at => (at * at * 7919 % 1001 - 500) * 1_000_000_000_007)
  batch = Batch { seed, purpose: :weigh_before, first_trial: first }
  (sums, counts) = (sum_heads(values, batch), count_heads(size, batch))
  for lane in 0..lanes {
    kept = plain.keep_heads(values, seed, 2, Int(first) + lane)
    expect sums[lane] == kept.sum() and counts[lane] == kept.size
  }
}

test "counting agrees with summing at the edges of a word" {
  size: Size = each(0, 1, 63, 64, 65, 128, 129)
  batch = Batch { seed: 1, purpose: :weigh_after, first_trial: 0 }
  expect count_heads(size, batch) == sum_heads(List.filled(size, 1), batch)
}
