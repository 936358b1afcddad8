test "SplitMix64 gives its published sequence" {
  expect split_mix(1234567, 1) == 6457827717110365317
  expect split_mix(1234567, 2) == 3203168211198807973
  expect split_mix(1234567, 3) == 9817491932198370423
}

test "a trial gets the same numbers in whichever lane it runs" (seed: u64, trial: u32) {
  lane = each(1..lanes)
  var early = Streams(Batch { seed, purpose: :relabel, first_trial: trial })
  var late = Streams(Batch { seed, purpose: :relabel, first_trial: Int(trial) + lane })
  for _ in 0..5 { expect early.next()[lane] == late.next()[0] }
}

test "nearby seeds, purposes and trials share no numbers" {
  var seen = Set<u64>()
  for seed in 0..4 {
    for purpose in Purpose.all {
      var streams = Streams(Batch { seed: u64(seed), purpose, first_trial: 0 })
      for _ in 0..10 { seen.extend(streams.next()) }
    }
  }

  expect seen.size == 4 * Purpose.all.size * 10 * lanes
}
