test "SplitMix64 gives its published sequence" {
  expect split_mix(1234567, 1) == 6457827717110365317
  expect split_mix(1234567, 2) == 3203168211198807973
  expect split_mix(1234567, 3) == 9817491932198370423
}

test "a trial gets the same numbers in whichever lane it runs" (seed: u64, trial: u32) {
  lane = each(1..lanes)
  trials = Trials { seed, purpose: :relabel, first: trial, count: lanes }
  var early = Streams(trials), late = Streams(Trials { ..trials, first: Int(trial) + lane })
  for counter in u64(1)..=5 { expect early.next(counter)[lane] == late.next(counter)[0] }
}

test "nearby seeds, purposes and trials share no numbers" {
  var seen = Set<u64>()
  for seed in 0..4 {
    for purpose in Purpose.all {
      var streams = Streams(Trials { seed: u64(seed), purpose, first: 0, count: lanes })
      for counter in u64(1)..=10 { seen.extend(streams.next(counter)) }
    }
  }

  expect seen.size == 4 * Purpose.all.size * 10 * lanes
}
