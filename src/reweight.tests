import random
import ./examples { clustered_study, median, paired_study, study_of }
import ./plain

fn estimate_of(study: Study, quantity: Quantity, trials: Size = 2000) -> Estimate {
  estimate(study, 1, 0.05, trials)[Int(quantity)]
}

fn Estimate.interval(self) -> Interval {
  :between(interval) = @bounds else panic("expected an interval")
  interval
}

fn mean(values: [Int]) -> F64 { F64(values.sum()) / F64(values.size) }

test trials_for {
  0.05, 100_000         => 10_000
  0.05, 77              => 77
  5e-324, 1_000_000_000 => 1_000_000
}

fn expect_plain_intervals(study: Study, groups: plain.Groups, seed: u64) {
  after_salt: u64 = if groups.is_paired { 2 } else { 3 }
  var trials = List<[F64; 4]>()
  for trial in 0..403 {
    kept_before = plain.keep_heads(groups.before, seed, 2, trial).flat_map(values => values)
    kept_after = plain.keep_heads(groups.after, seed, after_salt, trial).flat_map(values => values)
    if kept_before.is_empty() or kept_after.is_empty() { continue }
    (old_mean, new_mean) = (mean(kept_before), mean(kept_after))
    trials.push([old_mean, new_mean, new_mean - old_mean, new_mean / old_mean])
  }

  for at, found in estimate(study, seed, 0.25, 403) {
    values = trials.map(trial => trial[at]).sorted_by(value => value)
    expect found.interval().low.is_near(values[values.size / 8], 1e-9)
    expect found.interval().high.is_near(values[values.size - 1 - values.size / 8], 1e-9)
  }
}

test "the intervals are the percentiles of the plain version's trials" (seed: u64) {
  (before, after) = ([31, 47, 12], [59, 26, 53, 58, 97, 93, 23])
  expect_plain_intervals(study_of(before, after), plain.Groups.of_values(before, after), seed)
}

test "the intervals are the plain version's for clusters, of one size or of several" (seed: u64) {
  groups = plain.Groups {
    before: [[31, 47], [12, 15], [90, 2], [44, 41]],
    after: [[59], [26, 53, 58], [97, 93], [23], [84, 62, 64, 33]],
  }

  expect_plain_intervals(clustered_study(groups), groups, seed)
}

test "the intervals are the plain version's for pairs" (seed: u64) {
  groups = plain.Groups {
    before: [[31], [12, 15], [90], [44], [27]],
    after: [[35], [11, 19], [97], [43], [28]],
    is_paired: true,
  }

  expect_plain_intervals(paired_study(groups), groups, seed)
}

test "no trial is lost or repeated when there are too many to run together" {
  set_time_limit(120s)
  (before, after) = ([31, 47, 12], [59, 26, 53, 58])
  var expected = List<Statistics>()
  for trial in 0..trials_at_once + 20 {
    kept_before = plain.keep_heads(before, 1, 2, trial)
    kept_after = plain.keep_heads(after, 1, 3, trial)
    if kept_before.is_empty() or kept_after.is_empty() { continue }
    expected.push(Statistics {
      before: Fraction { numerator: kept_before.sum(), denominator: kept_before.size },
      after: Fraction { numerator: kept_after.sum(), denominator: kept_after.size },
    })
  }

  expect reweight(study_of(before, after), 1, trials_at_once + 20) == expected
}

test "about 95% of the intervals hold the true value" {
  set_time_limit(120s)
  var rng = random.new(1), hits = [0; 4]
  truths = [1000.0, 1200.0, 200.0, 1.2]
  for run in 0..400 {
    before = List.filled_by(10, _ => (1000.0 + 100.0 * rng.normal()).round().to_int_clamped())
    after = List.filled_by(15, _ => (1200.0 + 200.0 * rng.normal()).round().to_int_clamped())
    for at, found in estimate(study_of(before, after), u64(run), 0.05, 800) {
      if found.interval().low <= truths[at] <= found.interval().high { hits[at] += 1 }
    }
  }

  // That's three standard errors on each side of 380.
  for count in hits { expect 367 <= count <= 393 }
}

test "a small difference between large means isn't lost" {
  large = 100_000_000_000_000_000
  found = estimate_of(study_of([large, large], [large + 1, large + 1]), :difference)
  expect found.value == 1.0 and found.interval() == Interval { low: 1.0, high: 1.0 }
}

test "a ratio has no interval if the mean before could be 0" {
  after = [5, 6, 7]
  expect estimate_of(study_of([-3, 1, 2], after), :ratio)
    == Estimate { quantity: :ratio, value: none, bounds: :missing(:before_near_zero) }
  expect estimate_of(study_of([-3, 1, 5], after), :ratio)
    == Estimate { quantity: :ratio, value: 6.0, bounds: :missing(:before_near_zero) }
  expect estimate_of(study_of([-1, -2], after), :ratio).interval()
    == Interval { low: -7.0, high: -2.5 }
}

test "one value, or a handful of trials, gives no interval" {
  expect estimate_of(study_of([1], [2, 3]), :difference).bounds == :missing(:group_of_one)
  expect estimate_of(study_of([1, 2], [2, 3]), :after, 100).bounds == :missing(:too_few_trials)
}

fn plain_quantities(before: [Int], after: [Int], percentile: Percentile) -> [F64; 4]? {
  old_value = F64(try plain.percentile(before, percentile.thousandths))
  new_value = F64(try plain.percentile(after, percentile.thousandths))
  [old_value, new_value, new_value - old_value, new_value / old_value]
}

test "a percentile's estimates and intervals are the plain version's, in every layout" {
  set_time_limit(120s)
  (seed, percentile) = (u64(each(1, 2)), Percentile { thousandths: each(27_500, 50_000, 72_500) })
  (sizes, is_paired): (List<Int>, Bool) = each(
    (List.filled(20, 1), false),
    (List.filled(20, 1), true),
    ([7, 1, 9, 3], false),  // Some trials keep none of these.
    ([7, 1, 9, 3], true),
  )
  var rng = random.new(seed)
  groups = plain.Groups {
    before: sizes.map(size => List.filled_by(size, _ => 1 + rng.below(900))),
    after: sizes.map(size => List.filled_by(size, _ => 1 + rng.below(900))),
    is_paired,
  }

  var trials = List<[F64; 4]>()
  for trial in 0..203 {
    before = plain.keep_shared_heads(groups.before, seed, 2, trial)
    after = plain.keep_shared_heads(groups.after, seed, if is_paired { 2 } else { 3 }, trial)
    trials.push(plain_quantities(before, after, percentile) else continue)
  }

  measured = plain_quantities(groups.before.flatten(), groups.after.flatten(), percentile)
    else panic("the groups have values")
  study = if is_paired { paired_study(groups) } else { clustered_study(groups) }
  for at, found in estimate(study, seed, 0.25, 203, percentile) {
    values = trials.map(trial => trial[at]).sorted_by(value => value)
    expect found.value == measured[at]
    expect found.interval()
      == Interval { low: values[values.size / 8], high: values[values.size - 1 - values.size / 8] }
  }
}

test "about 95% of a median's intervals hold the true value" {
  set_time_limit(120s)
  var rng = random.new(1), hits = [0; 4]
  truths = [10_000.0, 12_000.0, 2000.0, 1.2]
  for run in 0..200 {
    before = List.filled_by(21, _ => (1e4 * rng.normal().exp()).round().to_int_clamped())
    after = List.filled_by(25, _ => (1.2e4 * rng.normal().exp()).round().to_int_clamped())
    for at, found in estimate(study_of(before, after), u64(run), 0.05, 384, median) {
      if found.interval().low <= truths[at] <= found.interval().high { hits[at] += 1 }
    }
  }

  // That's three standard errors on each side of 190.
  for count in hits { expect 181 <= count <= 199 }
}

test "too few values for a percentile give no interval, ahead of any other reason" {
  (before, after, trials, reason): (List<Size>, List<Size>, Size, NoInterval) = each(
    ([4, 5], [5, 5], 2000, :too_few_for_percentile),
    ([5, 5], [4, 5], 2000, :too_few_for_percentile),
    ([9], [5, 5], 10, :too_few_for_percentile),
    ([10], [5, 5], 2000, :group_of_one),
    ([5, 5], [5, 5], 10, :too_few_trials),
  )
  study = clustered_study(plain.Groups {
    before: before.map(size => List.filled(size, 2)),
    after: after.map(size => List.filled(size, 3)),
  })

  found = estimate(study, 1, 0.05, trials, median)
  expect found.map(each_one => each_one.value) == [2.0, 3.0, 1.0, 1.5]
  expect found.all(each_one => each_one.bounds == :missing(reason))
}
