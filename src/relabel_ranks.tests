import ./examples { median, study_of }
import ./plain
import ./ties { Clusters, Pairs, Values, widen }

// The plain version sorts each trial's values, so these are smaller than for means.
type FewValues = Values where it.size <= 12
type FewClusters = Clusters where it.size <= 6
type FewPairs = Pairs where it.size <= 6
type FewTrials = Int where 0 <= it <= 100

test "the count of extreme percentiles is the plain version's" (
  before: FewValues,
  after: FewValues,
  percentile: Percentile,
  seed: u64,
  first: u32,
  trials: FewTrials,
) {
  (old_values, new_values) = (widen(before), widen(after))
  (groups, end) = (plain.Groups.of_values(old_values, new_values), Int(first) + trials)
  expect RankRelabeler(study_of(old_values, new_values), percentile).count_extreme(seed, first, end)
    == plain.count_extreme_percentiles(groups, percentile.thousandths, seed, first, end)
}

fn expect_exact_percentiles(groups: plain.Groups, percentile: Percentile, seed: u64) {
  ties.expect_exact_count(
    groups,
    study => RankRelabeler(study, percentile).count_extreme(seed, 0, 40),
    exact => plain.count_extreme_percentiles(exact, percentile.thousandths, seed, 0, 40),
  )
}

test "the count is the plain version's for clusters and their averages, even after rounding" (
  before: FewClusters,
  after: FewClusters,
  percentile: Percentile,
  seed: u64,
) {
  expect_exact_percentiles(ties.of_clusters(before, after), percentile, seed)
}

test "the count is the plain version's for pairs and their averages, even after rounding" (
  pairs: FewPairs,
  percentile: Percentile,
  seed: u64,
) {
  expect_exact_percentiles(ties.of_pairs(pairs), percentile, seed)
}

test "once values are rounded, a miss by four units is a tie, and one by five isn't" {
  // The medians are the lesser values. A trial leaves them 9 units apart, or 9 - `miss`.
  (miss, is_rounded) = (each(1, 4, 5), each(false, true))
  values = [0, 9 - miss, 9, 20].map(units => 10.pow(17) + units)
  written = values.map(value => if is_rounded { 10 * value + 1 } else { value })
  study = study_of(written[..2], written[2..])
  expect study.is_rounded == is_rounded
  expect (RankRelabeler(study, median).count_extreme(1, 0, 64) == 64) == (is_rounded and miss <= 4)
}

test "the share of extreme trials is near the exact p-value" {
  // Of the 20 ways to split these, four leave the medians 3 apart, and none leaves them further.
  relabeler = RankRelabeler(study_of([1, 2, 3], [4, 5, 6]), median)
  expect 1880 < relabeler.count_extreme(1, 0, 10_000) < 2120
}

test "no trial is lost or repeated when there are too many to run together" {
  set_time_limit(120s)
  (before, after, end) = ([1, 2, 6], [3, 0, 9, 7], trials_at_once + 27)
  expect RankRelabeler(study_of(before, after), median).count_extreme(1, 7, end)
    == plain.count_extreme_percentiles(plain.Groups.of_values(before, after), 50_000, 1, 7, end)
}
