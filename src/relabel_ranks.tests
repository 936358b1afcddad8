import ./examples { clustered_study, paired_study, study_of }
import ./plain

// With so few values, ties are common.
type Value = Int where -3 <= it <= 6
type Values = List<Value> where 1 <= it.size <= 12
type SmallCluster = List<Value> where 1 <= it.size <= 3
type Clusters = List<SmallCluster> where 1 <= it.size <= 6
type Pair = List<(Value, Value)> where 1 <= it.size <= 3
type Pairs = List<Pair> where 1 <= it.size <= 6
type FewTrials = Int where 0 <= it <= 100

const median = Percentile { thousandths: 50_000 }

fn times(values: [Value], factor: Int) -> List<Int> { values.map(value => value * factor) }

test "the count of extreme percentiles is the plain version's" (
  before: Values,
  after: Values,
  percentile: Percentile,
  seed: u64,
  first: u32,
  trials: FewTrials,
) {
  (old_values, new_values) = (times(before, 1), times(after, 1))
  (groups, end) = (plain.Groups.of_values(old_values, new_values), Int(first) + trials)
  expect RankRelabeler(study_of(old_values, new_values), percentile).count_extreme(seed, first, end)
    == plain.count_extreme_percentiles(groups, percentile.thousandths, seed, first, end)
}

// Multiplying every value by one number changes no trial's answer. With this one, the values have
// too many digits to be kept.
const long_factor = 1_234_567_890_123_456_789

// Six times the mean of one, two or three values is a whole number.
fn whole_means(clusters: [List<Value>]) -> List<plain.Cluster> {
  clusters.map(values => List.filled(1, times(values, 6).sum() / values.size))
}

// Whatever the program has to round, its count is compared with one that rounds nothing.
fn expect_exact_count(
  before: [List<Value>],
  after: [List<Value>],
  is_paired: Bool,
  percentile: Percentile,
  seed: u64,
) {
  for is_averaged in [false, true] {
    exact = plain.Groups {
      before: if is_averaged { whole_means(before) } else { before.map(all => times(all, 1)) },
      after: if is_averaged { whole_means(after) } else { after.map(all => times(all, 1)) },
      is_paired,
    }

    expected = plain.count_extreme_percentiles(exact, percentile.thousandths, seed, 0, 40)
    for factor in [1, long_factor] {
      written = plain.Groups {
        before: before.map(values => times(values, factor)),
        after: after.map(values => times(values, factor)),
      }

      study = if is_paired {
        paired_study(written, is_averaged)
      } else {
        clustered_study(written, is_averaged)
      }

      expect RankRelabeler(study, percentile).count_extreme(seed, 0, 40) == expected
    }
  }
}

test "the count is the plain version's for clusters and their averages, even after rounding" (
  before: Clusters,
  after: Clusters,
  percentile: Percentile,
  seed: u64,
) {
  expect_exact_count(before, after, false, percentile, seed)
}

test "the count is the plain version's for pairs and their averages, even after rounding" (
  pairs: Pairs,
  percentile: Percentile,
  seed: u64,
) {
  before = pairs.map(pair => pair.map(values => values.0))
  after = pairs.map(pair => pair.map(values => values.1))
  expect_exact_count(before, after, true, percentile, seed)
}

test "once values are rounded, a miss by four units is a tie, and one by five isn't" {
  // The medians are the lesser values. A trial leaves them 9 units apart, or 9 - `miss`.
  (miss, is_rounded) = (each(1, 4, 5), each(false, true))
  values = [0, 9 - miss, 9, 20].map(units => 10.pow(17) + units)
  written = values.map(value => if is_rounded { 10 * value + 1 } else { value })
  study = study_of(written[..2], written[2..])
  expect study.is_rounded == is_rounded
  expect (RankRelabeler(study, median).count_extreme(1, 0, 64) == 64) == (is_rounded and miss <= 4)
}

test "the share of extreme trials is near the exact p-value" {
  // Of the 20 ways to split these, four leave the medians 3 apart, and none leaves them further.
  relabeler = RankRelabeler(study_of([1, 2, 3], [4, 5, 6]), median)
  expect 1880 < relabeler.count_extreme(1, 0, 10_000) < 2120
}

test "no trial is lost or repeated when there are too many to run together" {
  set_time_limit(120s)
  (before, after, end) = ([1, 2, 6], [3, 0, 9, 7], trials_at_once + 27)
  expect RankRelabeler(study_of(before, after), median).count_extreme(1, 7, end)
    == plain.count_extreme_percentiles(plain.Groups.of_values(before, after), 50_000, 1, 7, end)
}
