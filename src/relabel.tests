import ./examples { clustered_study, median, paired_study, study_of }
import ./plain
import ./streams { lanes }
import ./ties { Clusters, Pairs, Values, widen }

fn extreme_of(study: Study, trials: Int) -> Int { Relabeler(study).count_extreme(1, 0, trials) }

test "the count of extreme means is the plain version's" (
  before: Values,
  after: Values,
  seed: u64,
  first: u32,
  trials: u8,
) {
  (old_values, new_values) = (widen(before), widen(after))
  end = Int(first) + trials
  expect Relabeler(study_of(old_values, new_values)).count_extreme(seed, first, end)
    == plain.count_extreme(plain.Groups.of_values(old_values, new_values), seed, first, end)
}

test "the count is the plain version's for long groups, and for values whose total barely fits" {
  (before, after): (List<Int>, List<Int>) = each(
    (List.filled_by(301, at => at * 7919 % 1000), List.filled_by(200, at => at * 6007 % 1040)),
    ([-299_999_999_999_999_999, 1, 2], [299_999_999_999_999_998, 400_000_000_000_000_000]),
  )
  expected = plain.count_extreme(plain.Groups.of_values(before, after), 1, 0, 203)
  expect 0 < expected < 203
  expect extreme_of(study_of(before, after), 203) == expected
}

test "the count of extreme means is the plain version's for clusters" (
  before: Clusters,
  after: Clusters,
  seed: u64,
  trials: u8,
) {
  groups = ties.of_clusters(before, after)
  expect Relabeler(clustered_study(groups)).count_extreme(seed, 0, trials)
    == plain.count_extreme(groups, seed, 0, trials)
}

test "the count of extreme means is the plain version's for pairs" (
  pairs: Pairs,
  seed: u64,
  trials: u8,
) {
  groups = ties.of_pairs(pairs)
  expect Relabeler(paired_study(groups)).count_extreme(seed, 0, trials)
    == plain.count_extreme(groups, seed, 0, trials)
}

fn expect_exact_means(groups: plain.Groups, seed: u64) {
  ties.expect_exact_count(
    groups,
    study => Relabeler(study).count_extreme(seed, 0, 40),
    exact => plain.count_extreme(exact, seed, 0, 40),
  )
}

test "rounding loses no tie among clusters" (before: Clusters, after: Clusters, seed: u64) {
  expect_exact_means(ties.of_clusters(before, after), seed)
}

test "rounding loses no tie among pairs" (pairs: Pairs, seed: u64) {
  expect_exact_means(ties.of_pairs(pairs), seed)
}

// Each value is a different bit, so a lane's sum shows exactly which values it labeled "after".
fn clusters_of_bits(first_bit: Int, shapes: Clusters) -> List<plain.Cluster> {
  var clusters = List<plain.Cluster>()
  for at, shape in shapes {
    clusters.push(List.filled_by(shape.size, place => 1 << (first_bit + 3 * at + place)))
  }

  clusters
}

test "a relabeling keeps both groups' sizes, and splits no cluster" (
  before: Clusters,
  after: Clusters,
  seed: u64,
) {
  groups = plain.Groups { before: clusters_of_bits(0, before), after: clusters_of_bits(27, after) }
  trials = Trials { seed, purpose: :relabel, first: 0, count: lanes }
  clusters = (groups.before + groups.after).map(cluster => cluster.sum())
  for labels in Relabeler(clustered_study(groups)).after_sums(trials) {
    expect labels.count_ones() == after.sum(cluster => cluster.size)
    expect clusters.count(bits => (labels & bits) == bits) == after.size
    expect clusters.count(bits => (labels & bits) == 0) == before.size
  }
}

test "a relabeling puts one whole side of each pair in each group" (shapes: Clusters, seed: u64) {
  groups = plain.Groups { before: clusters_of_bits(0, shapes), after: clusters_of_bits(27, shapes) }
  trials = Trials { seed, purpose: :relabel, first: 0, count: lanes }
  for labels in Relabeler(paired_study(groups)).after_sums(trials) {
    for at in 0..shapes.size {
      (before, after) = (groups.before[at].sum(), groups.after[at].sum())
      expect [before, after].has(labels & (before | after))
    }
  }
}

test "when the means are equal, every trial is extreme" {
  (before, after) = each(([5, 5, 5], [5, 5]), ([1, 2, 6], [0, 6]))
  expect extreme_of(study_of(before, after), 101) == 101
}

test "the share of extreme trials is near the exact p-value" {
  // Of the 20 ways to split these, only this one and its mirror image are as far apart.
  expect 1870 < extreme_of(study_of([1, 2, 3], [4, 5, 6]), 20_000) < 2130
}

test "the least p-value counts the relabelings, and their mirror images" {
  expect Relabeler(study_of([1, 2, 3], [4, 5, 6])).least_p_value() == 0.1
  expect Relabeler(study_of([1], List.filled(19, 2))).least_p_value() == 0.05
  expect Relabeler(study_of(List.filled(900, 1), List.filled(900, 2))).least_p_value() == 0.0

  groups = plain.Groups { before: [[1], [2, 3], [4]], after: [[5], [6, 7], [8]] }
  expect Relabeler(paired_study(groups)).least_p_value() == 2.0 / 8.0
  expect Relabeler(clustered_study(groups)).least_p_value().is_near(2.0 / 12.0, 1e-12)
}

type Share = Int where 1 <= it <= 5
type Shares = List<(Share, Share)> where 1 <= it.size <= 5

// By Pascal's triangle.
fn ways_to_split(before: Int, after: Int) -> Int {
  if before == 0 or after == 0 { return 1 }
  ways_to_split(before - 1, after) + ways_to_split(before, after - 1)
}

test "the least p-value is the nearest F64 to the exact share, as an alpha that equals it is" (
  shares: Shares,
) {
  var groups = plain.Groups { before: [], after: [] }, ways = 1
  for at, (before, after) in shares {
    groups.before.grow_by(before, List.filled(at + 1, 1))
    groups.after.grow_by(after, List.filled(at + 1, 1))
    ways *= ways_to_split(before, after)
  }

  always_extreme = if shares.all(((before, after)) => before == after) { 2.0 } else { 1.0 }
  expect Relabeler(clustered_study(groups)).least_p_value() == always_extreme / F64(ways)
}

test "the least p-value is only 0 if it's too small for an F64" {
  for size in 500..550 by 3 {
    ln_ways = F64(2 * size + 1).ln_gamma() - 2.0 * F64(size + 1).ln_gamma()
    expected = (F64(2).ln() - ln_ways).exp()
    least = Relabeler(study_of(List.filled(size, 1), List.filled(size, 2))).least_p_value()
    expect (least - expected).abs() <= expected * 1e-9
  }
}

// The chance that a deal gives the first group `low` chosen values, and the second `high` others.
fn chance_of_keeping(low: Int, first: Int, high: Int, second: Int) -> F64 {
  var chance = 1.0
  for at in 0..low { chance *= F64(first - at) / F64(first + second - at) }
  for at in 0..high { chance *= F64(second - at) / F64(first + second - low - at) }
  chance
}

test "a percentile's least p-value is right even if the relabelings are too many for an F64" {
  for size in 400..1000 by 14 {
    expected = 2.0 * chance_of_keeping(size / 2, size, size / 2 + 1, size)
    expect (least_p_value_by_rank(median, size, size) - expected).abs() <= expected * 1e-9
  }

  expect least_p_value_by_rank(median, 2_000_000, 2_000_000) == 0.0
}

test "with several values in a cluster, a percentile's least p-value is that of means" {
  relabeler = Relabeler(clustered_study(plain.Groups {
    before: [[1, 2], [3], [4]],
    after: [[5, 6], [7], [8]],
  }))

  expect relabeler.least_p_value(median) == relabeler.least_p_value()
}

test "no trial is lost or repeated when there are too many to run together" {
  set_time_limit(120s)
  (before, after, end) = ([1, 2, 6], [3, 0, 9], trials_at_once + 27)
  expect Relabeler(study_of(before, after)).count_extreme(1, 7, end)
    == plain.count_extreme(plain.Groups.of_values(before, after), 1, 7, end)
}
