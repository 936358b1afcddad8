import ./examples { clustered_study, paired_study, study_of }
import ./plain
import ./streams { lanes }
import ./ties { Clusters, Pairs, Values, widen }

fn extreme_of(study: Study, trials: Int) -> Int {
  Relabeler(Pools(study)).count_extreme(1, 0, trials)
}

test "the count of extreme means is the plain version's" (
  before: Values,
  after: Values,
  seed: u64,
  first: u32,
  trials: u8,
) {
  (old_values, new_values) = (widen(before), widen(after))
  end = Int(first) + trials
  expect Relabeler(Pools(study_of(old_values, new_values))).count_extreme(seed, first, end)
    == plain.count_extreme(plain.Groups.of_values(old_values, new_values), seed, first, end)
}

test "the count is the plain version's for long groups, and for values whose total barely fits" {
  (before, after): (List<Int>, List<Int>) = each(
    (List.filled_by(301, at => at * 7919 % 1000), List.filled_by(200, at => at * 6007 % 1040)),
    ([-299_999_999_999_999_999, 1, 2], [299_999_999_999_999_998, 400_000_000_000_000_000]),
  )
  expected = plain.count_extreme(plain.Groups.of_values(before, after), 1, 0, 203)
  expect 0 < expected < 203
  expect extreme_of(study_of(before, after), 203) == expected
}

test "the count of extreme means is the plain version's for clusters" (
  before: Clusters,
  after: Clusters,
  seed: u64,
  trials: u8,
) {
  groups = ties.of_clusters(before, after)
  expect Relabeler(Pools(clustered_study(groups))).count_extreme(seed, 0, trials)
    == plain.count_extreme(groups, seed, 0, trials)
}

test "the count of extreme means is the plain version's for pairs" (
  pairs: Pairs,
  seed: u64,
  trials: u8,
) {
  groups = ties.of_pairs(pairs)
  expect Relabeler(Pools(paired_study(groups))).count_extreme(seed, 0, trials)
    == plain.count_extreme(groups, seed, 0, trials)
}

fn expect_exact_means(groups: plain.Groups, seed: u64) {
  ties.expect_exact_count(
    groups,
    study => Relabeler(Pools(study)).count_extreme(seed, 0, 40),
    exact => plain.count_extreme(exact, seed, 0, 40),
  )
}

test "rounding loses no tie among clusters" (before: Clusters, after: Clusters, seed: u64) {
  expect_exact_means(ties.of_clusters(before, after), seed)
}

test "rounding loses no tie among pairs" (pairs: Pairs, seed: u64) {
  expect_exact_means(ties.of_pairs(pairs), seed)
}

// Each value is a different bit, so a lane's sum shows exactly which values it labeled "after".
fn clusters_of_bits(first_bit: Int, shapes: Clusters) -> List<plain.Cluster> {
  var clusters = List<plain.Cluster>()
  for at, shape in shapes {
    clusters.push(List.filled_by(shape.size, place => 1 << (first_bit + 3 * at + place)))
  }

  clusters
}

test "a relabeling keeps both groups' sizes, and splits no cluster" (
  before: Clusters,
  after: Clusters,
  seed: u64,
) {
  groups = plain.Groups { before: clusters_of_bits(0, before), after: clusters_of_bits(27, after) }
  trials = Trials { seed, purpose: :relabel, first: 0, count: lanes }
  clusters = (groups.before + groups.after).map(cluster => cluster.sum())
  for labels in Relabeler(Pools(clustered_study(groups))).after_sums(trials) {
    expect labels.count_ones() == after.sum(cluster => cluster.size)
    expect clusters.count(bits => (labels & bits) == bits) == after.size
    expect clusters.count(bits => (labels & bits) == 0) == before.size
  }
}

test "a relabeling puts one whole side of each pair in each group" (shapes: Clusters, seed: u64) {
  groups = plain.Groups { before: clusters_of_bits(0, shapes), after: clusters_of_bits(27, shapes) }
  trials = Trials { seed, purpose: :relabel, first: 0, count: lanes }
  for labels in Relabeler(Pools(paired_study(groups))).after_sums(trials) {
    for at in 0..shapes.size {
      (before, after) = (groups.before[at].sum(), groups.after[at].sum())
      expect [before, after].has(labels & (before | after))
    }
  }
}

test "when the means are equal, every trial is extreme" {
  (before, after) = each(([5, 5, 5], [5, 5]), ([1, 2, 6], [0, 6]))
  expect extreme_of(study_of(before, after), 101) == 101
}

test "the share of extreme trials is near the exact p-value" {
  // Of the 20 ways to split these, only this one and its mirror image are as far apart.
  expect 1870 < extreme_of(study_of([1, 2, 3], [4, 5, 6]), 20_000) < 2130
}

test "no trial is lost or repeated when there are too many to run together" {
  set_time_limit(120s)
  (before, after, end) = ([1, 2, 6], [3, 0, 9], trials_at_once + 27)
  expect Relabeler(Pools(study_of(before, after))).count_extreme(1, 7, end)
    == plain.count_extreme(plain.Groups.of_values(before, after), 1, 7, end)
}
