import ./examples { clustered_study, median, paired_study, study_of }
import ./plain
import ./study { Study }

fn least_of(study: Study, percentile: Percentile? = none) -> F64 {
  least_p_value(Pools(study), percentile)
}

test "the least p-value counts the relabelings, and their mirror images" {
  expect least_of(study_of([1, 2, 3], [4, 5, 6])) == 0.1
  expect least_of(study_of([1], List.filled(19, 2))) == 0.05
  expect least_of(study_of(List.filled(900, 1), List.filled(900, 2))) == 0.0

  groups = plain.Groups { before: [[1], [2, 3], [4]], after: [[5], [6, 7], [8]] }
  expect least_of(paired_study(groups)) == 2.0 / 8.0
  expect least_of(clustered_study(groups)).is_near(2.0 / 12.0, 1e-12)
}

type Share = Int where 1 <= it <= 5
type Shares = List<(Share, Share)> where 1 <= it.size <= 5

// By Pascal's triangle.
fn ways_to_split(before: Int, after: Int) -> Int {
  if before == 0 or after == 0 { return 1 }
  ways_to_split(before - 1, after) + ways_to_split(before, after - 1)
}

test "the least p-value is the nearest F64 to the exact share, as an alpha that equals it is" (
  shares: Shares,
) {
  var groups = plain.Groups { before: [], after: [] }, ways = 1
  for at, (before, after) in shares {
    groups.before.grow_by(before, List.filled(at + 1, 1))
    groups.after.grow_by(after, List.filled(at + 1, 1))
    ways *= ways_to_split(before, after)
  }

  always_extreme = if shares.all(((before, after)) => before == after) { 2.0 } else { 1.0 }
  expect least_of(clustered_study(groups)) == always_extreme / F64(ways)
}

test "the least p-value is only 0 if it's too small for an F64" {
  for size in 500..550 by 3 {
    ln_ways = F64(2 * size + 1).ln_gamma() - 2.0 * F64(size + 1).ln_gamma()
    expected = (F64(2).ln() - ln_ways).exp()
    least = least_of(study_of(List.filled(size, 1), List.filled(size, 2)))
    expect (least - expected).abs() <= expected * 1e-9
  }
}

// The chance that a deal gives the first group `low` chosen values, and the second `high` others.
fn chance_of_keeping(low: Int, first: Int, high: Int, second: Int) -> F64 {
  var chance = 1.0
  for at in 0..low { chance *= F64(first - at) / F64(first + second - at) }
  for at in 0..high { chance *= F64(second - at) / F64(first + second - low - at) }
  chance
}

test "a percentile's least p-value is right even if the relabelings are too many for an F64" {
  for size in 400..1000 by 14 {
    expected = 2.0 * chance_of_keeping(size / 2, size, size / 2 + 1, size)
    expect (least_p_value_by_rank(median, size, size) - expected).abs() <= expected * 1e-9
  }

  expect least_p_value_by_rank(median, 2_000_000, 2_000_000) == 0.0
}

test "with several values in a cluster, a percentile's least p-value is that of means" {
  study = clustered_study(plain.Groups { before: [[1, 2], [3], [4]], after: [[5, 6], [7], [8]] })
  expect least_of(study, median) == least_of(study)
}
