// The least p-value that any values could give, in groups of a study's shape.
import ./percentile { Percentile }
import ./pools { Pools }

// The measured labeling is always extreme, and so is its mirror image, if the groups can trade all
// their values. For means or pairs, no others have to be. For a percentile of clusters with several
// values, this leaves out any others that do.
pub fn least_p_value(pools: Pools, percentile: Percentile? = none) -> F64 {
  (before, after) = (pools.study.before, pools.study.after)
  if pools.study.layout is :pairs { return F64(2).ldexp(-before.units()) }

  each_moves_alone = before.size() == before.units() and after.size() == after.units()
  if percentile is some(chosen) and each_moves_alone {
    return least_p_value_by_rank(chosen, before.size(), after.size())
  }

  listed = pools.list()
  has_mirror = listed.all(pool => 2 * pool.quota() == pool.size())

  // Dividing only once gives the same F64 as an alpha that's equal. Ways are counted in a tiny
  // unit, so that they only overflow if the answer is 0 anyway.
  one_way = F64(1).ldexp(-128)
  var ways = one_way
  for pool in listed { ways = times_subsets(ways, pool.size(), pool.quota()) }
  (if has_mirror { 2.0 } else { 1.0 }) * one_way / ways
}

// How many of a group's values come before its percentile in order, and how many after it.
data Split { below: Size, above: Size }

fn Split.new(percentile: Percentile, size: Size) -> Split {
  rank = percentile.rank(size)
  Split { below: rank - 1, above: size - rank }
}

// A relabeling is extreme if the lower group keeps its values up to its percentile, and the higher
// group keeps those from its percentile up. At best, all the others lie midway between the two.
fn least_p_value_by_rank(percentile: Percentile, before: Size, after: Size) -> F64 {
  (small, large) = (Split(percentile, min(before, after)), Split(percentile, max(before, after)))
  if_small_is_lower = share_of_ways(small.above, large.below, before, after)
  if_large_is_lower = share_of_ways(large.above, small.below, before, after)

  // If the groups can trade the values that they keep, that's extreme too. Equal groups always can.
  // Unequal ones can in at most one direction, which then includes all that the other one counts.
  if before == after { return 2.0 * if_small_is_lower }
  if small.above == large.above { return if_small_is_lower }
  if small.below == large.below { return if_large_is_lower }
  min(if_small_is_lower, if_large_is_lower)
}

// The ways to deal out `left` and `right` values, as a share of those for `before` and `after`.
fn share_of_ways(left: Size, right: Size, before: Size, after: Size) -> F64 {
  // Logarithms don't overflow, but only dividing gives the same F64 as an alpha that's equal.
  ways = times_subsets(1.0, before + after, after)
  if ways == F64.infinity() { return (ln_ways(left, right) - ln_ways(before, after)).exp() }
  times_subsets(1.0, left + right, right) / ways
}

fn ln_ways(left: Size, right: Size) -> F64 {
  F64(left + right + 1).ln_gamma() - F64(left + 1).ln_gamma() - F64(right + 1).ln_gamma()
}

// Multiplies by the number of ways to pick the quota. It's an infinity if that's too large.
fn times_subsets(factor: F64, size: Size, quota: Size) -> F64 {
  fewer = min(quota, size - quota)
  var product = factor
  for picked in 1..=fewer {
    product = product * F64(size - fewer + picked) / F64(picked)
    if product == F64.infinity() { break }
  }

  product
}
