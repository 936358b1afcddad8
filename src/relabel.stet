// Counts the random relabelings whose means are at least as far apart as the measured ones.
import ./coins
import ./column { Column }
import ./model
import ./percentile { Percentile }
import ./picks { Pool }
import ./streams { Trials }
import ./study { Study }

// The totals that no relabeling changes, and the measured sum of the after group.
data Totals { before_size: Size, after_size: Size, both_sum: Int, after_sum: Int, is_rounded: Bool }

// A trial either deals out each pool again, or tosses a coin for each pair, and swaps its sides on
// heads. If all clusters have one size, the only pool is the study's own groups.
type Moves = deal_all | deal_by_size(List<Alike>) | swap

// The sums of each group's clusters of one size.
data Alike { before: Column = Column(), after: Column = Column() }

pub type Relabeler { pub readonly study: read Study, totals: Totals, moves: Moves }
  claim (@moves is :swap) == (@study.layout is :pairs) and @moves.suit(@study.plain())
  claim @totals.before_size == @study.before.sizes.values.sum()
  claim @totals.after_size == @study.after.sizes.values.sum()
  claim @totals.both_sum == @study.before.sums.values.sum() + @study.after.sums.values.sum()
  claim @totals.after_sum == @study.after.sums.values.sum()
  claim @totals.is_rounded == @study.is_rounded

spec fn Moves.suit(self, groups: model.Groups) -> Bool {
  match self {
    :deal_all => groups.pools() == [
      model.Pool { values: groups.before.sums + groups.after.sums, quota: groups.after.sums.size },
    ]
    :deal_by_size(all) => all.size == groups.sizes().size and every at, alike in all {
      alike.before.values == groups.before.share(groups.sizes()[at])
        and alike.after.values == groups.after.share(groups.sizes()[at])
    }
    :swap => true
  }
}

pub fn Relabeler.new(study: Study) -> Relabeler {
  claim result.study.plain() == study.plain()

  totals = Totals {
    before_size: study.before.size(),
    after_size: study.after.size(),
    both_sum: study.before.total() + study.after.total(),
    after_sum: study.after.total(),
    is_rounded: study.is_rounded,
  }

  moves: Moves = match study.layout {
    :independent | :clusters => plan_deals(study)
    :pairs => :swap
  }

  Relabeler { study, totals, moves }
}

// A cluster only trades places with one of the same size. So each group keeps its number of values
// as well as its number of clusters. Pools are in the order that their sizes first appear.
fn plan_deals(study: Study) -> Moves {
  spec groups = study.plain()
  claim result is not :swap and result.suit(groups)

  (before, after) = (study.before, study.after)
  if before.sizes.common_value() is some(size) and after.sizes.common_value() == size {
    proof model.is_only_size(groups.before.sizes + groups.after.sizes, size)
    proof model.has_one_size(groups.before, size, before.units())
    proof model.has_one_size(groups.after, size, after.units())
    return :deal_all
  }

  var by_size = Map<Int, Alike>()
  before.each_unit((_at, sum, size) => {
    invariant is_sorted_out(by_size, groups, _at, 0)

    proof is_new_or_known(groups, _at, 0, size)
    by_size.get_or_insert_by(size, () => Alike {}).before.push(sum)
  })

  after.each_unit((_at, sum, size) => {
    invariant is_sorted_out(by_size, groups, before.units(), _at)

    proof is_new_or_known(groups, before.units(), _at, size)
    by_size.get_or_insert_by(size, () => Alike {}).after.push(sum)
  })

  :deal_by_size(by_size.values())
}

// Whether it has the first so many clusters of each group.
spec fn is_sorted_out(
  by_size: Map<Int, Alike>,
  groups: model.Groups,
  before: Int,
  after: Int,
) -> Bool {
  0 <= before <= groups.before.sums.size
    and 0 <= after <= groups.after.sums.size
    and by_size.entry_list().map(entry => entry.key)
      == model.distinct(groups.before.sizes[..before] + groups.after.sizes[..after])
    and every size, alike in by_size {
      alike.before.values == groups.before.of_size(size, before)
        and alike.after.values == groups.after.of_size(size, after)
    }
}

proof fn is_new_or_known(groups: model.Groups, before: Int, after: Int, size: Int) {
  require 0 <= before <= groups.before.sums.size, 0 <= after <= groups.after.sums.size

  spec seen = groups.before.sizes[..before] + groups.after.sizes[..after]
  claim if model.distinct(seen).has(size) {
    model.distinct(seen + [size]) == model.distinct(seen)
  } else {
    model.distinct(seen + [size]) == model.distinct(seen) + [size]
      and groups.before.of_size(size, before) == []
      and groups.after.of_size(size, after) == []
  }

  model.distinct_has(seen, size)
  model.lacks_size(groups.before, size, before)
}

fn Relabeler.pools(self) -> List<Pool> {
  claim @moves is :swap or picks.plain_pools(result) == @study.plain().pools()

  match @moves {
    :deal_all => [Pool { before: @study.before.sums, after: @study.after.sums }]
    :deal_by_size(all) => all.map(alike => Pool { before: alike.before, after: alike.after })
    :swap => []
  }
}

// No values could give this study a lower p-value. The measured labeling is always extreme, and so
// is its mirror image, if the groups can trade all their values. For means or pairs, no others have
// to be. For a percentile of clusters with several values, this leaves out any others that do.
pub fn Relabeler.least_p_value(self, percentile: Percentile? = none) -> F64 {
  (before, after) = (@study.before, @study.after)
  if @moves is :swap { return F64(2).ldexp(-before.units()) }

  each_moves_alone = before.size() == before.units() and after.size() == after.units()
  if percentile is some(chosen) and each_moves_alone {
    return least_p_value_by_rank(chosen, before.size(), after.size())
  }

  pools = @pools()
  has_mirror = pools.all(pool => 2 * pool.quota() == pool.size())

  // Dividing only once gives the same F64 as an alpha that's equal. Ways are counted in a tiny
  // unit, so that they only overflow if the answer is 0 anyway.
  one_way = F64(1).ldexp(-128)
  var ways = one_way
  for pool in pools { ways = times_subsets(ways, pool.size(), pool.quota()) }
  (if has_mirror { 2.0 } else { 1.0 }) * one_way / ways
}

// How many of a group's values come before its percentile in order, and how many after it.
data Split { below: Size, above: Size }

fn Split.new(percentile: Percentile, size: Size) -> Split {
  rank = percentile.rank(size)
  Split { below: rank - 1, above: size - rank }
}

// A relabeling is extreme if the lower group keeps its values up to its percentile, and the higher
// group keeps those from its percentile up. At best, all the others lie midway between the two.
fn least_p_value_by_rank(percentile: Percentile, before: Size, after: Size) -> F64 {
  (small, large) = (Split(percentile, min(before, after)), Split(percentile, max(before, after)))
  if_small_is_lower = share_of_ways(small.above, large.below, before, after)
  if_large_is_lower = share_of_ways(large.above, small.below, before, after)

  // If the groups can trade the values that they keep, that's extreme too. Equal groups always can.
  // Unequal ones can in at most one direction, which then includes all that the other one counts.
  if before == after { return 2.0 * if_small_is_lower }
  if small.above == large.above { return if_small_is_lower }
  if small.below == large.below { return if_large_is_lower }
  min(if_small_is_lower, if_large_is_lower)
}

// The ways to deal out `left` and `right` values, as a share of those for `before` and `after`.
fn share_of_ways(left: Size, right: Size, before: Size, after: Size) -> F64 {
  // Logarithms don't overflow, but only dividing gives the same F64 as an alpha that's equal.
  ways = times_subsets(1.0, before + after, after)
  if ways == F64.infinity() { return (ln_ways(left, right) - ln_ways(before, after)).exp() }
  times_subsets(1.0, left + right, right) / ways
}

fn ln_ways(left: Size, right: Size) -> F64 {
  F64(left + right + 1).ln_gamma() - F64(left + 1).ln_gamma() - F64(right + 1).ln_gamma()
}

// Multiplies by the number of ways to pick the quota. It's an infinity if that's too large.
fn times_subsets(factor: F64, size: Size, quota: Size) -> F64 {
  fewer = min(quota, size - quota)
  var product = factor
  for picked in 1..=fewer {
    product = product * F64(size - fewer + picked) / F64(picked)
    if product == F64.infinity() { break }
  }

  product
}

// The clusters that never change groups, because the other group has none of their size.
pub fn Relabeler.count_stuck(self) -> Int {
  @pools().sum(pool => if 0 < pool.quota() < pool.size() { 0 } else { pool.size() })
}

// Each trial in progress takes a little memory, so a long round is run this many at a time.
pub const trials_at_once = 4096

// Runs the trials from `first` up to, but not including, `end`.
pub fn Relabeler.count_extreme(self, seed: u64, first: Int, end: Int) -> Int {
  require 0 <= first <= end
  spec plain = @study.plain()
  claim result == plain.count_extreme(seed, end) - plain.count_extreme(seed, first)

  var count = 0
  for start in first..end by trials_at_once {
    invariant count == plain.count_extreme(seed, min(start, end)) - plain.count_extreme(seed, first)

    trials = Trials {
      seed,
      purpose: :relabel,
      first: start,
      count: min(trials_at_once, end - start),
    }

    for _at, sum in @after_sums(trials) {
      invariant count == plain.count_extreme(seed, start + _at) - plain.count_extreme(seed, first)

      if @totals.is_extreme(sum) { count += 1 }
    }
  }

  count
}

// Returns the sum of the values that each trial labels "after".
fn Relabeler.after_sums(self, trials: Trials) -> List<Int> {
  claim result.size == trials.count
  claim every at, sum in result { sum == @study.plain().relabel(trials.generator(at)) }

  if @moves is not :swap {
    proof model.each_cluster_has_one_pool(@study.plain())
    return picks.sum_picks(@pools(), trials)
  }

  // A pair's gain is what swapping its sides adds to the after group's sum.
  (before, after) = (@study.before.sums, @study.after.sums)
  proof model.swaps_add_differences(trials.generator(0), before.values, after.values)
  heads = coins.toss<1>(trials, before.size(), [:differences(before, after)])
  prove every at, swapped in heads {
    @totals.after_sum + swapped.sums[0] == @study.plain().relabel(trials.generator(at))
  } by {
    model.swaps_add_differences(trials.generator(at), before.values, after.values)
  }

  heads.map(swapped => @totals.after_sum + swapped.sums[0])
}

fn Totals.is_extreme(self, after_sum: Int) -> Bool {
  claim result == (@means_apart(after_sum) + @slack() >= @means_apart(@after_sum))

  // The measured labeling and its equals are never overlooked.
  claim if after_sum == @after_sum { result }

  @gap(after_sum) + @slack() >= @gap(@after_sum)
}

// The most by which rounding can make a tie fall short of the measured gap. Scaling moves a value
// by up to half a unit, and averaging by as much again. So each of the four means in the two gaps
// is within one unit of its true value.
fn Totals.slack(self) -> i128 {
  if @is_rounded { 4 * i128(@before_size) * @after_size } else { 0 }
}

// |after_sum / after_size - before_sum / before_size|, multiplied by both sizes.
spec fn Totals.means_apart(self, after_sum: Int) -> Int {
  before_sum = @both_sum - after_sum
  difference = after_sum * @before_size - before_sum * @after_size
  max(difference, -difference)
}

// The distance between the two means, times both sizes. That's a whole number, so ties are exact.
fn Totals.gap(self, after_sum: Int) -> i128 {
  (i128(after_sum) * (@before_size + @after_size) - i128(@both_sum) * @after_size).abs()
}
