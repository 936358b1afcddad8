// Counts the random relabelings whose means are at least as far apart as the measured ones.
import ./coins
import ./model
import ./picks
import ./pools { Pools }
import ./streams { Trials }
import ./study { Study }

// The totals that no relabeling changes, and the measured sum of the after group.
data Totals {
  before_size: Size,
  after_size: Size,
  both_sum: Int,
  after_sum: Int,
  tie_allowance: Size,
}

pub type Relabeler { pub readonly pools: read Pools, totals: Totals }
  claim @totals.are_of(@pools.study)

spec fn Totals.are_of(self, study: Study) -> Bool {
  @before_size == study.before.sizes.values.sum()
    and @after_size == study.after.sizes.values.sum()
    and @both_sum == study.before.sums.values.sum() + study.after.sums.values.sum()
    and @after_sum == study.after.sums.values.sum()
    and @tie_allowance == study.tie_allowance()
}

pub fn Relabeler.new(pools: Pools) -> Relabeler {
  claim result.pools.study.plain() == pools.study.plain()

  study = pools.study
  totals = Totals {
    before_size: study.before.size(),
    after_size: study.after.size(),
    both_sum: study.before.total() + study.after.total(),
    after_sum: study.after.total(),
    tie_allowance: study.tie_allowance(),
  }

  Relabeler { pools, totals }
}

// Each trial in progress takes a little memory, so a long round is run this many at a time.
pub const trials_at_once = 4096

// Runs the trials from `first` up to, but not including, `end`.
pub fn Relabeler.count_extreme(self, seed: u64, first: Int, end: Int) -> Int {
  require 0 <= first <= end
  spec plain = @pools.study.plain()
  claim result == plain.count_extreme(seed, end) - plain.count_extreme(seed, first)

  var count = 0
  for start in first..end by trials_at_once {
    invariant count == plain.count_extreme(seed, min(start, end)) - plain.count_extreme(seed, first)

    trials = Trials {
      seed,
      purpose: :relabel,
      first: start,
      count: min(trials_at_once, end - start),
    }

    for _at, sum in @after_sums(trials) {
      invariant count == plain.count_extreme(seed, start + _at) - plain.count_extreme(seed, first)

      if @totals.is_extreme(sum) { count += 1 }
    }
  }

  count
}

// Returns the sum of the values that each trial labels "after". A trial either deals out each pool
// again, or tosses a coin for each pair, and swaps its sides on heads.
fn Relabeler.after_sums(self, trials: Trials) -> List<Int> {
  claim result.size == trials.count
  claim every at, sum in result { sum == @pools.study.plain().relabel(trials.generator(at)) }

  study = @pools.study
  if study.layout is not :pairs {
    proof model.each_cluster_has_one_pool(study.plain())
    return picks.sum_picks(@pools.list(), trials)
  }

  // A pair's gain is what swapping its sides adds to the after group's sum.
  (before, after) = (study.before.sums, study.after.sums)
  proof model.swaps_add_differences(trials.generator(0), before.values, after.values)
  heads = coins.toss<1>(trials, before.size(), [:differences(before, after)])
  prove every at, swapped in heads {
    @totals.after_sum + swapped.sums[0] == study.plain().relabel(trials.generator(at))
  } by {
    model.swaps_add_differences(trials.generator(at), before.values, after.values)
  }

  heads.map(swapped => @totals.after_sum + swapped.sums[0])
}

fn Totals.is_extreme(self, after_sum: Int) -> Bool {
  claim result == (@means_apart(after_sum) + @slack() >= @means_apart(@after_sum))

  @gap(after_sum) + @slack() >= @gap(@after_sum)
}

// The allowance for ties, times both sizes, as a gap is.
fn Totals.slack(self) -> i128 { i128(@tie_allowance) * @before_size * @after_size }

// |after_sum / after_size - before_sum / before_size|, multiplied by both sizes.
spec fn Totals.means_apart(self, after_sum: Int) -> Int {
  before_sum = @both_sum - after_sum
  difference = after_sum * @before_size - before_sum * @after_size
  max(difference, -difference)
}

// The distance between the two means, times both sizes. That's a whole number, so ties are exact.
fn Totals.gap(self, after_sum: Int) -> i128 {
  (i128(after_sum) * (@before_size + @after_size) - i128(@both_sum) * @after_size).abs()
}
