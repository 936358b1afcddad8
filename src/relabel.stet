// Counts the random relabelings whose means are at least as far apart as the measured ones.
import ./coins
import ./picks { Pool }
import ./streams { Trials }
import ./study { Study }

// The totals that no relabeling changes, and the measured sum of the after group.
data Totals { before_size: Size, after_size: Size, both_sum: Int, after_sum: Int }

// A trial either deals out each pool again, or tosses a coin for each pair, and swaps its sides on
// heads. With no `sums` for each pool, there's just one, of the before group and then the after.
type Moves = deal(pools: List<Pool>, sums: List<List<Int>>?) | swap

pub type Relabeler { study: read Study, totals: Totals, moves: Moves }

pub fn Relabeler.new(study: Study) -> Relabeler {
  totals = Totals {
    before_size: study.before.size(),
    after_size: study.after.size(),
    both_sum: study.before.total() + study.after.total(),
    after_sum: study.after.total(),
  }

  moves: Moves = match study.layout {
    :independent | :clusters => deal_by_size(study)
    :pairs => :swap
  }

  Relabeler { study, totals, moves }
}

// A cluster only trades places with one of the same size. So each group keeps its number of values
// as well as its number of clusters. Pools are in the order that their sizes first appear.
fn deal_by_size(study: Study) -> Moves {
  (before, after) = (study.before, study.after)
  if before.sizes.common_value() is some(size) and after.sizes.common_value() == size {
    return :deal([Pool { size: before.units() + after.units(), quota: after.units() }], none)
  }

  var sums = Map<Int, List<Int>>()
  before.each_unit((_, sum, size) => sums.get_or_insert(size, []).push(sum))
  before_counts = sums.map((_, values) => values.size)
  after.each_unit((_, sum, size) => sums.get_or_insert(size, []).push(sum))

  by_pool = sums.values()
  pools = List.filled_by(by_pool.size, at => {
    Pool { size: by_pool[at].size, quota: by_pool[at].size - (before_counts.get(at) else 0) }
  })

  :deal(pools, by_pool)
}

// No values could give this study a lower p-value. The measured labeling is always extreme, and so
// is its mirror image, if the groups can trade all their values.
pub fn Relabeler.least_p_value(self) -> F64 {
  match @moves {
    :swap => F64(2).ldexp(-@study.before.units())
    :deal(pools, _) => {
      has_mirror = pools.all(pool => 2 * pool.quota == pool.size)
      var least = if has_mirror { 2.0 } else { 1.0 }
      for pool in pools { least /= count_subsets(pool.size, pool.quota) }
      least
    }
  }
}

// It's an infinity if there are too many for an F64.
fn count_subsets(size: Size, quota: Size) -> F64 {
  var subsets = 1.0
  for picked in 1..=quota {
    subsets = subsets * F64(size - quota + picked) / F64(picked)
    if subsets == F64.infinity() { break }
  }

  subsets
}

// The clusters that never change groups, because the other group has none of their size.
pub fn Relabeler.count_stuck(self) -> Int {
  :deal(pools, _) = @moves else return 0
  pools.sum(pool => if 0 < pool.quota < pool.size { 0 } else { pool.size })
}

// Each trial in progress takes a little memory, so a long round is run this many at a time.
const trials_at_once = 4096

// Runs the trials from `first` up to, but not including, `end`.
pub fn Relabeler.count_extreme(self, seed: u64, first: Int, end: Int) -> Int {
  require 0 <= first <= end

  var count = 0
  for start in first..end by trials_at_once {
    trials = Trials {
      seed,
      purpose: :relabel,
      first: start,
      count: min(trials_at_once, end - start),
    }

    count += @after_sums(trials).count(sum => @totals.is_extreme(sum))
  }

  count
}

// Returns the sum of the values that each trial labels "after".
fn Relabeler.after_sums(self, trials: Trials) -> List<Int> {
  match @moves {
    :deal(pools, sums) => picks.sum_picks(pools, trials, (pool, start, edit values) => match sums {
      some(by_pool) => values.copy_from(by_pool[pool][start..start + values.size])
      none => unpack_both(@study, start, edit values)
    })
    :swap => {
      heads = coins.toss<1>(
        trials,
        @study.before.units(),
        (_, start, edit gains) => unpack_gains(@study, start, edit gains),
      )
      heads.map(swapped => @totals.after_sum + swapped.sums[0])
    }
  }
}

// Counts `start` through the before group and on into the after group.
fn unpack_both(study: Study, start: Size, edit values: [Int]) {
  seam = study.before.units()
  from_before = (seam - start).clamp(0, values.size)
  study.before.sums.unpack(min(start, seam), edit values[..from_before])
  study.after.sums.unpack(max(start - seam, 0), edit values[from_before..])
}

// A pair's gain is what swapping its sides adds to the after group's sum.
fn unpack_gains(study: Study, start: Size, edit gains: [Int]) {
  var after = List.filled(gains.size, 0)
  study.before.sums.unpack(start, edit gains)
  study.after.sums.unpack(start, edit after)
  for at, edit gain in gains { gain -= after[at] }
}

fn Totals.is_extreme(self, after_sum: Int) -> Bool {
  claim result == (@means_apart(after_sum) >= @means_apart(@after_sum))

  // The measured labeling and its equals are never overlooked.
  claim if after_sum == @after_sum { result }

  @gap(after_sum) >= @gap(@after_sum)
}

// |after_sum / after_size - before_sum / before_size|, multiplied by both sizes.
spec fn Totals.means_apart(self, after_sum: Int) -> Int {
  before_sum = @both_sum - after_sum
  difference = after_sum * @before_size - before_sum * @after_size
  max(difference, -difference)
}

// The distance between the two means, times both sizes. That's a whole number, so ties are exact.
fn Totals.gap(self, after_sum: Int) -> i128 {
  (i128(after_sum) * (@before_size + @after_size) - i128(@both_sum) * @after_size).abs()
}
