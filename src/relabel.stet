// Counts the random relabelings whose means are at least as far apart as the measured ones.
import ./coins
import ./column { Column }
import ./picks { Pool }
import ./streams { Trials }
import ./study { Study }

// The totals that no relabeling changes, and the measured sum of the after group.
data Totals { before_size: Size, after_size: Size, both_sum: Int, after_sum: Int }

// A trial either deals out each pool again, or tosses a coin for each pair, and swaps its sides on
// heads. If all clusters have one size, the only pool is the study's own groups.
type Moves = deal_all | deal_by_size(List<Alike>) | swap

// The sums of each group's clusters of one size.
data Alike { before: Column = Column(), after: Column = Column() }

pub type Relabeler { study: read Study, totals: Totals, moves: Moves }

pub fn Relabeler.new(study: Study) -> Relabeler {
  totals = Totals {
    before_size: study.before.size(),
    after_size: study.after.size(),
    both_sum: study.before.total() + study.after.total(),
    after_sum: study.after.total(),
  }

  moves: Moves = match study.layout {
    :independent | :clusters => plan_deals(study)
    :pairs => :swap
  }

  Relabeler { study, totals, moves }
}

// A cluster only trades places with one of the same size. So each group keeps its number of values
// as well as its number of clusters. Pools are in the order that their sizes first appear.
fn plan_deals(study: Study) -> Moves {
  (before, after) = (study.before, study.after)
  if before.sizes.common_value() is some(size) and after.sizes.common_value() == size {
    return :deal_all
  }

  var by_size = Map<Int, Alike>()
  before.each_unit(
    (_, sum, size) => by_size.get_or_insert_by(size, () => Alike {}).before.push(sum)
  )
  after.each_unit((_, sum, size) => by_size.get_or_insert_by(size, () => Alike {}).after.push(sum))
  :deal_by_size(by_size.values())
}

fn Relabeler.pools(self) -> List<Pool> {
  match @moves {
    :deal_all => [Pool { before: @study.before.sums, after: @study.after.sums }]
    :deal_by_size(all) => all.map(alike => Pool { before: alike.before, after: alike.after })
    :swap => []
  }
}

// No values could give this study a lower p-value. The measured labeling is always extreme, and so
// is its mirror image, if the groups can trade all their values.
pub fn Relabeler.least_p_value(self) -> F64 {
  if @moves is :swap { return F64(2).ldexp(-@study.before.units()) }

  pools = @pools()
  has_mirror = pools.all(pool => 2 * pool.quota() == pool.size())
  var least = if has_mirror { 2.0 } else { 1.0 }
  for pool in pools { least /= count_subsets(pool.size(), pool.quota()) }
  least
}

// It's an infinity if there are too many for an F64.
fn count_subsets(size: Size, quota: Size) -> F64 {
  var subsets = 1.0
  for picked in 1..=quota {
    subsets = subsets * F64(size - quota + picked) / F64(picked)
    if subsets == F64.infinity() { break }
  }

  subsets
}

// The clusters that never change groups, because the other group has none of their size.
pub fn Relabeler.count_stuck(self) -> Int {
  @pools().sum(pool => if 0 < pool.quota() < pool.size() { 0 } else { pool.size() })
}

// Each trial in progress takes a little memory, so a long round is run this many at a time.
const trials_at_once = 4096

// Runs the trials from `first` up to, but not including, `end`.
pub fn Relabeler.count_extreme(self, seed: u64, first: Int, end: Int) -> Int {
  require 0 <= first <= end

  var count = 0
  for start in first..end by trials_at_once {
    trials = Trials {
      seed,
      purpose: :relabel,
      first: start,
      count: min(trials_at_once, end - start),
    }

    count += @after_sums(trials).count(sum => @totals.is_extreme(sum))
  }

  count
}

// Returns the sum of the values that each trial labels "after".
fn Relabeler.after_sums(self, trials: Trials) -> List<Int> {
  match @moves {
    :deal_all | :deal_by_size(_) => picks.sum_picks(@pools(), trials)
    :swap => {
      heads = coins.toss<1>(
        trials,
        @study.before.units(),
        (_, start, edit gains) => unpack_gains(@study, start, edit gains),
      )
      heads.map(swapped => @totals.after_sum + swapped.sums[0])
    }
  }
}

// A pair's gain is what swapping its sides adds to the after group's sum.
fn unpack_gains(study: Study, start: Size, edit gains: [Int]) {
  var after = List.filled(gains.size, 0)
  study.before.sums.unpack(start, edit gains)
  study.after.sums.unpack(start, edit after)
  for at, edit gain in gains { gain -= after[at] }
}

fn Totals.is_extreme(self, after_sum: Int) -> Bool {
  claim result == (@means_apart(after_sum) >= @means_apart(@after_sum))

  // The measured labeling and its equals are never overlooked.
  claim if after_sum == @after_sum { result }

  @gap(after_sum) >= @gap(@after_sum)
}

// |after_sum / after_size - before_sum / before_size|, multiplied by both sizes.
spec fn Totals.means_apart(self, after_sum: Int) -> Int {
  before_sum = @both_sum - after_sum
  difference = after_sum * @before_size - before_sum * @after_size
  max(difference, -difference)
}

// The distance between the two means, times both sizes. That's a whole number, so ties are exact.
fn Totals.gap(self, after_sum: Int) -> i128 {
  (i128(after_sum) * (@before_size + @after_size) - i128(@both_sum) * @after_size).abs()
}
