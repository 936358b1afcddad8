// Intervals for the means or percentiles, their difference and their ratio, by the
// double-or-nothing bootstrap.
//
// A trial gives each value a weight of 0 or 2, by the toss of a coin. Those have the mean and the
// variance of the ordinary bootstrap's weights, but cost one random bit each, and give intervals
// that hold up better in small groups (Hartigan 1969, "Using subsample values as typical values").
// The 2 cancels out, so a trial just takes the mean or the percentile of the values that it kept.
// A cluster's values share one coin, and so do a pair's two sides.
import parallel
import sorted/numbers
import ./coins { Heads }
import ./decimal
import ./group { Group }
import ./labels { Labels, batch_size }
import ./magnitudes
import ./model_ranks { percentile_of }
import ./percentile { Percentile }
import ./ranked { Ranked }
import ./streams { Purpose, Trials }
import ./study { Study }
import ./verdict { Alpha, Budget }

pub type Quantity = before | after | difference | ratio

pub data Interval { low: F64, high: F64 }

// Why an estimate has no interval.
pub type NoInterval = too_few_for_percentile | group_of_one | too_few_trials | before_near_zero
pub type Bounds = between(Interval) | missing(NoInterval)

// All but a ratio are in the study's units. A ratio has no value if its divisor is 0.
pub data Estimate { quantity: Quantity, value: F64?, bounds: Bounds }

// The trials that should fall beyond each end of an interval, and the fewest that will do.
const tail_trials = 250.0
const min_tail_trials = 5

// Every trial's result is kept in memory, so a tiny alpha mustn't ask for billions.
const max_trials = 1_000_000

pub fn trials_for(alpha: Alpha, budget: Budget) -> Int {
  (2.0 * tail_trials / alpha).round().to_int_clamped(1, min(budget, max_trials))
}

// No interval reaches past a group's least and greatest values, and n values all fall on one side
// of their center with a chance of 2 in 2^n. So below some size, it misses more often than alpha.
pub fn is_too_small(study: Study, alpha: Alpha) -> Bool {
  F64(2).ldexp(-min(study.before.units(), study.after.units())) > alpha
}

// Whether either group has too few values for the percentile, if there is one.
pub fn lacks_values(study: Study, percentile: Percentile?) -> Bool {
  percentile is some(chosen) and min(study.before.size(), study.after.size()) < chosen.min_values()
}

// Why no reweighting could give these groups an interval.
fn find_obstacle(study: Study, percentile: Percentile?) -> NoInterval? {
  if lacks_values(study, percentile) { return :too_few_for_percentile }
  if study.before.units() > 1 and study.after.units() > 1 { none } else { :group_of_one }
}

// Returns an estimate for each Quantity, in order. With no percentile, they're of the means.
pub fn estimate(
  study: Study,
  seed: u64,
  alpha: Alpha,
  trials: Size,
  percentile: Percentile? = none,
) -> List<Estimate> {
  obstacle = find_obstacle(study, percentile)
  count = if obstacle is none { trials } else { 0 }
  (measured, reweighted) = match percentile {
    some(chosen) => reweight_percentiles(study, chosen, seed, count)
    none => (Statistics.of_means(study), reweight(study, seed, count))
  }

  Quantity.all.map(quantity => {
    bounds: Bounds = match obstacle {
      some(reason) => :missing(reason)
      none => find_bounds(quantity, measured, reweighted, alpha)
    }

    Estimate { quantity, value: measured.value(quantity), bounds }
  })
}

// A mean is a sum over a count. A percentile is one of the values, over 1.
data Fraction { numerator: Int, denominator: Int }

// Both groups' means, or both groups' percentiles.
data Statistics { before: Fraction, after: Fraction }

fn mean_of(sum: Int, count: Int) -> Fraction { Fraction { numerator: sum, denominator: count } }

fn Statistics.of_means(study: Study) -> Statistics {
  Statistics {
    before: mean_of(study.before.total(), study.before.size()),
    after: mean_of(study.after.total(), study.after.size()),
  }
}

fn Fraction.value(self) -> F64 { F64(@numerator) / F64(@denominator) }

inline fn Statistics.value(self, quantity: Quantity) -> F64? {
  // Subtracting whole numbers keeps a small difference between two large means.
  before = i128(@before.numerator) * @after.denominator
  after = i128(@after.numerator) * @before.denominator
  match quantity {
    :before => @before.value()
    :after => @after.value()
    :difference => F64(after - before) / (F64(@before.denominator) * F64(@after.denominator))
    :ratio => if before == 0 { none } else { F64(after) / F64(before) }
  }
}

// A trial in progress takes more memory than its result does, so no more than this run together.
const trials_at_once = 16_384

// A trial that keeps nothing of a group has no mean, and is left out.
fn reweight(study: Study, seed: u64, count: Size) -> List<Statistics> {
  var means = List<Statistics>()
  means.reserve_exact(count)
  for first in 0..count by trials_at_once {
    trials = Trials {
      seed,
      purpose: :weigh_before,
      first,
      count: min(trials_at_once, count - first),
    }

    for trial in weigh(study, trials) {
      if trial.before.denominator > 0 and trial.after.denominator > 0 { means.push(trial) }
    }
  }

  means
}

fn weigh(study: Study, trials: Trials) -> List<Statistics> {
  if study.layout is :pairs { return weigh_pairs(study, trials) }

  before = weigh_group(study.before, trials)
  after = weigh_group(study.after, Trials { ..trials, purpose: :weigh_after })
  List.filled_by(trials.count, at => Statistics { before: before[at], after: after[at] })
}

// If all clusters have one size, counting heads saves a walk through their sizes.
fn weigh_group(group: Group, trials: Trials) -> List<Fraction> {
  proved require magnitudes.magnitude(group.sums.values) <= decimal.max_total

  if group.sizes.common_value() is some(size) {
    heads = coins.toss<1>(trials, group.units(), [:of(group.sums)])
    return heads.map(kept => mean_of(kept.sums[0], kept.count * size))
  }

  heads = coins.toss<2>(trials, group.units(), [:of(group.sums), :of(group.sizes)])
  heads.map(kept => mean_of(kept.sums[0], kept.sums[1]))
}

fn weigh_pairs(study: Study, trials: Trials) -> List<Statistics> {
  require study.layout is :pairs

  (before, after) = (study.before, study.after)
  if before.sizes.common_value() is some(size) {
    heads = coins.toss<2>(trials, before.units(), [:of(before.sums), :of(after.sums)])
    return heads.map(kept => Statistics.of_pairs(kept.sums, kept.count * size))
  }

  heads =
    coins.toss<3>(trials, before.units(), [:of(before.sums), :of(after.sums), :of(before.sizes)])
  heads.map(kept => Statistics.of_pairs(kept.sums, kept.sums[2]))
}

fn Statistics.of_pairs(sums: [Int], size: Int) -> Statistics {
  Statistics { before: mean_of(sums[0], size), after: mean_of(sums[1], size) }
}

// Returns the measured percentiles, and those of each trial that kept some of both groups.
fn reweight_percentiles(
  study: Study,
  percentile: Percentile,
  seed: u64,
  count: Size,
) -> (Statistics, List<Statistics>) {
  // A pair's two sides get the same coin.
  after_purpose: Purpose = if study.layout is :pairs { :weigh_before } else { :weigh_after }
  (before, kept_before) = weigh_ranks(study.before, percentile, seed, :weigh_before, count)
  (after, kept_after) = weigh_ranks(study.after, percentile, seed, after_purpose, count)

  var trials = List<Statistics>()
  for at in 0..count {
    (some(old_value), some(new_value)) = (kept_before[at], kept_after[at]) else continue
    trials.push(Statistics.of_percentiles(old_value, new_value))
  }

  (Statistics.of_percentiles(before, after), trials)
}

fn Statistics.of_percentiles(before: Int, after: Int) -> Statistics {
  Statistics {
    before: Fraction { numerator: before, denominator: 1 },
    after: Fraction { numerator: after, denominator: 1 },
  }
}

// Returns the percentile of the whole group, and that of what each trial keeps of it.
fn weigh_ranks(
  group: Group,
  percentile: Percentile,
  seed: u64,
  purpose: Purpose,
  count: Size,
) -> (Int, List<Int?>) {
  spec plain = group.plain_ranks()
  claim result.0 == percentile_of(plain.values(), percentile.thousandths)
  claim result.1.size == count and every trial, found in result.1 {
    found == percentile_of(plain.reweight(seed, purpose.salt, trial), percentile.thousandths)
  }

  ranked = Ranked(group.members())
  everything: Labels = :listed(List.filled(group.units(), u64.max_value()))
  measured = ranked.percentiles(percentile, everything)[0] else panic("a group has values")
  batches = parallel.filled_by(count.ceil_div(batch_size), batch => {
    ranked.percentiles(percentile, labels.toss(seed, purpose, batch))
  })

  proof model_ranks.takes_all(plain.members, unit => everything.has(unit, 0))
  prove every trial in 0..count {
    batches[trial / batch_size][trial % batch_size]
      == percentile_of(plain.reweight(seed, purpose.salt, trial), percentile.thousandths)
  } by {
    coins = labels.toss(seed, purpose, trial / batch_size)
    model_ranks.takes_the_same(
      plain.members,
      unit => coins.has(unit, trial % batch_size),
      unit => model_ranks.is_heads(seed, purpose.salt, trial, unit),
    )
  }

  (measured, List.filled_by(count, at => batches[at / batch_size][at % batch_size]))
}

// Leaves alpha / 2 of the trials beyond each end.
fn find_bounds(
  quantity: Quantity,
  measured: Statistics,
  trials: [Statistics],
  alpha: Alpha,
) -> Bounds {
  tail = (F64(trials.size) * alpha / 2.0).floor().to_int() else panic("it's a share of a size")
  if tail < min_tail_trials { return :missing(:too_few_trials) }

  // A ratio passes through infinity as its divisor reaches 0, so a trial that gets there or past
  // it is beyond both ends.
  var values = trials.filter_map(trial => {
    has_crossed_zero = trial.before.numerator.sign() != measured.before.numerator.sign()
    if quantity is :ratio and has_crossed_zero { none } else { trial.value(quantity) }
  })

  beyond = tail - (trials.size - values.size)
  if beyond < 0 { return :missing(:before_near_zero) }

  numbers.sort_floats(edit values)
  :between(Interval { low: values[beyond], high: values[values.size - 1 - beyond] })
}
