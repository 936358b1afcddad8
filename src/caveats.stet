// Decides whether a verdict is withheld, and what else the user has to be warned of. report.stet
// has the words.
import ./analysis { Analysis, Settings }
import ./reweight { Quantity }
import ./study { Study }

// Why a verdict that has settled is withheld. If several apply, the first is given.
pub type Doubt = too_few_for_percentile | too_few_ways | too_coarse | disagreement

// Each of these that applies gets a note, in this order.
pub type Warning =
  | too_few_for_percentile
  | too_few_ways
  | stuck_clusters
  | rounded
  | too_coarse
  | small_group
  | no_width
  | no_spread
  | disagreement

pub data Caveats { doubt: Doubt?, warnings: List<Warning> }

pub fn Caveats.new(study: Study, settings: Settings, analysis: Analysis) -> Caveats {
  doubt = find_doubt(study, settings, analysis)
  warnings = Warning.all.filter(warning => match warning {
    :too_few_for_percentile => reweight.lacks_values(study, settings.percentile)
    :too_few_ways => has_too_few_ways(settings, analysis)
    :stuck_clusters => analysis.stuck_clusters > 0
    :rounded => study.is_rounded
    :too_coarse => is_too_coarse(study, analysis)
    :small_group => analysis.has_intervals() and reweight.is_too_small(study, settings.alpha)
    :no_width => settings.percentile is not none and lacks_width(analysis)
    :no_spread => settings.percentile is none and analysis.has_intervals() and lacks_spread(study)
    :disagreement => doubt == :disagreement
  })

  Caveats { doubt, warnings }
}

// Returns none if the verdict can be given.
fn find_doubt(study: Study, settings: Settings, analysis: Analysis) -> Doubt? {
  spec found = analysis.outcome.verdict
  spec fewer = min(study.before.size(), study.after.size())

  // A group needs 500 / min(P, 100 - P) values, and P is in thousandths.
  spec has_too_few = settings.percentile is some(percentile)
    and fewer * min(percentile.thousandths, 100_000 - percentile.thousandths) < 500_000

  // If the budget ran out, I'm told so.
  claim if found is :undecided { result is none }

  // I'm never told "within chance" if no values could have put p below alpha.
  claim if found is :within_chance and analysis.least_p_value >= settings.alpha {
    result is not none
  }

  // I'm never given a verdict from too few values for my percentile, and that's the first reason.
  claim (result == :too_few_for_percentile) == (found is not :undecided and has_too_few)

  // With a percentile, or groups that differ in their counts of values or of clusters of any size,
  // no verdict that I'm given contradicts the interval.
  spec must_agree = settings.percentile is not none
    or study.before.size() != study.after.size()
    or not is_permutation(study.before.sizes.values, study.after.sizes.values)
  claim if result is none and must_agree {
    if analysis.difference().bounds is :between(ends) {
      not (found is :different and ends.low < 0.0 < ends.high)
        and not (found is :within_chance and 0.0 < ends.low <= ends.high)
        and not (found is :within_chance and ends.low <= ends.high < 0.0)
    }
  }

  // A verdict is only withheld for a reason that's true of it.
  claim (result == :too_few_ways)
    == (found is :within_chance and not has_too_few and analysis.least_p_value >= settings.alpha)
  claim if result == :too_coarse { found is :within_chance and study.is_rounded }
  claim if result == :disagreement {
    must_agree
      and analysis.difference().bounds is :between(ends)
      and if found is :different {
        ends.low < 0.0 < ends.high
      } else {
        0.0 < ends.low or ends.high < 0.0
      }
  }

  match analysis.outcome.verdict {
    :different | :within_chance if reweight.lacks_values(study, settings.percentile) =>
      :too_few_for_percentile
    :within_chance if has_too_few_ways(settings, analysis) => :too_few_ways
    :within_chance if is_too_coarse(study, analysis) => :too_coarse
    else => if contradicts_interval(study, settings, analysis) { :disagreement } else { none }
  }
}

// Relabeling gives both groups one spread, and the interval doesn't. For means, that only matters
// much if the groups aren't balanced. An end of exactly 0 fits either verdict.
fn contradicts_interval(study: Study, settings: Settings, analysis: Analysis) -> Bool {
  :between(ends) = analysis.difference().bounds else return false
  disagrees = match analysis.outcome.verdict {
    :different => ends.low < 0.0 < ends.high
    :within_chance => 0.0 < ends.low or ends.high < 0.0
    :undecided => false
  }

  disagrees and (settings.percentile is not none or not study.is_balanced())
}

fn has_too_few_ways(settings: Settings, analysis: Analysis) -> Bool {
  analysis.least_p_value >= settings.alpha
}

// Next to a difference of this many units, the four that are allowed for a tie hardly move p.
const min_rounded_difference = 1000.0

// Whether rounding, or the allowance for ties that it hides, could make p far too high. Groups that
// are exactly alike once they're rounded may not have been before.
fn is_too_coarse(study: Study, analysis: Analysis) -> Bool {
  difference = analysis.difference()
  var largest = (difference.value else panic("only a ratio can have no value")).abs()
  if difference.bounds is :between(ends) { largest = max(largest, max(-ends.low, ends.high)) }
  study.is_rounded and largest < min_rounded_difference
}

// Whether either group's own interval has no width.
fn lacks_width(analysis: Analysis) -> Bool {
  [Quantity.before, :after].any(quantity => {
    analysis.estimates[Int(quantity)].bounds is :between(ends) and ends.low == ends.high
  })
}

fn lacks_spread(study: Study) -> Bool {
  not (study.before.has_spread() and study.after.has_spread())
}
