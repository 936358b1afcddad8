// Adds trials until it's clear which side of alpha the p-value is on, or the budget is spent.

pub type Alpha = F64 where 0.0 < it < 1.0, "has to be between 0 and 1"
pub type Budget = Int where it >= 1, "has to be at least 1"

// The chance, over a whole run, of settling on the verdict that endless trials wouldn't give.
const risk = 0.001

// Fewer trials often settle a verdict, but they give only a rough p-value.
const first_round = 2000

pub data Tally { trials: Int, extreme: Int } where 0 <= extreme <= trials

pub type Verdict = different | within_chance | undecided

pub data Outcome { verdict: Verdict, tally: Tally }

// `count_extreme(first, end)` runs the trials in first..end. Each round doubles their number.
pub fn decide(alpha: Alpha, budget: Budget, count_extreme: fn(Int, Int) -> Int) -> Outcome {
  claim 1 <= result.tally.trials <= budget
  claim (result.verdict is :undecided) == not result.tally.is_settled(alpha)
  claim if result.verdict is :undecided { result.tally.trials == budget }

  // Nobody is told of a difference that chance often matched, or the other way around.
  claim if result.verdict is :different { result.tally.is_below(alpha) }
  claim if result.verdict is :within_chance { not result.tally.is_below(alpha) }

  var tally = Tally { trials: 0, extreme: 0 }
  while tally.trials < budget {
    end = tally.trials + min(max(tally.trials, first_round), budget - tally.trials)
    tally = Tally { trials: end, extreme: tally.extreme + count_extreme(tally.trials, end) }
    if tally.is_settled(alpha) {
      verdict: Verdict = if tally.is_below(alpha) { :different } else { :within_chance }
      return Outcome { verdict, tally }
    }
  }

  Outcome { verdict: :undecided, tally }
}

// The measured labeling counts as one more extreme trial, so this is never 0.
pub fn Tally.p_value(self) -> F64 { (F64(@extreme) + 1.0) / (F64(@trials) + 1.0) }

fn Tally.is_below(self, alpha: Alpha) -> Bool { F64(@extreme) < alpha * F64(@trials) }

// Whether alpha is outside Robbins's confidence sequence for the p-value, which is the case when
// (trials + 1) × P(this many extreme | p = alpha) <= risk. An ordinary confidence interval would be
// wrong more often each time that it's looked at, but this one's risk covers all the looks at once.
fn Tally.is_settled(self, alpha: Alpha) -> Bool {
  (hits, misses) = (F64(@extreme), F64(@trials - @extreme))
  ln_ways = (hits + misses + 2.0).ln_gamma() - (hits + 1.0).ln_gamma() - (misses + 1.0).ln_gamma()
  ln_ways + hits * alpha.ln() + misses * (-alpha).log1p() <= risk.ln()
}
