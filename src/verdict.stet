// Adds trials until it's clear which side of alpha the p-value is on, or the budget is spent.

pub type Alpha = F64 where 0.0 < it < 1.0, "has to be between 0 and 1"
pub type Budget = Int where it >= 1, "has to be at least 1"

// The chance, over a whole run, of settling on the verdict that endless trials wouldn't give.
const risk = 0.001

// Fewer trials often settle a verdict, but they give only a rough p-value.
const first_round = 2000

pub data Tally { trials: Int, extreme: Int } where 0 <= extreme <= trials

pub type Verdict = different | within_chance | undecided

pub data Outcome { verdict: Verdict, tally: Tally }

// How many trials there are at a look at the verdict: 2,000, then twice as many each time.
pub spec fn trials_at(look: Int, budget: Int) -> Int {
  claim budget < 1 or min(2000, budget) <= result <= budget

  min(if look <= 0 { 2000 } else { 2 * trials_at(look - 1, budget) }, budget)
}

// The stopping test: (trials + 1) × P(this many extreme | p = alpha) is at most 1 in 1,000. Keep
// this apart from Tally.is_settled, so that a slip in one isn't in both.
pub spec fn meets_stopping_test(trials: Int, extreme: Int, alpha: F64) -> Bool {
  opaque

  require 0 <= extreme <= trials <= Int.max_value()

  (hits, misses) = (F64(extreme), F64(trials - extreme))
  ln_ways = (hits + misses + 2.0).ln_gamma() - (hits + 1.0).ln_gamma() - (misses + 1.0).ln_gamma()
  ln_ways + hits * alpha.ln() + misses * (-alpha).log1p() <= F64(0.001).ln()
}

// The trials so far. `looks` has the tally at each look, and only the last of them can have
// settled.
pub type Rounds {
  pub readonly alpha: Alpha,
  pub readonly budget: Budget,
  pub readonly tally: Tally,
  pub readonly looks: ProofOnly<List<Tally>>,
}
  claim @tally == (@looks.last() else Tally { trials: 0, extreme: 0 })
  claim every look, tally in @looks { tally.trials == trials_at(look, @budget) }
  claim every look in 0..@looks.size - 1 {
    not meets_stopping_test(@looks[look].trials, @looks[look].extreme, @alpha)
  }
  claim @looks.size <= @tally.trials

pub fn Rounds.new(alpha: Alpha, budget: Budget) -> Rounds {
  claim identical(result.alpha, alpha) and result.budget == budget and result.looks.is_empty()

  Rounds { alpha, budget, tally: Tally { trials: 0, extreme: 0 }, looks: proof_only([]) }
}

pub fn Rounds.are_over(self) -> Bool {
  claim result
    == (@tally.trials == @budget
      or (@tally.trials > 0 and meets_stopping_test(@tally.trials, @tally.extreme, @alpha)))

  @tally.trials == @budget or (@tally.trials > 0 and @tally.is_settled(@alpha))
}

// The next round is the trials from `tally.trials` up to this one, which doubles their number.
pub fn Rounds.next_end(self) -> Int {
  claim result == trials_at(@looks.size, @budget)

  @tally.trials + min(max(@tally.trials, first_round), @budget - @tally.trials)
}

// `extreme` is the count for the next round.
pub fn Rounds.add(edit self, extreme: Int) {
  proved require not @are_over()
  claim @tally.extreme == old @tally.extreme + extreme and @looks == old @looks + [@tally]
  claim identical(@alpha, old @alpha) and @budget == old @budget

  @tally = Tally { trials: @next_end(), extreme: @tally.extreme + extreme }
  @looks = proof_only(@looks + [@tally])
}

pub fn Rounds.outcome(self) -> Outcome {
  proved require @are_over()
  claim result.tally == @tally and 1 <= @tally.trials <= @budget
  claim (result.verdict is :undecided)
    == not meets_stopping_test(@tally.trials, @tally.extreme, @alpha)
  claim if result.verdict is :undecided { @tally.trials == @budget }

  // Nobody is told of a difference that chance often matched, or the other way around.
  claim if result.verdict is :different { F64(@tally.extreme) < @alpha * F64(@tally.trials) }
  claim if result.verdict is :within_chance {
    not (F64(@tally.extreme) < @alpha * F64(@tally.trials))
  }

  if not @tally.is_settled(@alpha) { return Outcome { verdict: :undecided, tally: @tally } }
  Outcome {
    verdict: if @tally.is_below(@alpha) { :different } else { :within_chance },
    tally: @tally,
  }
}

// The measured labeling counts as one more extreme trial, so this is never 0.
pub fn Tally.p_value(self) -> F64 { (F64(@extreme) + 1.0) / (F64(@trials) + 1.0) }

fn Tally.is_below(self, alpha: Alpha) -> Bool { F64(@extreme) < alpha * F64(@trials) }

// Whether alpha is outside Robbins's confidence sequence for the p-value, which is the case when
// (trials + 1) × P(this many extreme | p = alpha) <= risk. An ordinary confidence interval would be
// wrong more often each time that it's looked at, but this one's risk covers all the looks at once.
fn Tally.is_settled(self, alpha: Alpha) -> Bool {
  claim result == meets_stopping_test(@trials, @extreme, alpha)

  (hits, misses) = (F64(@extreme), F64(@trials - @extreme))
  ln_ways = (hits + misses + 2.0).ln_gamma() - (hits + 1.0).ln_gamma() - (misses + 1.0).ln_gamma()
  ln_ways + hits * alpha.ln() + misses * (-alpha).log1p() <= risk.ln()
}
