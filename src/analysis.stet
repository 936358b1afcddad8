// Runs all the trials for a study.
import ./least_p
import ./percentile { Percentile }
import ./pools { Pools }
import ./relabel { Relabeler }
import ./relabel_ranks { RankRelabeler }
import ./reweight { Estimate, Quantity }
import ./study { Study }
import ./verdict { Alpha, Budget, Outcome, Rounds, meets_stopping_test, trials_at }

// With no percentile, the groups' means are compared.
pub data Settings { seed: u64, alpha: Alpha, budget: Budget, percentile: Percentile? = none }

pub data Analysis {
  outcome: Outcome,
  least_p_value: F64,
  stuck_clusters: Int,
  reweightings: Int,
  estimates: List<Estimate>,
}

// The estimate of after - before.
pub fn Analysis.difference(self) -> read Estimate { @estimates[Int(Quantity.difference)] }

pub fn Analysis.has_intervals(self) -> Bool {
  @estimates.any(estimate => estimate.bounds is :between(_))
}

type Relabeling = of_means(Relabeler) | of_percentiles(RankRelabeler)

// The plain version's count of extreme trials, among the first so many.
spec fn plain_count(study: Study, settings: Settings, trials: Int) -> Int {
  match settings.percentile {
    some(percentile) =>
      study.plain_ranks(percentile.thousandths).count_extreme(settings.seed, trials)
    none => study.plain().count_extreme(settings.seed, trials)
  }
}

// Whether the plain version's count would settle the verdict after this many trials.
spec fn settles(study: Study, settings: Settings, trials: Int) -> Bool {
  require 0 <= trials <= settings.budget

  meets_stopping_test(trials, plain_count(study, settings, trials), settings.alpha)
}

pub fn analyze(study: Study, settings: Settings) -> Analysis {
  spec tally = result.outcome.tally
  spec found = result.outcome.verdict

  // For a given seed, the count of extreme trials is the plain version's, so each is counted once.
  claim tally.extreme == plain_count(study, settings, tally.trials)

  // The budget is never overspent. If it runs out before the verdict settles, that's undecided.
  claim 1 <= tally.trials <= settings.budget
  claim (found is :undecided) == not settles(study, settings, tally.trials)
  claim if found is :undecided { tally.trials == settings.budget }

  // It stops at a look, and no earlier one would have settled.
  claim any last in 0..tally.trials {
    tally.trials == trials_at(last, settings.budget) and every look in 0..last {
      not settles(study, settings, trials_at(look, settings.budget))
    }
  }

  // A settled verdict is on the side of alpha that the count is.
  claim found is :undecided
    or (found is :different) == (F64(tally.extreme) < settings.alpha * F64(tally.trials))

  pools = Pools(study)
  relabeling: Relabeling = match settings.percentile {
    some(percentile) => :of_percentiles(RankRelabeler(study, percentile))
    none => :of_means(Relabeler(pools))
  }

  var rounds = Rounds(settings.alpha, settings.budget)
  while not rounds.are_over() {
    invariant every look in rounds.looks {
      look.extreme == plain_count(study, settings, look.trials)
    }

    (first, end) = (rounds.tally.trials, rounds.next_end())
    rounds.add(match relabeling {
      :of_percentiles(relabeler) => relabeler.count_extreme(settings.seed, first, end)
      :of_means(relabeler) => relabeler.count_extreme(settings.seed, first, end)
    })
  }

  outcome = rounds.outcome()
  spec last_look = rounds.looks.size - 1
  prove outcome.tally.trials == trials_at(last_look, settings.budget)

  reweightings = reweight.trials_for(settings.alpha, settings.budget)
  estimates =
    reweight.estimate(study, settings.seed, settings.alpha, reweightings, settings.percentile)
  Analysis {
    outcome,
    least_p_value: least_p.least_p_value(pools, settings.percentile),
    stuck_clusters: pools.count_stuck(),
    reweightings,
    estimates,
  }
}
