// Runs all the trials for a study.
import ./relabel { Relabeler }
import ./reweight { Estimate }
import ./study { Study }
import ./verdict { Alpha, Budget, Outcome }

pub data Settings { seed: u64, alpha: Alpha, budget: Budget }

pub data Analysis {
  outcome: Outcome,
  least_p_value: F64,
  stuck_clusters: Int,
  reweightings: Int,
  estimates: List<Estimate>,
}

pub fn analyze(study: Study, settings: Settings) -> Analysis {
  relabeler = Relabeler(study)
  outcome = verdict.decide(settings.alpha, settings.budget, (first, end) => {
    relabeler.count_extreme(settings.seed, first, end)
  })

  reweightings = reweight.trials_for(settings.alpha, settings.budget)
  estimates = reweight.estimate(study, settings.seed, settings.alpha, reweightings)
  Analysis {
    outcome,
    least_p_value: relabeler.least_p_value(),
    stuck_clusters: relabeler.count_stuck(),
    reweightings,
    estimates,
  }
}
