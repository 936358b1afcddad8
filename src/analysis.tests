import ./examples { study_of }
import ./plain

test "a verdict that takes several rounds has the plain version's count of them all" {
  set_time_limit(120s)

  // Of the 20 ways to split these, two are extreme, so p is 0.1.
  (before, after) = ([1, 2, 3], [4, 5, 6])
  (alpha, expected, trials) =
    each((0.1, verdict.Verdict.undecided, 4321), (0.125, verdict.Verdict.different, 4000))
  outcome = analyze(study_of(before, after), Settings { seed: 1, alpha, budget: 4321 }).outcome
  expect outcome.verdict == expected and outcome.tally.trials == trials
  expect outcome.tally.extreme
    == plain.count_extreme(plain.Groups.of_values(before, after), 1, 0, trials)
}

test "so has a percentile's" {
  set_time_limit(120s)

  // Of the 20 ways to split these, four are extreme, so p is 0.2.
  (before, after) = ([1, 2, 3], [4, 5, 6])
  settings = Settings {
    seed: 1,
    alpha: 0.2,
    budget: 4321,
    percentile: Percentile { thousandths: 50_000 },
  }

  outcome = analyze(study_of(before, after), settings).outcome
  expect outcome.verdict is :undecided and outcome.tally.trials == 4321
  expect outcome.tally.extreme
    == plain.count_extreme_percentiles(plain.Groups.of_values(before, after), 50_000, 1, 0, 4321)
}
