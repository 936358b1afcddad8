import ./examples { clustered_study, median, paired_study, study_of }
import ./plain

test "a verdict that takes several rounds has the plain version's count of them all" {
  set_time_limit(120s)

  // Of the 20 ways to split these, two are extreme, so p is 0.1.
  (before, after) = ([1, 2, 3], [4, 5, 6])
  (alpha, expected, trials) =
    each((0.1, verdict.Verdict.undecided, 4321), (0.125, verdict.Verdict.different, 4000))
  outcome = analyze(study_of(before, after), Settings { seed: 1, alpha, budget: 4321 }).outcome
  expect outcome.verdict == expected and outcome.tally.trials == trials
  expect outcome.tally.extreme
    == plain.count_extreme(plain.Groups.of_values(before, after), 1, 0, trials)
}

test "a percentile's verdict that takes several rounds has the plain version's count of them all" {
  set_time_limit(120s)

  // Of the 20 ways to split these, four are extreme, so p is 0.2.
  (before, after) = ([1, 2, 3], [4, 5, 6])
  settings = Settings { seed: 1, alpha: 0.2, budget: 4321, percentile: median }
  outcome = analyze(study_of(before, after), settings).outcome
  expect outcome.verdict is :undecided and outcome.tally.trials == 4321
  expect outcome.tally.extreme
    == plain.count_extreme_percentiles(plain.Groups.of_values(before, after), 50_000, 1, 0, 4321)
}

fn least_p_value(study: Study, thousandths: Int?) -> F64 {
  percentile = thousandths.map(chosen => Percentile { thousandths: chosen })
  analyze(study, Settings { seed: 1, alpha: 0.05, budget: 1, percentile }).least_p_value
}

// Every list of so many values from 0 to 2.
fn all_lists(size: Size) -> List<List<Int>> {
  List.filled_by(3.pow(size), number => List.filled_by(size, at => number / 3.pow(at) % 3))
}

// This search finds values that do as well. The next test checks that no others do better.
test "some values give the least p-value, for means and for any percentile" {
  set_time_limit(120s)
  thousandths: Int? = each(none, 1, 25_000, 30_000, 50_000, 60_000, 70_000, 99_999)
  (before_size, after_size) = (each(1..=4), each(1..=4))
  is_paired = before_size == after_size and before_size < 4 and each(false, true)

  var least = 1.0
  for before in all_lists(before_size).filter(values => values.is_sorted()) {
    for after in all_lists(after_size).filter(values => is_paired or values.is_sorted()) {
      least = min(least, plain.exact_p_value(before, after, is_paired, thousandths))
    }
  }

  groups = plain.Groups.of_values(List.filled(before_size, 1), List.filled(after_size, 1))
  study = if is_paired { paired_study(groups) } else { clustered_study(groups) }
  expect least_p_value(study, thousandths) == least
}

type FewValues = List<i8> where 1 <= it.size <= 5

test "no values give a p-value below the least one" (
  before: FewValues,
  after: FewValues,
  percentile: Percentile?,
) {
  (old_values, new_values) = (before.map(value => Int(value)), after.map(value => Int(value)))
  thousandths = percentile.map(chosen => Int(chosen.thousandths))
  expect least_p_value(study_of(old_values, new_values), thousandths)
    <= plain.exact_p_value(old_values, new_values, false, thousandths)
}
