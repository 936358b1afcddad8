import ./examples { clustered_study, median, paired_study, study_of }
import ./plain
import ./reweight { Interval }

type Value = Int where 0 <= it <= 6
type Pairs = List<(Value, Value)> where 6 <= it.size <= 20
type Shift = Int where -3 <= it <= 3
type Layout = values | pairs | averages

// Adding an offset to every value, or changing their unit, changes no exact trial's answer.
data Units { offset: Int, step: Int }

fn Units.triple_from(self, value: Int) -> plain.Cluster { [value, value, value + @step] }

fn study_in(units: Units, pairs: Pairs, shift: Shift, layout: Layout) -> Study {
  before = pairs.map(pair => units.offset + pair.0 * units.step)
  after = pairs.map(pair => units.offset + (pair.1 + shift) * units.step)
  match layout {
    :values => study_of(before, after)
    :pairs => paired_study(plain.Groups.of_values(before, after))
    :averages => {
      groups = plain.Groups {
        before: before.map(value => units.triple_from(value)),
        after: after.map(value => units.triple_from(value)),
      }

      clustered_study(groups, is_averaged: true)
    }
  }
}

const settings = Settings { seed: 1, alpha: 0.05, budget: 400 }

fn report_on(study: Study, percentile: Percentile? = none) -> Text {
  chosen = Settings { ..settings, percentile }
  describe(study, chosen, analysis.analyze(study, chosen))
}

fn verdict_in(report: Str) -> Text {
  (report.cut_text("Verdict: ").1 else panic("a report has a verdict")).cut('.').0
}

test "however much of the values is rounded away, the verdict is never the opposite one" (
  pairs: Pairs,
  shift: Shift,
  layout: Layout,
) {
  exact_report = report_on(study_in(Units { offset: 0, step: 1 }, pairs, shift, layout))
  (exact, are_alike) = (verdict_in(exact_report), printed_ends(exact_report) == (0.0, 0.0))
  for power in 0..=10 {
    study = study_in(Units { offset: 9 * 10.pow(18), step: 7.pow(power) }, pairs, shift, layout)
    found = verdict_in(report_on(study))
    if exact == "within chance" { expect found != "different" }
    if exact == "different" { expect found != "within chance" }

    // With over 10,000 units to a step, rounding only matters if the groups are exactly alike.
    if power == 10 {
      expect found == if are_alike and study.is_rounded { "none" } else { exact }
    }
  }
}

test "equal values get no verdict if they were rounded" {
  (value, verdict) = each((9 * 10.pow(18) + 1, "none"), (9 * 10.pow(18), "within chance"))
  expect verdict_in(report_on(study_of(List.filled(6, value), List.filled(6, value)))) == verdict
}

// The report on a study whose trials came out this way, with these ends for the difference.
fn report_with(
  study: Study,
  verdict: Verdict,
  difference: F64,
  ends: (F64, F64)?,
  percentile: Percentile? = none,
) -> Text {
  var found = analysis.analyze(study, Settings { ..settings, budget: 1, percentile })
  found.outcome.verdict = verdict
  edit estimate = found.estimates[Int(Quantity.difference)]
  estimate.value = difference
  if ends is some((low, high)) { estimate.bounds = :between(Interval { low, high }) }
  describe(study, Settings { ..settings, percentile }, found)
}

fn study_of_sizes(before: Size, after: Size, is_rounded: Bool = false) -> Study {
  offset = if is_rounded { 10.pow(18) } else { 0 }
  study_of(List.filled_by(before, at => offset + at), List.filled_by(after, at => offset + at))
}

test "rounding is too coarse until the difference or one of its ends is 1,000 units" {
  (difference, ends, is_coarse): (F64, (F64, F64)?, Bool) = each(
    (0.0, none, true),
    (0.0, (0.0, 0.0), true),
    (999.9, none, true),
    (1000.0, none, false),
    (-1000.0, none, false),
    (1.0, (-999.9, 999.9), true),
    (1.0, (-1000.0, 2.0), false),
    (1.0, (-2.0, 1000.0), false),
  )
  report = report_with(study_of_sizes(8, 8, is_rounded: true), :within_chance, difference, ends)
  expect report.contains("Verdict: none. Rounding") == is_coarse
  expect report.contains("p may be far too high") == is_coarse
}

// For each size, `after` has one cluster, and `before` has the rest of a pool.
fn one_from_each(pools: [(Size, Size)]) -> Study {
  clustered_study(plain.Groups {
    before: pools.flat_map(((size, count)) => List.filled(count - 1, List.filled(size, 1))),
    after: pools.map(((size, _)) => List.filled(size, 1)),
  })
}

test "there can be too few ways for a tiny alpha too" {
  (study, alpha) = each(
    (one_from_each([(3, 5), (4, 5), (5, 5), (1, 125), (2, 125)]), 5.12e-7),  // That's 1 in 5^9.
    (study_of_sizes(511, 511), 1e-307),                                      // There are 1e306.
  )
  tiny = Settings { seed: 1, alpha, budget: 20 }
  expect describe(study, tiny, analysis.analyze(study, tiny)).contains("none. There are too few")
}

// Returns the ends of the interval for the difference, as they're printed.
fn printed_ends(report: Str) -> (F64, F64) {
  row = report.lines().first_where(line => line.starts_with("after - before"))
    else panic("no difference")
  [.., low, "to", high] = row.words().list() else panic("no interval")
  (low.to_float() else panic("not a number"), high.to_float() else panic("not a number"))
}

test "whatever their spreads, unequal groups get no verdict against the printed interval" (
  pairs: Pairs,
  shift: Shift,
  is_swapped: Bool,
) {
  for (many_spread, few_spread) in [(1, 10), (10, 1)] {
    many = pairs.flat_map(pair => [pair.0 - 3, 3 - pair.0].map(value => value * many_spread))
    few = pairs[..6].map(pair => (pair.1 - 3) * few_spread + 3 * shift)
    study = if is_swapped { study_of(few, many) } else { study_of(many, few) }
    report = report_on(study)
    (low, high) = printed_ends(report)
    if report.contains("Verdict: different") { expect low >= 0.0 or high <= 0.0 }
    if report.contains("Verdict: within chance") { expect low <= 0.0 <= high }
  }
}

const disagreement = "Verdict: none. The p-value and the interval for the difference disagree."

test "a verdict is withheld by the signs of the interval's ends, for unequal sizes or a percentile" {
  (ends, contradicted): ((F64, F64)?, Verdict?) = each(
    ((-1.0, 2.0), :different),
    ((1.0, 2.0), :within_chance),
    ((-2.0, -1.0), :within_chance),
    ((0.0, 2.0), none),
    ((-2.0, 0.0), none),
    ((0.0, 0.0), none),
    (none, none),
  )
  (verdict, after_size) = (each(Verdict.all), each(10, 11, 12))
  percentile: Percentile? = each(none, median)
  report = report_with(study_of_sizes(11, after_size), verdict, 1.0, ends, percentile)
  is_withheld = (after_size != 11 or percentile is not none) and contradicted == verdict
  expect report.contains(disagreement) == is_withheld
  expect report.contains("Go by the interval.") == is_withheld
  expect report.contains("Verdict: {verdict.name.replace("_", " ")}.") != is_withheld
}

test "a verdict may only disagree if the clusters' sizes match, and an average's size is one" {
  (before, after, is_averaged, is_withheld): (List<Int>, List<Int>, Bool, Bool) = each(
    ([2, 2], [1, 1, 2], false, true),
    ([2, 2], [1, 1, 2], true, true),
    ([2, 2], [1, 2], false, true),
    ([2, 2], [1, 2], true, false),
    ([1, 2, 2], [2, 1, 2], false, false),
    ([2, 2], [1, 3], false, true),
    ([1, 2, 2, 2, 3], [1, 1, 2, 3, 3], false, true),
  )
  groups = plain.Groups {
    before: before.map(size => List.filled(size, 1)),
    after: after.map(size => List.filled(size, 2)),
  }

  report = report_with(clustered_study(groups, is_averaged), :different, 1.0, (-1.0, 2.0))
  expect report.contains(disagreement) == is_withheld
}

test "the reason for none is the first of too few ways, rounding and disagreement" {
  (before_size, is_rounded, verdict, ends, reason) = each(
    (2, true, Verdict.within_chance, (1.0, 2.0), "There are too few ways"),
    (2, false, Verdict.within_chance, (1.0, 2.0), "There are too few ways"),
    (9, true, Verdict.within_chance, (1.0, 2.0), "Rounding left"),
    (9, false, Verdict.within_chance, (1.0, 2.0), "The p-value and the interval"),
    (2, true, Verdict.different, (-1.0, 2.0), "The p-value and the interval"),
  )
  report = report_with(study_of_sizes(before_size, 3, is_rounded), verdict, 1.0, ends)
  expect report.contains("Verdict: none. {reason}")
  expect report.contains("Go by the interval.") == report.contains(disagreement)
}

type Bit = Int where 0 <= it <= 1
type Bits = List<Bit> where 1 <= it.size <= 4
type FewClusters = List<Bits> where 1 <= it.size <= 3

const no_spread = "Note: A group shows no spread"

test "an interval for a mean has no width just when the report warns of it, once" (
  before: FewClusters,
  after: FewClusters,
  is_averaged: Bool,
) {
  groups = plain.Groups {
    before: before.map(bits => bits.map(bit => Int(bit))),
    after: after.map(bits => bits.map(bit => Int(bit))),
  }

  study = clustered_study(groups, is_averaged)
  found = analysis.analyze(study, settings)
  has_no_width = found.estimates[..2].any(
    mean => mean.bounds is :between(ends) and ends.high - ends.low <= ends.high * 1e-9
  )
  expect describe(study, settings, found).count(no_spread) == if has_no_width { 1 } else { 0 }
}

test "the note on no spread follows that on a small group, and that on disagreement is last" {
  report = report_with(study_of([1, 1, 1], [1, 2, 3, 4, 5]), :different, 1.0, (-1.0, 2.0))
  expect report.ends_with("""
    Note: A group is too small for this level, so the intervals are too narrow.
    {no_spread}, so its interval has no width. Rare values may have been missed.
    Note: Relabeling can mislead when groups differ in both size and spread. Go by the interval.

    """)
}

const too_few = "Verdict: none. There are too few values for this percentile."

test "too few values in either group withhold any verdict but undecided" {
  (before_size, after_size, verdict) = (each(9, 10), each(9, 10), each(Verdict.all))
  report = report_with(study_of_sizes(before_size, after_size), verdict, 1.0, none, median)
  is_short = before_size == 9 or after_size == 9
  is_withheld = is_short and verdict != :undecided
  expect report.contains(too_few) == is_withheld
  expect report.contains("Verdict: {verdict.name.replace("_", " ")}.") != is_withheld
  expect report.contains("Note: p50 needs at least 10 values in each group.") == is_short
}

test "too few values for a percentile is the first reason for none, and the first note" {
  study = study_of_sizes(2, 3, is_rounded: true)
  report = report_with(study, :within_chance, 1.0, none, Percentile { thousandths: 99_900 })
  expect report.ends_with("""
    {too_few}

    Note: p99.9 needs at least 5,000 values in each group.
    Note: There are so few ways to relabel these groups that p can't settle below 0.100.
    Note: Values were rounded to the nearest 1e1.
    Note: So p may be far too high. Subtract an offset from every value, and try again.

    """)
}

const no_width = "Note: A group's interval has no width."

test "a percentile's interval with no width is noted once, in place of no spread" {
  (flat, mostly_flat) = (List.filled(21, 5), List.filled(20, 5) + [9])
  spread = List.filled_by(21, at => at + 1)
  (before, after, notes) = each(
    (flat, flat, 1),
    (mostly_flat, spread, 1),
    (spread, mostly_flat, 1),
    (spread, spread, 0),                        // As pairs, only their difference has no width.
    (List.filled(9, 5), List.filled(9, 5), 0),  // These have no intervals.
  )
  study = paired_study(plain.Groups.of_values(before, after))
  report = report_on(study, median)
  expect report.count(no_width) == notes and not report.contains(no_spread)
}

type Tens = List<(Value, Value)> where 10 <= it.size <= 20

test "whatever the values, a percentile gets no verdict against the printed interval" (
  pairs: Tens,
  shift: Shift,
  layout: Layout,
) {
  report = report_on(study_in(Units { offset: 0, step: 1 }, pairs, shift, layout), median)
  (low, high) = printed_ends(report)
  if report.contains("Verdict: different") { expect low >= 0.0 or high <= 0.0 }
  if report.contains("Verdict: within chance") { expect low <= 0.0 <= high }
}
