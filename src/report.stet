// Words the results for a person.
import unicode
import ./analysis { Analysis, Settings }
import ./digits
import ./dropping { Counts, LeftOut }
import ./percentile { Percentile }
import ./reweight { Estimate, NoInterval, Quantity }
import ./study { Group, Study }
import ./verdict { Verdict }

pub fn describe(
  study: Study,
  settings: Settings,
  analysis: Analysis,
  left_out: LeftOut? = none,
) -> Text {
  var sections: List<Text> = [
    describe_groups(study),
    describe_estimates(study, settings, analysis),
    describe_outcome(study, settings, analysis),
  ]
  notes = list_left_out(left_out) + list_notes(study, settings, analysis)
  if not notes.is_empty() { sections.push(notes.map(note => "Note: {note}").join("\n")) }

  sections.join("\n\n") + "\n"
}

fn describe_groups(study: Study) -> Text {
  """
    Before: {describe_group(study, study.before)}
    After:  {describe_group(study, study.after)}
    """
}

fn describe_group(study: Study, group: Group) -> Text {
  values = count_values(study, group.size())
  if study.layout is :independent { return values }
  "{values} in {counted(group.units(), study.layout.unit)}"
}

fn count_values(study: Study, count: Int) -> Text {
  counted(count, if study.is_averaged { "average" } else { "value" })
}

fn describe_estimates(study: Study, settings: Settings, analysis: Analysis) -> Text {
  percent = (100.0 - 100.0 * settings.alpha).round_to(12)
  var rows: List<List<Text>> = [["", "estimate", "{percent}% interval"]]
  for estimate in analysis.estimates {
    rows.push(estimate_row(estimate, study.exponent, settings.percentile))
  }

  var text: Text = unicode.format_table(rows, [:left, :right, :left]).trim_end()
  if has_intervals(analysis) {
    text += "\nThe intervals come from {counted(analysis.reweightings, "reweighting")}."
  }

  text
}

fn has_intervals(analysis: Analysis) -> Bool {
  analysis.estimates.any(estimate => estimate.bounds is :between(_))
}

fn has_no_width(analysis: Analysis, quantity: Quantity) -> Bool {
  analysis.estimates[Int(quantity)].bounds is :between(ends) and ends.low == ends.high
}

fn estimate_row(estimate: Estimate, study_exponent: Int, percentile: Percentile?) -> List<Text> {
  exponent = if estimate.quantity is :ratio { 0 } else { study_exponent }
  width = if estimate.bounds is :between(interval) { interval.high - interval.low } else { 0.0 }
  value = estimate.value.map(x => show_within(x, width, exponent)) else "none"
  bounds = match estimate.bounds {
    :between(ends) =>
      "{show_within(ends.low, width, exponent)} to {show_within(ends.high, width, exponent)}"
    :missing(reason) => "none: {explain(reason, percentile)}"
  }

  [title_of(estimate.quantity, percentile), value, bounds]
}

fn title_of(quantity: Quantity, percentile: Percentile?) -> Text {
  match quantity {
    :before | :after => "{percentile.map(chosen => "p{chosen}") else "mean"} {quantity.name}"
    :difference => "after - before"
    :ratio => "after / before"
  }
}

// Shows enough digits to resolve a tenth of the interval's width, and never fewer than three.
fn show_within(x: F64, width: F64, exponent: Int) -> Text {
  if width == 0.0 { return digits.show(x, 6, exponent) }
  digits.show(x, max(3, digits.first_place(x) - digits.first_place(width) + 2), exponent)
}

fn explain(reason: NoInterval, percentile: Percentile?) -> Text {
  match reason {
    :too_few_for_percentile => "too few values for this percentile"
    :too_few_values => "a group has only one value, pair or cluster"
    :too_few_trials => "too few trials for this level"
    :before_near_zero => "{percentile.map(chosen => "p{chosen}") else "the mean"} before could be 0"
  }
}

fn list_left_out(left_out: LeftOut?) -> List<Text> {
  LeftOut { limit, above, unmatched } = left_out else return []
  var notes: List<Text> = ["Values above {limit} were left out: {describe_counts(above)}."]
  if unmatched.before > 0 or unmatched.after > 0 {
    notes.push("So were others, to keep each pair's sides matched: {describe_counts(unmatched)}.")
  }

  notes
}

fn describe_counts(counts: Counts) -> Text {
  "{counts.before.with_commas()} before, {counts.after.with_commas()} after"
}

fn list_notes(study: Study, settings: Settings, analysis: Analysis) -> List<Text> {
  var notes = List<Text>()
  if settings.percentile is some(percentile) and reweight.lacks_values(study, percentile) {
    needed = count_values(study, percentile.min_values())
    notes.push("p{percentile} needs at least {needed} in each group.")
  }

  if has_too_few_ways(settings, analysis) {
    least = digits.show(analysis.least_p_value, 3)
    notes.push("There are so few ways to relabel these groups that p can't settle below {least}.")
  }

  if analysis.stuck_clusters > 0 {
    stuck = counted(analysis.stuck_clusters, "cluster")
    notes.push("{stuck} never moved, having none of the same size to trade with. Try --average.")
  }

  if study.is_rounded {
    notes.push("Values were rounded to the nearest 1e{study.exponent}.")
  }

  if is_too_coarse(study, analysis) {
    notes.push("So p may be far too high. Subtract an offset from every value, and try again.")
  }

  if has_intervals(analysis) and reweight.is_too_small(study, settings.alpha) {
    notes.push("A group is too small for this level, so the intervals are too narrow.")
  }

  if settings.percentile is not none {
    if has_no_width(analysis, :before) or has_no_width(analysis, :after) {
      notes.push(
        "A group's interval has no width. A change smaller than the step between its values may not show."
      )
    }
  } else if has_intervals(analysis)
      and not (study.before.has_spread() and study.after.has_spread()) {
    notes.push(
      "A group shows no spread, so its interval has no width. Rare values may have been missed."
    )
  }

  if find_doubt(study, settings, analysis) == :disagreement {
    notes.push(match settings.percentile {
      some(_) => "Relabeling can mislead about a percentile. Go by the interval."
      none =>
        "Relabeling can mislead when groups differ in both size and spread. Go by the interval."
    })
  }

  notes
}

fn describe_outcome(study: Study, settings: Settings, analysis: Analysis) -> Text {
  tally = analysis.outcome.tally
  share = "{tally.extreme.with_commas()} of {counted(tally.trials, "relabeling")}"
  p_value = digits.show(tally.p_value(), 3)
  verdict = match find_doubt(study, settings, analysis) {
    some(doubt) => "none. {doubt.reason}"
    none => describe_verdict(analysis.outcome.verdict, settings.alpha)
  }

  """
    Chance looked as extreme in {share} (p = {p_value}, seed {settings.seed}).
    Verdict: {verdict}
    """
}

// Why a verdict that has settled is withheld. If several apply, the first is given.
table Doubt      | reason: Str {
  too_few_values | "There are too few values for this percentile."
  too_few_ways   | "There are too few ways to relabel these groups."
  too_coarse     | "Rounding left too few digits of the difference."
  disagreement   | "The p-value and the interval for the difference disagree."
}

// Returns none if the verdict can be given.
fn find_doubt(study: Study, settings: Settings, analysis: Analysis) -> Doubt? {
  spec found = analysis.outcome.verdict
  spec fewer = min(study.before.size(), study.after.size())

  // A group needs 500 / min(P, 100 - P) values, and P is in thousandths.
  spec has_too_few = settings.percentile is some(percentile)
    and fewer * min(percentile.thousandths, 100_000 - percentile.thousandths) < 500_000

  // If the budget ran out, I'm told so.
  claim if found is :undecided { result is none }

  // I'm never told "within chance" if no values could have put p below alpha.
  claim if found is :within_chance and analysis.least_p_value >= settings.alpha {
    result is not none
  }

  // I'm never given a verdict from too few values for my percentile, and that's the first reason.
  claim (result == :too_few_values) == (found is not :undecided and has_too_few)

  // With a percentile, or groups that differ in their counts of values or of clusters of any size,
  // no verdict that I'm given contradicts the interval.
  spec must_agree = settings.percentile is not none
    or study.before.size() != study.after.size()
    or not is_permutation(study.before.sizes.values, study.after.sizes.values)
  claim if result is none and must_agree {
    if analysis.difference().bounds is :between(ends) {
      not (found is :different and ends.low < 0.0 < ends.high)
        and not (found is :within_chance and 0.0 < ends.low <= ends.high)
        and not (found is :within_chance and ends.low <= ends.high < 0.0)
    }
  }

  // A verdict is only withheld for a reason that's true of it.
  claim (result == :too_few_ways)
    == (found is :within_chance and not has_too_few and analysis.least_p_value >= settings.alpha)
  claim if result == :too_coarse { found is :within_chance and study.is_rounded }
  claim if result == :disagreement {
    must_agree
      and analysis.difference().bounds is :between(ends)
      and if found is :different {
        ends.low < 0.0 < ends.high
      } else {
        0.0 < ends.low or ends.high < 0.0
      }
  }

  match analysis.outcome.verdict {
    :different | :within_chance if reweight.lacks_values(study, settings.percentile) =>
      :too_few_values
    :within_chance if has_too_few_ways(settings, analysis) => :too_few_ways
    :within_chance if is_too_coarse(study, analysis) => :too_coarse
    else => if contradicts_interval(study, settings, analysis) { :disagreement } else { none }
  }
}

// Relabeling gives both groups one spread, and the interval doesn't. For means, that only matters
// much if the groups aren't balanced. An end of exactly 0 fits either verdict.
fn contradicts_interval(study: Study, settings: Settings, analysis: Analysis) -> Bool {
  :between(ends) = analysis.difference().bounds else return false
  disagrees = match analysis.outcome.verdict {
    :different => ends.low < 0.0 < ends.high
    :within_chance => 0.0 < ends.low or ends.high < 0.0
    :undecided => false
  }

  disagrees and (settings.percentile is not none or not study.is_balanced())
}

fn has_too_few_ways(settings: Settings, analysis: Analysis) -> Bool {
  analysis.least_p_value >= settings.alpha
}

// Next to a difference of this many units, the four that are allowed for a tie hardly move p.
const min_rounded_difference = 1000.0

// Whether rounding, or the allowance for ties that it hides, could make p far too high. Groups that
// are exactly alike once they're rounded may not have been before.
fn is_too_coarse(study: Study, analysis: Analysis) -> Bool {
  difference = analysis.difference()
  var largest = (difference.value else panic("only a ratio can have no value")).abs()
  if difference.bounds is :between(ends) { largest = max(largest, max(-ends.low, ends.high)) }
  study.is_rounded and largest < min_rounded_difference
}

fn describe_verdict(verdict: Verdict, alpha: F64) -> Text {
  match verdict {
    :different => "different. The p-value has settled below {alpha}."
    :within_chance => "within chance. The p-value has settled above {alpha}."
    :undecided => "undecided. The budget ran out before the p-value settled on one side of {alpha}."
  }
}

fn counted(count: Int, noun: Str) -> Text {
  if count == 1 { "1 {noun}" } else { "{count.with_commas()} {noun}s" }
}
