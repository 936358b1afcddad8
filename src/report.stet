// Words the results for a person.
import unicode
import ./analysis { Analysis, Settings }
import ./caveats { Caveats, Doubt, Warning }
import ./digits
import ./dropping { Counts, LeftOut }
import ./group { Group }
import ./percentile { Percentile }
import ./reweight { Estimate, NoInterval, Quantity }
import ./study { Study }
import ./verdict { Verdict }

pub fn describe(
  study: Study,
  settings: Settings,
  analysis: Analysis,
  left_out: LeftOut? = none,
) -> Text {
  Caveats { doubt, warnings } = Caveats(study, settings, analysis)
  var sections: List<Text> = [
    describe_groups(study),
    describe_estimates(study, settings, analysis),
    describe_outcome(settings, analysis, doubt),
  ]
  notes = list_left_out(left_out)
    + warnings.map(warning => describe_warning(warning, study, settings, analysis))
  if not notes.is_empty() { sections.push(notes.map(note => "Note: {note}").join("\n")) }

  sections.join("\n\n") + "\n"
}

fn describe_groups(study: Study) -> Text {
  """
    Before: {describe_group(study, study.before)}
    After:  {describe_group(study, study.after)}
    """
}

fn describe_group(study: Study, group: Group) -> Text {
  values = count_values(study, group.size())
  if study.layout is :independent { return values }
  "{values} in {counted(group.units(), study.layout.unit)}"
}

fn count_values(study: Study, count: Int) -> Text {
  counted(count, if study.is_averaged { "average" } else { "value" })
}

fn describe_estimates(study: Study, settings: Settings, analysis: Analysis) -> Text {
  percent = (100.0 - 100.0 * settings.alpha).round_to(12)
  var rows: List<List<Text>> = [["", "estimate", "{percent}% interval"]]
  for estimate in analysis.estimates {
    rows.push(estimate_row(estimate, study.exponent, settings.percentile))
  }

  var text: Text = unicode.format_table(rows, [:left, :right, :left]).trim_end()
  if analysis.has_intervals() {
    text += "\nThe intervals come from {counted(analysis.reweightings, "reweighting")}."
  }

  text
}

fn estimate_row(estimate: Estimate, study_exponent: Int, percentile: Percentile?) -> List<Text> {
  exponent = if estimate.quantity is :ratio { 0 } else { study_exponent }
  width = if estimate.bounds is :between(interval) { interval.high - interval.low } else { 0.0 }
  value = estimate.value.map(x => show_within(x, width, exponent)) else "none"
  bounds = match estimate.bounds {
    :between(ends) =>
      "{show_within(ends.low, width, exponent)} to {show_within(ends.high, width, exponent)}"
    :missing(reason) => "none: {explain(reason, percentile)}"
  }

  [title_of(estimate.quantity, percentile), value, bounds]
}

fn title_of(quantity: Quantity, percentile: Percentile?) -> Text {
  match quantity {
    :before | :after => "{percentile.map(chosen => "p{chosen}") else "mean"} {quantity.name}"
    :difference => "after - before"
    :ratio => "after / before"
  }
}

// Shows enough digits to resolve a tenth of the interval's width, and never fewer than three.
fn show_within(x: F64, width: F64, exponent: Int) -> Text {
  if width == 0.0 { return digits.show(x, 6, exponent) }
  digits.show(x, max(3, digits.first_place(x) - digits.first_place(width) + 2), exponent)
}

fn explain(reason: NoInterval, percentile: Percentile?) -> Text {
  match reason {
    :too_few_for_percentile => "too few values for this percentile"
    :group_of_one => "a group has only one value, pair or cluster"
    :too_few_trials => "too few trials for this level"
    :before_near_zero => "{percentile.map(chosen => "p{chosen}") else "the mean"} before could be 0"
  }
}

fn list_left_out(left_out: LeftOut?) -> List<Text> {
  LeftOut { limit, above, unmatched } = left_out else return []
  var notes: List<Text> = ["Values above {limit} were left out: {describe_counts(above)}."]
  if unmatched.before > 0 or unmatched.after > 0 {
    notes.push("So were others, to keep each pair's sides matched: {describe_counts(unmatched)}.")
  }

  notes
}

fn describe_counts(counts: Counts) -> Text {
  "{counts.before.with_commas()} before, {counts.after.with_commas()} after"
}

fn describe_warning(
  warning: Warning,
  study: Study,
  settings: Settings,
  analysis: Analysis,
) -> Text {
  match warning {
    :too_few_for_percentile => {
      percentile = settings.percentile else panic("only a percentile can lack values")
      "p{percentile} needs at least {count_values(study, percentile.min_values())} in each group."
    }
    :too_few_ways => {
      least = digits.show(analysis.least_p_value, 3)
      "There are so few ways to relabel these groups that p can't settle below {least}."
    }
    :stuck_clusters => {
      stuck = counted(analysis.stuck_clusters, "cluster")
      "{stuck} never moved, having none of the same size to trade with. Try --average."
    }
    :rounded => "Values were rounded to the nearest 1e{study.exponent}."
    :too_coarse => "So p may be far too high. Subtract an offset from every value, and try again."
    :small_group => "A group is too small for this level, so the intervals are too narrow."
    :no_width => "A group's interval has no width. A change smaller than the step between its values may not show."
    :no_spread =>
      "A group shows no spread, so its interval has no width. Rare values may have been missed."
    :disagreement if settings.percentile is none =>
      "Relabeling can mislead when groups differ in both size and spread. Go by the interval."
    :disagreement => "Relabeling can mislead about a percentile. Go by the interval."
  }
}

fn describe_outcome(settings: Settings, analysis: Analysis, doubt: Doubt?) -> Text {
  tally = analysis.outcome.tally
  share = "{tally.extreme.with_commas()} of {counted(tally.trials, "relabeling")}"
  p_value = digits.show(tally.p_value(), 3)
  verdict = match doubt {
    some(reason) => "none. {describe_doubt(reason)}"
    none => describe_verdict(analysis.outcome.verdict, settings.alpha)
  }

  """
    Chance looked as extreme in {share} (p = {p_value}, seed {settings.seed}).
    Verdict: {verdict}
    """
}

table describe_doubt(doubt: Doubt) -> Str {
  :too_few_for_percentile => "There are too few values for this percentile."
  :too_few_ways           => "There are too few ways to relabel these groups."
  :too_coarse             => "Rounding left too few digits of the difference."
  :disagreement           => "The p-value and the interval for the difference disagree."
}

fn describe_verdict(verdict: Verdict, alpha: F64) -> Text {
  match verdict {
    :different => "different. The p-value has settled below {alpha}."
    :within_chance => "within chance. The p-value has settled above {alpha}."
    :undecided => "undecided. The budget ran out before the p-value settled on one side of {alpha}."
  }
}

fn counted(count: Int, noun: Str) -> Text {
  if count == 1 { "1 {noun}" } else { "{count.with_commas()} {noun}s" }
}
