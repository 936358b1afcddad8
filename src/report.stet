// Words the results for a person.
import ./analysis { Analysis, Settings }
import ./digits
import ./study { Group, Study }
import ./verdict { Outcome, Verdict }

pub fn describe(study: Study, settings: Settings, analysis: Analysis) -> Text {
  var sections: List<Text> = [
    "Before: {describe_group(study.before)}\nAfter:  {describe_group(study.after)}",
    describe_outcome(analysis.outcome, settings),
  ]
  if study.is_rounded {
    sections.push("Note: Values were rounded to the nearest 1e{study.exponent}.")
  }

  sections.join("\n\n") + "\n"
}

fn describe_outcome(outcome: Outcome, settings: Settings) -> Text {
  tally = outcome.tally
  share = "{tally.extreme.with_commas()} of {counted(tally.trials, "relabeling")}"
  p_value = digits.show(tally.p_value(), 3)
  """
    Chance looked as extreme in {share} (p = {p_value}, seed {settings.seed}).
    Verdict: {describe_verdict(outcome.verdict, settings.alpha)}
    """
}

fn describe_verdict(verdict: Verdict, alpha: F64) -> Text {
  match verdict {
    :different => "different. The p-value has settled below {alpha}."
    :within_chance => "within chance. The p-value has settled above {alpha}."
    :undecided => "undecided. The budget ran out before the p-value settled on one side of {alpha}."
  }
}

fn describe_group(group: Group) -> Text { counted(group.size(), "value") }

fn counted(count: Int, noun: Str) -> Text {
  if count == 1 { "1 {noun}" } else { "{count.with_commas()} {noun}s" }
}
