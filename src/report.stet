// Words the results for a person.
import ./study { Group, Study }

pub fn describe(study: Study) -> Text {
  var text = "Before: {describe_group(study.before)}\nAfter:  {describe_group(study.after)}\n"
  if study.is_rounded {
    text += "\nNote: Values were rounded to the nearest 1e{study.exponent}.\n"
  }

  text
}

fn describe_group(group: Group) -> Text { counted(group.size(), "value") }

fn counted(count: Int, noun: Str) -> Text {
  if count == 1 { "1 {noun}" } else { "{count.with_commas()} {noun}s" }
}
