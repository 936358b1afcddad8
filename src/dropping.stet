// Leaves out the values that are above the limit of --drop-above.
import ./limit { Limit }
import ./sample { Sample }
import ./study { Side }

pub data Counts { before: Size, after: Size }

// What the user has to be told.
pub data LeftOut { limit: Limit, above: Counts }

pub data NothingLeft { side: Side }

pub NothingLeft is Shown {
  fn text(self) -> Text { "--drop-above leaves no values in the {@side.name} file" }
}

// The samples have to have been read with this limit. Returns none if no value is above it.
pub fn leave_out(edit before: Sample, edit after: Sample, limit: Limit) -> LeftOut? {
  require before.layout == after.layout

  above = Counts { before: count_marked(before.is_above), after: count_marked(after.is_above) }
  if above.before == 0 and above.after == 0 { return none }

  // Leaving a line out mustn't hide a mistake.
  study.check_groups(before, after)
  if above.before == before.numbers.size { fail NothingLeft { side: :before } }
  if above.after == after.numbers.size { fail NothingLeft { side: :after } }

  before = before.without(before.is_above)
  after = after.without(after.is_above)
  LeftOut { limit, above }
}

fn count_marked(marks: [Bool]) -> Size { marks.count(is_marked => is_marked) }
