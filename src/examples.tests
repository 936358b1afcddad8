// Builds studies for tests, by way of the lines that a user would write.
import ./sample { Sample }
import ./study { Study }

fn sample_of(lines: [Text]) -> Sample {
  var sample = Sample.new()
  for line in lines { sample.add_line(line) }
  sample
}

pub fn study_of(before: [Int], after: [Int]) -> Study {
  Study(sample_of(before.map(value => "{value}")), sample_of(after.map(value => "{value}")))
}
