// resample BEFORE AFTER
//
// Reads the command line and the two files, and prints the report. Only input.stet also reads
// files.
import cli
import io
import system
import ./analysis { Settings }
import ./percentile { Percentile }
import ./quick
import ./report
import ./sample { BadLine, Layout, Sample }
import ./study { Study }
import ./verdict { Alpha, Budget }

// Says how firm the difference between two sets of measurements is. Each file has a value per line.
data Options {
  before: cli.File,
  after: cli.File,
  pairs: Bool,               // lines are ID VALUE, and each id was measured both before and after
  clusters: Bool,            // lines are ID VALUE, and values with the same id stay together
  average: Bool,             // count each id's values in a file as one value, their mean
  percentile: Percentile?,   // compare this percentile, such as 50 or 99.9, in place of the mean
  alpha: Alpha = 0.05,       // call the groups different if the p-value is below this
  budget: Budget = 100_000,  // run at most this many trials of each kind
  seed: u64 = 1,             // the same seed gives the same report
}
  where not (pairs and clusters), "give either --pairs or --clusters",
    pairs or clusters or not average, "--average needs --pairs or --clusters"

Options is cli.Cli {
  before as "BEFORE", after as "AFTER", percentile as "--percentile P"
}

fn Options.layout(self) -> Layout {
  if @pairs { :pairs } else if @clusters { :clusters } else { :independent }
}

data Failure { exit_code: u8, message: Text }

const bad_data: u8 = 1
const unreadable: u8 = 2
const output_lost: u8 = 3

fn read_sample(path: Path, name: Str, layout: Layout) -> Sample {
  var sample = Sample(layout), line_number = 0
  io.reader(path).each_line(line => {
    line_number += 1
    sample.add_line(line)
  }) catch e {
    fail match e {
      BadLine(bad) => Failure {
        exit_code: bad_data,
        message: "{name}:{line_number}: {bad.message}",
      }
      io.Error(reason) => Failure { exit_code: unreadable, message: "{reason}" }
    }
  }

  sample
}

fn read_study(options: Options) -> Study {
  layout = options.layout()
  quickly_read = quick.read_study(
    options.before.path(),
    options.after.path(),
    layout,
    options.average,
    quick.usual_piece_size(layout),
  )

  // The quick reader only keeps each id's sum, and a percentile needs every value.
  with_members = options.percentile is not none
  if take quickly_read is some(study) {
    if not with_members or (study.before.has_members() and study.after.has_members()) {
      return study
    }
  }

  before = read_sample(options.before.path(), options.before.text(), layout)
  after = read_sample(options.after.path(), options.after.text(), layout)
  Study(before, after, is_averaged: options.average, with_members: with_members) catch e {
    fail Failure { exit_code: bad_data, message: "{e}" }
  }
}

fn run(options: Options) {
  study = read_study(options)
  settings = Settings {
    seed: options.seed,
    alpha: options.alpha,
    budget: options.budget,
    percentile: options.percentile,
  }

  text = report.describe(study, settings, analysis.analyze(study, settings))
  io.with_stdout(print => print(text)) catch e {
    fail Failure { exit_code: output_lost, message: "the report is incomplete: {e}" }
  }
}

fn main() -> u8 {
  options = cli.read<Options>("resample") catch e { return cli.report(e) }
  run(options) catch failure {
    return io.report(failure.exit_code, "resample: {system.unquoted_line(failure.message)}")
  }

  0
}
