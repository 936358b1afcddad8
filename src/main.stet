// resample BEFORE AFTER
//
// Reads the command line and the two files, and prints the report. Only input.stet also reads
// files.
import cli
import io
import system
import ./analysis { Settings }
import ./dropping { LeftOut }
import ./limit { Limit }
import ./percentile { Percentile }
import ./quick
import ./report
import ./sample { BadLine, Layout, Sample }
import ./study { Study }
import ./verdict { Alpha, Budget }

// Says how firm the difference between two sets of measurements is. Each file has a value per line.
data Options {
  before: cli.File,
  after: cli.File,
  pairs: Bool,               // lines are ID VALUE, and each id was measured both before and after
  clusters: Bool,            // lines are ID VALUE, and values with the same id stay together
  average: Bool,             // count each id's values in a file as one value, their mean
  percentile: Percentile?,   // compare this percentile, such as 50 or 99.9, in place of the mean
  drop_above: Limit?,        // leave out every value above this, such as a timeout
  alpha: Alpha = 0.05,       // call the groups different if the p-value is below this
  budget: Budget = 100_000,  // run at most this many trials of each kind
  seed: u64 = 1,             // the same seed gives the same report
}
  where not (pairs and clusters), "give either --pairs or --clusters",
    pairs or clusters or not average, "--average needs --pairs or --clusters"

Options is cli.Cli {
  before as "BEFORE",
  after as "AFTER",
  percentile as "--percentile P",
  drop_above as "--drop-above N"
}

fn Options.layout(self) -> Layout {
  if @pairs { :pairs } else if @clusters { :clusters } else { :independent }
}

data Failure { exit_code: u8, message: Text }

const bad_data: u8 = 1
const unreadable: u8 = 2
const output_lost: u8 = 3

fn read_sample(path: Path, name: Str, layout: Layout, limit: Limit?) -> Sample {
  var sample = Sample(layout, limit), line_number = 0
  io.reader(path).each_line(line => {
    line_number += 1
    sample.add_line(line)
  }) catch e {
    fail match e {
      BadLine(bad) => Failure {
        exit_code: bad_data,
        message: "{name}:{line_number}: {bad.message}",
      }
      io.Error(reason) => Failure { exit_code: unreadable, message: "{reason}" }
    }
  }

  sample
}

// The quick reader only keeps each id's sum, and a limit or a percentile needs every value.
fn read_quickly(options: Options) -> Study? {
  if options.drop_above is not none { return none }

  layout = options.layout()
  study = try quick.read_study(
    options.before.path(),
    options.after.path(),
    layout,
    options.average,
    quick.usual_piece_size(layout),
  )

  has_members = study.before.has_members() and study.after.has_members()
  if options.percentile is none or has_members { study } else { none }
}

fn read_study(options: Options) -> (Study, LeftOut?) {
  if take read_quickly(options) is some(study) { return (study, none) }

  (layout, limit) = (options.layout(), options.drop_above)
  var before = read_sample(options.before.path(), options.before.text(), layout, limit)
  var after = read_sample(options.after.path(), options.after.text(), layout, limit)
  {
    left_out = if limit is none {
      none
    } else {
      dropping.leave_out(edit before, edit after, options.average)
    }

    (Study(before, after, options.average, with_members: options.percentile is not none), left_out)
  } catch e {
    fail Failure { exit_code: bad_data, message: "{e}" }
  }
}

fn run(options: Options) {
  (study, left_out) = read_study(options)
  settings = Settings {
    seed: options.seed,
    alpha: options.alpha,
    budget: options.budget,
    percentile: options.percentile,
  }

  text = report.describe(study, settings, analysis.analyze(study, settings), left_out)
  io.with_stdout(print => print(text)) catch e {
    fail Failure { exit_code: output_lost, message: "the report is incomplete: {e}" }
  }
}

fn main() -> u8 {
  options = cli.read<Options>("resample") catch e { return cli.report(e) }
  run(options) catch failure {
    return io.report(failure.exit_code, "resample: {system.unquoted_line(failure.message)}")
  }

  0
}
