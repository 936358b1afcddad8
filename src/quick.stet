// Reads two ordinary files on all cores, a piece at a time, and keeps only what the trials need.
//
// It gives up on anything else: a pipe, a mistake, a very long line, or values that have to be
// rounded. sample.stet then reads the files from the start, a line at a time, and words any
// mistake.
import cores
import ./column { Column }
import ./exact { are_same_numbers }
import ./ids { Ids }
import ./input { Input }
import ./pieces { Runs }
import ./sample { Layout }
import ./single_pairs
import ./study { Study }
import ./tally { GaveUp, Tally }

// A piece has several thousand lines, so that all that's made of it fits in a core's cache.
pub fn usual_piece_size(layout: Layout) -> Size {
  if layout is :independent { 32 * 1024 } else { 128 * 1024 }
}

// Returns the study that Study.new would, or none. It doesn't depend on `piece_size`.
pub fn read_study(
  before: Path,
  after: Path,
  layout: Layout,
  is_averaged: Bool,
  piece_size: Size,
) -> Study? {
  {
    (before_input, after_input) = (Input(before, piece_size), Input(after, piece_size))
    (before_tally, after_tally) = match layout {
      :independent => (read_values(before_input), read_values(after_input))
      :clusters => read_clusters(before_input, after_input)
      :pairs => single_pairs.read(before_input, after_input)
        else read_pairs(before_input, after_input, is_averaged)
    }

    join(layout, before_tally, after_tally, is_averaged)
  } catch _ {
    none
  }
}

fn read_values(input: Input) -> Tally {
  var tally = cores.fold(
    input.starts(),
    :in_order,
    Tally(),
    start => input.read_values(start),
    (edit tally, take found) => tally.append(found, []),
  )

  tally.sizes = Column.filled(tally.sums.size(), 1)
  tally
}

fn read_clusters(before: Input, after: Input) -> (Tally, Tally) {
  (before_tally, ids) = read_new_ids(before, Ids())
  (before_tally, read_new_ids(after, ids).0)
}

// Adds a file's ids to `known`, which mustn't have any of them yet.
fn read_new_ids(input: Input, take known: Ids) -> (Tally, Ids) {
  first_number = known.count()
  cores.fold(
    input.starts(),
    :in_order,
    (Tally(), known),
    start => input.read_runs(start),
    (edit state, take runs) => {
      Runs { ids: batch, sums, sizes } = take runs
      edit ids = state.1
      count = ids.count()
      var numbers = ids.add_all(batch) else fail GaveUp {}
      for edit number in numbers {
        number = u32.of(Int(number) - first_number) else fail GaveUp {}
      }

      if ids.count() == count + numbers.size {
        state.0.append(sums, sizes)
      } else {
        state.0.add(numbers, sums, sizes)
      }
    },
  )
}

fn read_pairs(before: Input, after: Input, is_averaged: Bool) -> (Tally, Tally) {
  (before_tally, ids) = read_new_ids(before, Ids())
  var after_tally = cores.fold(
    after.starts(),
    :any_order,
    Tally.zeros(before_tally),
    start => {
      runs = after.read_runs(start)
      numbers = ids.find_all(runs.ids) else fail GaveUp {}
      (numbers, take runs.sums, take runs.sizes)
    },
    (edit tally, take found) => tally.add(found.0, take found.1, found.2),
  )

  if is_averaged {
    after_tally.sizes.each_run((_, sizes) => {
      if sizes.has(0) { fail GaveUp {} }
    })
  } else {
    if not after_tally.sizes.matches(before_tally.sizes) { fail GaveUp {} }
    after_tally.sizes = before_tally.sizes
  }

  (before_tally, after_tally)
}

fn join(layout: Layout, take before: Tally, take after: Tally, is_averaged: Bool) -> Study {
  // Every number is kept as it was, in its own group.
  claim if succeeds and not is_averaged {
    are_same_numbers(
      result.before.sums.values, result.exponent, before.sums.values, before.scale.exponent,
    )
      and are_same_numbers(
        result.after.sums.values, result.exponent, after.sums.values, after.scale.exponent,
      )
  }

  if before.sums.size() == 0 or after.sums.size() == 0 { fail GaveUp {} }

  joined = before.scale.joined(after.scale) else fail GaveUp {}
  scale = if is_averaged { joined.with_spare_places() } else { joined }
  proof exact.converts_in_steps(before.scale, joined, scale)
  proof exact.converts_in_steps(after.scale, joined, scale)
  Study.of_groups(
    layout,
    before.into_group(scale),
    after.into_group(scale),
    scale.exponent,
    false,
    is_averaged,
  )
}
