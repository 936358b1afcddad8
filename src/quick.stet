// Reads two ordinary files on all cores, a piece at a time, and keeps only what the trials need.
//
// It gives up on anything else: a pipe, a mistake, a very long line, or values that have to be
// rounded. sample.stet then reads the files from the start, a line at a time, and words any
// mistake.
import cores
import ./exact { are_same_numbers }
import ./ids { Ids }
import ./input { Input }
import ./partial { GaveUp, PartialGroup, Sums }
import ./pieces { Streaks }
import ./sample { Layout }
import ./single_pairs
import ./study { Study }

// A piece has several thousand lines, so that all that's made of it fits in a core's cache.
pub fn usual_piece_size(layout: Layout) -> Size {
  if layout is :independent { 32 * 1024 } else { 128 * 1024 }
}

// Returns the study that Study.new would, or none. It doesn't depend on `piece_size`.
pub fn read_study(
  before: Path,
  after: Path,
  layout: Layout,
  is_averaged: Bool,
  piece_size: Size,
) -> Study? {
  {
    (before_input, after_input) = (Input(before, piece_size), Input(after, piece_size))
    (before_group, after_group) = match layout {
      :independent => (read_values(before_input), read_values(after_input))
      :clusters => read_clusters(before_input, after_input)
      :pairs => single_pairs.read(before_input, after_input)
        else read_pairs(before_input, after_input, is_averaged)
    }

    join(layout, before_group, after_group, is_averaged)
  } catch _ {
    none
  }
}

fn read_values(input: Input) -> PartialGroup {
  values = cores.fold(
    input.starts(),
    :in_order,
    Sums(),
    start => input.read_values(start),
    (edit all, take found) => all.append(found),
  )

  PartialGroup.of_singles(values)
}

fn read_clusters(before: Input, after: Input) -> (PartialGroup, PartialGroup) {
  (before_group, ids) = read_new_ids(before, Ids())
  (before_group, read_new_ids(after, ids).0)
}

// Adds a file's ids to `known`, which mustn't have any of them yet.
fn read_new_ids(input: Input, take known: Ids) -> (PartialGroup, Ids) {
  first_number = known.count()
  cores.fold(
    input.starts(),
    :in_order,
    (PartialGroup {}, known),
    start => input.read_streaks(start),
    (edit state, take streaks) => {
      Streaks { ids: batch, sums, sizes } = take streaks
      edit ids = state.1
      count = ids.count()
      var numbers = ids.add_all(batch) else fail GaveUp {}
      for edit number in numbers {
        number = u32.of(Int(number) - first_number) else fail GaveUp {}
      }

      if ids.count() == count + numbers.size {
        state.0.append(sums, sizes)
      } else {
        state.0.add(numbers, sums, sizes)
      }
    },
  )
}

fn read_pairs(before: Input, after: Input, is_averaged: Bool) -> (PartialGroup, PartialGroup) {
  (before_group, ids) = read_new_ids(before, Ids())
  var after_group = cores.fold(
    after.starts(),
    :any_order,
    PartialGroup.zeros(before_group),
    start => {
      streaks = after.read_streaks(start)
      numbers = ids.find_all(streaks.ids) else fail GaveUp {}
      (numbers, take streaks.sums, take streaks.sizes)
    },
    (edit group, take found) => group.add(found.0, take found.1, found.2),
  )

  if is_averaged {
    after_group.sizes.each_chunk((_, sizes) => {
      if sizes.has(0) { fail GaveUp {} }
    })
  } else {
    if not after_group.sizes.matches(before_group.sizes) { fail GaveUp {} }

    // Sizes that are packed the same way are quicker to compare again.
    after_group.sizes = before_group.sizes
  }

  (before_group, after_group)
}

fn join(
  layout: Layout,
  take before: PartialGroup,
  take after: PartialGroup,
  is_averaged: Bool,
) -> Study {
  // Every number is kept as it was, in its own group.
  claim if succeeds and not is_averaged {
    are_same_numbers(
      result.before.sums.values, result.exponent, before.sums.column.values,
      before.sums.scale.exponent,
    )
      and are_same_numbers(
        result.after.sums.values, result.exponent, after.sums.column.values,
        after.sums.scale.exponent,
      )
  }

  if before.sums.column.size() == 0 or after.sums.column.size() == 0 { fail GaveUp {} }

  joined = before.sums.scale.joined(after.sums.scale) else fail GaveUp {}
  scale = if is_averaged { joined.with_spare_places() } else { joined }
  proof exact.converts_in_steps(before.sums.scale, joined, scale)
  proof exact.converts_in_steps(after.sums.scale, joined, scale)
  Study.of_groups(
    layout,
    before.into_group(scale),
    after.into_group(scale),
    scale.exponent,
    false,
    is_averaged,
  )
}
