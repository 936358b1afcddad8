// Reads two ordinary files on all cores, a piece at a time, and keeps only what the trials need.
//
// It gives up on anything else: a pipe, a mistake, a very long line, or values that have to be
// rounded. sample.stet then reads the files from the start, a line at a time, and words any
// mistake.
import cores
import io
import ./column { Column }
import ./exact { Scale }
import ./ids { Ids, Shape }
import ./lines { margin }
import ./pieces { Runs }
import ./sample { Layout }
import ./study { Group, Study }

// A piece and what's made of it fit in a core's cache.
const usual_piece_size = 64 * 1024

// A piece has the lines that start in it, and the last of them may run on for this many bytes.
const max_overhang = 1024

type GaveUp {}

// Returns the study that Study.new would, or none. It doesn't depend on `piece_size`.
pub fn read_study(
  before: Path,
  after: Path,
  layout: Layout,
  is_averaged: Bool,
  piece_size: Size = usual_piece_size,
) -> Study? {
  {
    (before_input, after_input) = (Input(before, piece_size), Input(after, piece_size))
    (before_tally, after_tally) = match layout {
      :independent => (read_values(before_input), read_values(after_input))
      :clusters => read_clusters(before_input, after_input)
      :pairs => read_pairs(before_input, after_input, is_averaged)
    }

    join(layout, before_tally, after_tally, is_averaged)
  } catch _ {
    none
  }
}

// What's been read of a group.
data Tally { scale: Scale = Scale {}, sums: Column = Column(), sizes: Column = Column() }

// Makes room for more numbers, and puts them in the same units.
fn Tally.admit(edit self, scale: Scale, edit sums: [Int]) {
  joined = @scale.joined(scale) else fail GaveUp {}
  @sums.multiply(@scale.factor_to(joined))
  @scale = joined
  factor = scale.factor_to(joined)
  if factor > 1 {
    for edit sum in sums { sum *= factor }
  }
}

fn read_values(input: Input) -> Tally {
  var tally = cores.fold(
    input.starts(),
    :in_order,
    Tally {},
    start => {
      piece = input.read_piece(start)
      pieces.read_values(piece.text, piece.from, piece.to) else fail GaveUp {}
    },
    (edit tally, take found) => {
      tally.admit(found.scale, edit found.values)
      tally.sums.extend(found.values)
    },
  )

  tally.sizes = Column.filled(tally.sums.size(), 1)
  tally
}

fn read_clusters(before: Input, after: Input) -> (Tally, Tally) {
  (before_tally, ids) = read_new_ids(before, Ids())
  (before_tally, read_new_ids(after, ids).0)
}

// Once there are this many ids, the rest of a file is expected to have new ones at the same rate.
const ids_for_a_forecast = 32_768

// Adds a file's ids to `known`, which mustn't have any of them yet.
fn read_new_ids(input: Input, take known: Ids) -> (Tally, Ids) {
  first_number = known.count
  cores.fold(
    input.starts(),
    :in_order,
    (Tally {}, known),
    start => {
      (text, runs) = input.read_runs(start)
      shape = if runs.ids.is_empty() { none } else { Shape.of(text, runs.ids) }
      (start, text, runs, shape)
    },
    (edit state, take piece) => {
      edit tally = state.0
      edit ids = state.1
      (start, text, runs_, some(shape)) = take piece else return
      var runs = runs_
      count = ids.count - first_number
      expected = if count < ids_for_a_forecast {
        0
      } else {
        first_number + (count.mul_div(input.size, start, :half_even) else 0) * 33 / 32
      }

      if not ids.make_room(shape, runs.ids.size, expected) { fail GaveUp {} }

      numbers = ids.add_all(text, runs.ids)
      if numbers.any(number => number < first_number) { fail GaveUp {} }
      tally.add_runs(runs.scale, numbers, first_number, edit runs.sums, runs.sizes)
    },
  )
}

fn read_pairs(before: Input, after: Input, is_averaged: Bool) -> (Tally, Tally) {
  (before_tally, ids) = read_new_ids(before, Ids())
  var after_tally = cores.fold(
    after.starts(),
    :any_order,
    Tally { sums: Column.zeros(before_tally.sums), sizes: Column.zeros(before_tally.sizes) },
    start => {
      (text, runs) = after.read_runs(start)
      numbers = if runs.ids.is_empty() {
        List<u32>()
      } else {
        ids.find_all(text, runs.ids, Shape.of(text, runs.ids)) else fail GaveUp {}
      }

      (runs.scale, numbers, take runs.sums, take runs.sizes)
    },
    (edit tally, take found) => tally.add_runs(found.0, found.1, 0, edit found.2, found.3),
  )

  if is_averaged {
    after_tally.sizes.each_run((_, sizes) => {
      if sizes.has(0) { fail GaveUp {} }
    })
  } else {
    if not after_tally.sizes.matches(before_tally.sizes) { fail GaveUp {} }
    after_tally.sizes = before_tally.sizes
  }

  (before_tally, after_tally)
}

simd fn Tally.add_runs(
  edit self,
  scale: Scale,
  numbers: [u32],
  first_number: Size,
  edit sums: [Int],
  sizes: [u32],
) {
  @admit(scale, edit sums)
  for at, number in numbers {
    if at + 16 < numbers.size { @sums.prefetch(numbers[at + 16] - first_number) }
    @sums.add(number - first_number, sums[at])
    @sizes.add(number - first_number, sizes[at])
  }
}

fn Input.read_runs(self, start: Int) -> (List<u8>, Runs) {
  piece = @read_piece(start)
  runs = pieces.read_runs(piece.text, piece.from, piece.to) else fail GaveUp {}
  (take piece.text, runs)
}

fn join(layout: Layout, take before: Tally, take after: Tally, is_averaged: Bool) -> Study {
  if before.sums.size() == 0 or after.sums.size() == 0 { fail GaveUp {} }

  joined = before.scale.joined(after.scale) else fail GaveUp {}
  scale = if is_averaged { joined.with_spare_places() } else { joined }
  Study.of_groups(
    layout,
    before.into_group(scale),
    after.into_group(scale),
    scale.exponent,
    false,
    is_averaged,
  )
}

fn Tally.into_group(take self, scale: Scale) -> Group {
  @sums.multiply(@scale.factor_to(scale))
  Group { sums: take @sums, sizes: take @sizes }
}

type Input { file: io.File, size: Size, piece_size: Size }

// A pipe isn't even opened, since it can only be read once.
fn Input.new(path: Path, piece_size: Size) -> Input {
  if io.stat(path)?.kind != :file { fail GaveUp {} }
  file = io.open(path)
  size = file.size()
  Input { file, size, piece_size }
}

fn Input.starts(self) -> List<Int> {
  List.filled_by(@size.ceil_div(@piece_size), at => at * @piece_size)
}

// text[from..to] is whole lines, each with its LF, and has a margin on both sides.
data Piece { text: List<u8>, from: Size, to: Size }

const byte_order_mark: [u8; 3] = [0xef, 0xbb, 0xbf]

fn Input.read_piece(self, start: Int) -> Piece {
  // Outside the file, `text` has line feeds.
  (first, end) = (start - margin, min(start + @piece_size, @size))
  (read_from, read_to) = (max(first, 0), min(end + max_overhang + margin, @size))
  var text = @file.read_exact(read_from, read_to - read_from) else fail GaveUp {}
  if first < 0 { text = List.filled(-first, u8('\n')) + text }
  if read_to == @size { text.grow_by(1 + margin, '\n') }

  to = end - first + (text[end - first - 1..text.size - margin].find('\n') else fail GaveUp {})
  var from = margin + text[margin - 1..].find_or_end('\n')
  if start == 0 and text[from..].starts_with(byte_order_mark) { from += byte_order_mark.size }
  Piece { text, from, to }
}
