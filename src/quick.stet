// Reads two ordinary files on all cores, a piece at a time, and keeps only what the trials need.
//
// It gives up on anything else: a pipe, a mistake, a very long line, or values that have to be
// rounded. sample.stet then reads the files from the start, a line at a time, and words any
// mistake.
import cores
import io
import ./column { Column }
import ./exact { Scale }
import ./ids { Ids }
import ./lines { margin }
import ./pieces { Runs }
import ./sample { Layout }
import ./study { Group, Study }

// A piece and what's made of it fit in a core's cache.
const usual_piece_size = 64 * 1024

// A piece has the lines that start in it, and the last of them may run on for this many bytes.
const max_overhang = 1024

type GaveUp {}

// Returns the study that Study.new would, or none. It doesn't depend on `piece_size`.
pub fn read_study(
  before: Path,
  after: Path,
  layout: Layout,
  is_averaged: Bool,
  piece_size: Size = usual_piece_size,
) -> Study? {
  {
    (before_input, after_input) = (Input(before, piece_size), Input(after, piece_size))
    (before_tally, after_tally) = match layout {
      :independent => (read_values(before_input), read_values(after_input))
      :clusters => read_clusters(before_input, after_input)
      :pairs => read_pairs(before_input, after_input, is_averaged)
    }

    join(layout, before_tally, after_tally, is_averaged)
  } catch _ {
    none
  }
}

// What's been read of a group.
data Tally { scale: Scale = Scale {}, sums: Column = Column(), sizes: Column = Column() }

// Makes room for more numbers, and puts them in the same units.
fn Tally.admit(edit self, scale: Scale, edit sums: [Int]) {
  joined = @scale.joined(scale) else fail GaveUp {}
  @sums.multiply(@scale.factor_to(joined))
  @scale = joined
  factor = scale.factor_to(joined)
  if factor > 1 {
    for edit sum in sums { sum *= factor }
  }
}

fn read_values(input: Input) -> Tally {
  var tally = cores.fold(
    input.starts(),
    :in_order,
    Tally {},
    start => {
      piece = input.read_piece(start)
      pieces.read_values(piece.text, piece.from, piece.to) else fail GaveUp {}
    },
    (edit tally, take found) => {
      tally.admit(found.scale, edit found.values)
      tally.sums.extend(found.values)
    },
  )

  tally.sizes = Column.filled(tally.sums.size(), 1)
  tally
}

fn read_clusters(before: Input, after: Input) -> (Tally, Tally) {
  (before_tally, ids) = read_new_ids(before, Ids())
  (before_tally, read_new_ids(after, ids).0)
}

// Once there are this many ids, the rest of a file is expected to have new ones at the same rate.
const ids_for_a_forecast = 32_768

// Adds a file's ids to `known`, which mustn't have any of them yet.
fn read_new_ids(input: Input, take known: Ids) -> (Tally, Ids) {
  first_number = known.count
  cores.fold(
    input.starts(),
    :in_order,
    (Tally {}, known),
    start => (start, input.read_runs(start)),
    (edit state, take found) => {
      (start, Runs { scale, ids: batch, sums, sizes }) = take found
      edit ids = state.1
      count = ids.count - first_number
      expected = if count < ids_for_a_forecast {
        0
      } else {
        first_number + input.forecast(count, start)
      }

      var numbers = ids.add_all(batch, expected) else fail GaveUp {}
      for edit number in numbers {
        number = u32.of(Int(number) - first_number) else fail GaveUp {}
      }

      if ids.count - first_number == count + numbers.size {
        state.0.append(scale, sums, sizes)
      } else {
        state.0.add(scale, numbers, sums, sizes)
      }
    },
  )
}

// How many ids the file would have, with a few to spare, if it has `count` before `start`.
fn Input.forecast(self, count: Size, start: Int) -> Size {
  Size(i128(count) * @size * 65 / 64 / start)
}

fn read_pairs(before: Input, after: Input, is_averaged: Bool) -> (Tally, Tally) {
  (before_tally, ids) = read_new_ids(before, Ids())
  var after_tally = cores.fold(
    after.starts(),
    :any_order,
    Tally { sums: Column.zeros(before_tally.sums), sizes: Column.zeros(before_tally.sizes) },
    start => {
      runs = after.read_runs(start)
      numbers = ids.find_all(runs.ids) else fail GaveUp {}
      (runs.scale, numbers, take runs.sums, take runs.sizes)
    },
    (edit tally, take found) => tally.add(found.0, found.1, take found.2, found.3),
  )

  if is_averaged {
    after_tally.sizes.each_run((_, sizes) => {
      if sizes.has(0) { fail GaveUp {} }
    })
  } else {
    if not after_tally.sizes.matches(before_tally.sizes) { fail GaveUp {} }
    after_tally.sizes = before_tally.sizes
  }

  (before_tally, after_tally)
}

fn Tally.append(edit self, scale: Scale, take sums: List<Int>, sizes: [Int]) {
  @admit(scale, edit sums)
  @sums.extend(sums)
  @sizes.extend(sizes)
}

fn Tally.add(edit self, scale: Scale, places: [u32], take sums: List<Int>, sizes: [Int]) {
  @admit(scale, edit sums)
  @sums.add_all(places, sums)
  @sizes.add_all(places, sizes)
}

fn Input.read_runs(self, start: Int) -> Runs {
  piece = @read_piece(start)
  pieces.read_runs(piece.text, piece.from, piece.to) else fail GaveUp {}
}

fn join(layout: Layout, take before: Tally, take after: Tally, is_averaged: Bool) -> Study {
  if before.sums.size() == 0 or after.sums.size() == 0 { fail GaveUp {} }

  joined = before.scale.joined(after.scale) else fail GaveUp {}
  scale = if is_averaged { joined.with_spare_places() } else { joined }
  Study.of_groups(
    layout,
    before.into_group(scale),
    after.into_group(scale),
    scale.exponent,
    false,
    is_averaged,
  )
}

fn Tally.into_group(take self, scale: Scale) -> Group {
  @sums.multiply(@scale.factor_to(scale))
  Group { sums: take @sums, sizes: take @sizes }
}

type Input { file: io.File, size: Size, piece_size: Size }

// A pipe isn't even opened, since it can only be read once.
fn Input.new(path: Path, piece_size: Size) -> Input {
  if io.stat(path)?.kind != :file { fail GaveUp {} }
  file = io.open(path)
  size = file.size()
  Input { file, size, piece_size }
}

fn Input.starts(self) -> List<Int> {
  List.filled_by(@size.ceil_div(@piece_size), at => at * @piece_size)
}

// text[from..to] is whole lines, each with its LF, and has a margin on both sides.
data Piece { text: List<u8>, from: Size, to: Size }

const byte_order_mark: [u8; 3] = [0xef, 0xbb, 0xbf]

fn Input.read_piece(self, start: Int) -> Piece {
  // Outside the file, `text` has line feeds.
  (first, end) = (start - margin, min(start + @piece_size, @size))
  (read_from, read_to) = (max(first, 0), min(end + max_overhang + margin, @size))
  var text = @file.read_exact(read_from, read_to - read_from) else fail GaveUp {}
  if first < 0 { text = List.filled(-first, u8('\n')) + text }
  if read_to == @size { text.grow_by(1 + margin, '\n') }

  to = end - first + (text[end - first - 1..text.size - margin].find('\n') else fail GaveUp {})
  var from = margin + text[margin - 1..].find_or_end('\n')
  if start == 0 and text[from..].starts_with(byte_order_mark) { from += byte_order_mark.size }
  Piece { text, from, to }
}
