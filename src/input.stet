// A file that any core can read any piece of.
import io
import ./exact { Numbers }
import ./lines { margin }
import ./partial { GaveUp }
import ./pieces { Streaks }

// A piece has the lines that start in it, and the last of them may run on for this many bytes.
pub const max_overhang = 1024

pub type Input { file: io.File, size: Size, piece_size: Size }

// A pipe isn't even opened, since it can only be read once.
pub fn Input.new(path: Path, piece_size: Size) -> Input {
  if io.stat(path)?.kind != :file { fail GaveUp {} }
  file = io.open(path)
  size = file.size()
  Input { file, size, piece_size }
}

pub fn Input.starts(self) -> List<Int> {
  List.filled_by(@size.ceil_div(@piece_size), at => at * @piece_size)
}

pub fn Input.read_values(self, start: Int) -> Numbers {
  piece = @read_piece(start)
  pieces.read_values(piece.text, piece.from, piece.to) else fail GaveUp {}
}

pub fn Input.read_streaks(self, start: Int) -> Streaks {
  piece = @read_piece(start)
  pieces.read_streaks(piece.text, piece.from, piece.to) else fail GaveUp {}
}

// text[from..to] is whole lines, each with its LF, and has a margin on both sides.
data Piece { text: List<u8>, from: Size, to: Size }

const byte_order_mark: [u8; 3] = [0xef, 0xbb, 0xbf]

fn Input.read_piece(self, start: Int) -> Piece {
  // Outside the file, `text` has line feeds.
  (first, end) = (start - margin, min(start + @piece_size, @size))
  (read_from, read_to) = (max(first, 0), min(end + max_overhang + margin, @size))
  var text = @file.read_exact(read_from, read_to - read_from) else fail GaveUp {}
  if first < 0 { text = List.filled(-first, u8('\n')) + text }
  if read_to == @size { text.grow_by(1 + margin, '\n') }

  to = end - first + (text[end - first - 1..text.size - margin].find('\n') else fail GaveUp {})
  var from = margin + text[margin - 1..].find_or_end('\n')
  if start == 0 and text[from..].starts_with(byte_order_mark) { from += byte_order_mark.size }
  Piece { text, from, to }
}
