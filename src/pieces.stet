// Reads a piece of a file into whole numbers. It returns none for whatever is unusual, such as a
// mistake or a value that has to be rounded, and leaves that to sample.stet.
import ./exact { Scale }
import ./lines { Lines }
import ./sample

pub data Values { scale: Scale, values: List<Int> }

// Reads text[from..to], which has a value on each line.
pub fn read_values(text: [u8], from: Size, to: Size) -> Values? {
  var found = Lines.of(text, from, to)
  if not are_all_short_numbers(found.starts, found.widths) {
    var kept: Size = 0
    for at in 0..found.widths.size {
      line = text[found.starts[at]..found.starts[at + 1] - 1]
      if 0 < line.size == found.widths[at] {
        found.move_number(at, kept)
      } else {
        content = sample.content_of(line) else continue
        if not found.set_number(kept, content) { return none }
      }

      kept += 1
    }

    found.digits.truncate(kept)
  }

  scale = try exact.align(edit found.digits, found.exponents[..found.digits.size])
  Values { scale, values: take found.digits }
}

simd fn are_all_short_numbers(starts: [u32], widths: [u8]) -> Bool {
  require starts.size == widths.size + 1

  var others: u32 = 0
  for at, width in widths {
    others |= u32(width == 0) | ((starts[at + 1] -% starts[at] -% 1) ^ u32(width))
  }

  others == 0
}
