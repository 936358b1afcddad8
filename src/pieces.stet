// Reads a piece of a file into whole numbers. It returns none for whatever is unusual, such as a
// mistake or a value that has to be rounded, and leaves that to sample.stet.
import ./exact { Scale }
import ./ids { Id, first_bytes, padded_word }
import ./lines { Lines }
import ./sample { separators }

pub data Values { scale: Scale, values: List<Int> }

// Reads text[from..to], which has a value on each line.
pub fn read_values(text: [u8], from: Size, to: Size) -> Values? {
  var found = Lines.of(text, from, to)
  if not are_all_short_numbers(found.starts, found.widths) {
    var kept: Size = 0
    for at in 0..found.widths.size {
      line = text[found.starts[at]..found.starts[at + 1] - 1]
      if 0 < line.size == found.widths[at] {
        found.move_number(at, kept)
      } else {
        content = sample.content_of(line) else continue
        if not found.set_number(kept, content) { return none }
      }

      kept += 1
    }

    found.digits.truncate(kept)
  }

  scale = try exact.align(edit found.digits, found.exponents[..found.digits.size])
  Values { scale, values: take found.digits }
}

simd fn are_all_short_numbers(starts: [u32], widths: [u8]) -> Bool {
  require starts.size == widths.size + 1

  var others: u32 = 0
  for at, width in widths {
    others |= u32(width == 0) | ((starts[at + 1] -% starts[at] -% 1) ^ u32(width))
  }

  others == 0
}

// Lines in a row that have the same id are a run. Each run has an id, a sum and a size.
pub data Runs { scale: Scale, ids: List<Id>, sums: List<Int>, sizes: List<u32> }

// Reads text[from..to], which has an id and a value on each line.
pub simd fn read_runs(text: [u8], from: Size, to: Size) -> Runs? {
  var found = Lines.of(text, from, to), ids = List<Id>(), sizes = List<u32>(), kept: Size = 0
  var last = Key {}
  for at in 0..found.widths.size {
    (start, end) = (Int(found.starts[at]), Int(found.starts[at + 1]) - 1)
    var key = Key(text, start, end - found.widths[at] - start - 1)
    is_short = found.widths[at] > 0 and key.size > 0 and separators.has(text[start + key.size])
    if is_short and key.is_same(last, text) {
      if kept < at { found.move_number(at, kept) }
      kept += 1
      continue
    }

    if is_short and key.is_plain(text) {
      if kept < at { found.move_number(at, kept) }
    } else {
      line = text[start..end]
      (id, value) = try sample.split_id(sample.content_of(line) else continue)
      if not found.set_number(kept, value) { return none }
      key = Key(text, end - line.trim_start().size, id.size)
      if key.is_same(last, text) {
        kept += 1
        continue
      }
    }

    ids.push(Id(text, key.start, key.size))
    sizes.push(u32(kept))
    (last, kept) = (key, kept + 1)
  }

  scale = try exact.align(edit found.digits[..kept], found.exponents[..kept])
  var sums = take found.digits
  for run in 0..ids.size {
    (first, end) = (Int(sizes[run]), if run + 1 < ids.size { Int(sizes[run + 1]) } else { kept })
    var sum = sums[first]
    for value in sums[first + 1..end] { sum +%= value }
    (sums[run], sizes[run]) = (sum, u32(end - first))
  }

  sums.truncate(ids.size)
  Runs { scale, ids, sums, sizes }
}

// What may be an id, with its first two words at hand.
data Key { start: Int = 0, size: Int = 0, first: u64 = 0, second: u64 = 0 }

inline fn Key.new(text: [u8], start: Int, size: Int) -> Key {
  Key {
    start,
    size,
    first: padded_word(text, start, size),
    second: padded_word(text, start + 8, size - 8),
  }
}

inline fn Key.is_same(self, other: Key, text: [u8]) -> Bool {
  @size == other.size
    and ((@first ^ other.first) | (@second ^ other.second)) == 0
    and (@size <= 16 or text[@start..@start + @size] == text[other.start..other.start + @size])
}

const each_byte: u64 = 0x0101_0101_0101_0101

// Whether no byte is a comma or comes before it in ASCII, as spaces and # do.
inline fn Key.is_plain(self, text: [u8]) -> Bool {
  var low: u64 = 0
  for at in 0..@size by 8 {
    word = text.load_le64(@start + at)
    low |= (word -% each_byte * (',' + 1)) & ~word & first_bytes[min(@size - at, 8)]
  }

  (low & (each_byte * 0x80)) == 0
}
