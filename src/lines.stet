// Reads the numbers at the ends of many lines at once.
import masks
import cpu/simd512
import ./decimal

// Whole words are read around a line, so there have to be this many bytes before and after it.
pub const margin = 16

// Line i starts at starts[i], and its LF is just before starts[i + 1]. If it ends with a number of
// up to eight characters, that's digits[i] × 10^exponents[i], and widths[i] counts its characters
// and any CR. Otherwise widths[i] is 0. What comes before the number may make it part of something
// else.
pub data Lines { starts: List<u32>, digits: List<Int>, exponents: List<i16>, widths: List<u8> }

// text[from..to] has to be whole lines, each with its LF.
pub simd fn Lines.of(text: [u8], from: Size, to: Size) -> Lines {
  require margin <= from <= to <= text.size - margin, text.size < 1 << 32

  simd512.enable()
  starts = find_starts(text, from, to)
  count = starts.size - 1
  var digits = List.filled_by(count, at => Int.wrap(text.load_le64(Int(starts[at + 1]) - 9)))
  var exponents = List.filled(count, i16(0)), widths = List.filled(count, u8(0))
  read_endings(edit digits, edit exponents, edit widths)
  Lines { starts, digits, exponents, widths }
}

inline fn find_starts(text: [u8], from: Size, to: Size) -> List<u32> {
  require from <= to <= text.size < 1 << 32

  lines = text[from..to]
  var starts = List.filled(lines.count(byte => byte == '\n') + 4, u32(from))
  var found: Size = 1
  var at = from
  while at + 64 <= to {
    var ends = masks.bitmask_x64(k => text[at + k] == '\n')
    found_after = found + ends.count_ones()

    // Taking four at a time, even if some are junk, leaves fewer branches to guess.
    while found < found_after {
      edit four = starts[found..found + 4]
      for k in 0..4 {
        four[k] = u32.wrap(at + 1 + masks.first_set_bit(ends))
        ends = masks.clear_first_set_bit(ends)
      }

      found += 4
    }

    (found, at) = (found_after, at + 64)
  }

  starts.truncate(found)
  for end in at..to {
    if text[end] == '\n' { starts.push(u32(end + 1)) }
  }

  starts
}

const each_byte: u64 = 0x0101_0101_0101_0101

// `digits` starts out with each line's last eight bytes, the last of them on top.
inline fn read_endings(edit digits: [Int], edit exponents: [i16], edit widths: [u8]) {
  require digits.size == exponents.size == widths.size

  for at in 0..digits.size {
    ending = u64.wrap(digits[at])
    has_cr = ending >> 56 == '\r'
    var bytes = (if has_cr { ending <<% 8 } else { ending }) ^ (each_byte * '0')

    // If the last digits follow a point, drop it by moving up all that's before it.
    last_bits = digit_bits(bytes)
    has_point = shifted_up(bytes, last_bits) >> 56 == ('.' ^ '0')
    earlier = shifted_down(u64.max_value(), last_bits)
    if has_point {
      bytes = (bytes & ~earlier) | (((bytes <<% 8) | 0xff) & earlier)
    }

    bits = digit_bits(bytes)
    is_negative = shifted_up(bytes, bits) >> 56 == ('-' ^ '0')
    value = Int.wrap(join_digits(bytes & ~shifted_down(u64.max_value(), bits)))
    width = (bits >> 3) + Int(has_point) + Int(is_negative) + Int(has_cr)
    digits[at] = if is_negative { 0 -% value } else { value }
    exponents[at] = i16.wrap(if has_point { -(last_bits >> 3) } else { 0 })
    widths[at] = u8.wrap(if bits == 0 { 0 } else { width })
  }
}

// Eight times the count of bytes on top that are below 10.
inline fn digit_bits(bytes: u64) -> Int {
  ((((bytes & (each_byte * 0x7f)) +% each_byte * 0x76) | bytes)
    & (each_byte * 0x80)).leading_zeros()
}

inline fn shifted_up(word: u64, bits: Int) -> u64 {
  if 0 <= bits < 64 { word <<% bits } else { 0 }
}

inline fn shifted_down(word: u64, bits: Int) -> u64 {
  if 0 <= bits < 64 { word >> bits } else { 0 }
}

// Each byte is a digit, with the first one lowest.
inline fn join_digits(bytes: u64) -> u64 {
  twos = (bytes *% 10 +% (bytes >> 8)) & 0x00ff_00ff_00ff_00ff
  fours = (twos *% 100 +% (twos >> 16)) & 0x0000_ffff_0000_ffff
  (fours & 0xffff_ffff) *% 10_000 +% (fours >> 32)
}

// Makes a number of any form the one at this place. Returns false if it isn't a number, or has too
// many digits to be exact.
pub fn Lines.set_number(edit self, at: Size, text: [u8]) -> Bool {
  number = parse_plain(text) else decimal.parse(text) else return false
  if number.digits.abs() > decimal.max_total { return false }
  (@digits[at], @exponents[at]) = (Int(number.digits), i16(number.exponent))
  true
}

// Reads up to 18 digits, with a point among them or not.
fn parse_plain(text: [u8]) -> decimal.Number? {
  if text.size > decimal.total_digits { return none }

  var digits = 0, point: Size? = none
  for at, byte in text {
    if byte.is_digit() {
      digits = digits * 10 + Int(byte - '0')
    } else if byte == '.' and point is none and text.size > 1 {
      point = at
    } else {
      return none
    }
  }

  if text.is_empty() { return none }
  decimal.Number { digits, exponent: point.map(at => at + 1 - text.size) else 0 }
}

// Moves a line's number to an earlier place, over those of lines that had none.
pub inline fn Lines.move_number(edit self, from: Size, to: Size) {
  (@digits[to], @exponents[to]) = (@digits[from], @exponents[from])
}
