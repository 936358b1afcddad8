// Reads the numbers at the ends of many lines at once.
import masks
import cpu/simd
import cpu/simd512
import ./decimal
import ./words { Row, each_byte, row }

// Whole words are read around a line, so there have to be this many bytes before and after it.
pub const margin = 16

// Line i starts at starts[i], and its LF is just before starts[i + 1]. If it ends with a number of
// up to seven digits, that's digits[i] × 10^exponents[i], and leads[i] counts the bytes before it,
// which may make it part of something else. Otherwise leads[i] is -1. After `count`, the lists have
// junk to fill their last row.
pub data Lines {
  count: Size,
  starts: List<u32>,
  digits: List<Int> = [],
  exponents: List<i16> = [],
  leads: List<i32> = [],
}

// text[from..to] has to be whole lines, each with its LF.
pub simd fn Lines.of(text: [u8], from: Size, to: Size) -> Lines {
  require margin <= from <= to <= text.size - margin, text.size < 1 << 31

  simd512.enable()
  simd.enable_gathers()
  var starts = find_starts(text, from, to)
  count = starts.size - 1
  starts.grow_by(row, u32(to))

  // One long loop would leave the processor waiting on each row in turn.
  var digits = List<Int>(), exponents = List<i16>(), leads = List<i32>()
  digits.reserve_exact(count + row)
  for at in 0..count by row {
    next_starts = starts[at + 1..at + 1 + row]
    var places = [0; row], endings = [0; row]
    for k in 0..row { places[k] = Int(next_starts[k]) - 9 }
    gathered = words.gather(text, places)
    for k in 0..row { endings[k] = Int.wrap(gathered[k]) }
    digits.extend(endings)
  }

  exponents.reserve_exact(count + row)
  leads.reserve_exact(count + row)
  for at in 0..count by row {
    nine = starts[at..at + row + 1]
    edit row_digits = digits[at..at + row]
    var endings = [u64(0); row], row_exponents = [i16(0); row], row_leads = [i32(0); row]
    for k in 0..row { endings[k] = u64.wrap(row_digits[k]) }
    found = read_endings(endings)
    for k in 0..row {
      lead = Int(nine[k + 1]) - Int(nine[k]) - 1 -% found.widths[k]
      row_leads[k] = i32.wrap(if found.widths[k] == 0 { -1 } else { lead })
      row_exponents[k] = i16.wrap(found.exponents[k])
    }

    for k in 0..row { row_digits[k] = found.digits[k] }
    exponents.extend(row_exponents)
    leads.extend(row_leads)
  }

  Lines { count, starts, digits, exponents, leads }
}

pub fn Lines.line(self, text: [u8], at: Size) -> [u8] { text[@starts[at]..@starts[at + 1] - 1] }

const window = 1024

inline fn find_starts(text: [u8], from: Size, to: Size) -> List<u32> {
  require from <= to <= text.size < 1 << 31

  var starts: List<u32> = [u32(from)], found = [u32(0); window + 4], at = from
  starts.reserve((to - from) / 4)
  while at + 64 <= to {
    window_end = min(at + window, to)
    var count: Size = 0
    while at + 64 <= window_end {
      var ends = masks.bitmask_x64(k => text[at + k] == '\n'), next = count
      count += ends.count_ones()

      // Taking four at a time, even if some are junk, leaves fewer branches to guess.
      while ends != 0 {
        edit four = found[next..next + 4]
        for k in 0..4 {
          four[k] = u32.wrap(at + 1 + masks.first_set_bit(ends))
          ends = masks.clear_first_set_bit(ends)
        }

        next += 4
      }

      at += 64
    }

    starts.extend(found[..count])
  }

  for end in at..to {
    if text[end] == '\n' { starts.push(u32(end + 1)) }
  }

  starts
}

// A width counts a number's characters and any CR after it, and is 0 if there's no number.
data Endings { digits: [Int; row], exponents: [Int; row], widths: [Int; row] }

// Each word has a line's last eight bytes.
inline fn read_endings(endings: Row) -> Endings {
  var decimals = [u64(0); row], signs = [0; row], exponents = [0; row], widths = [0; row]
  for k in 0..row {
    // With the last character lowest, borrows run back along the line.
    reversed = endings[k].swap_bytes()
    has_cr = (reversed & 0xff) == '\r'
    var bytes = (if has_cr { reversed >> 8 } else { reversed }) ^ (each_byte * '0')

    // If the last digits follow a point, drop it by moving down all that's before it.
    last = digits_mask(bytes)
    has_point = is_next(bytes, last, '.')
    if has_point { bytes = (bytes & last) | ((bytes >> 8) & ~last) }

    all = digits_mask(bytes)
    signs[k] = if is_next(bytes, all, '-') { -1 } else { 0 }
    decimals[k] = bytes & all
    exponents[k] = if has_point { -(last & each_byte).count_ones() } else { 0 }
    widths[k] = (all & each_byte).count_ones() -% signs[k]
    widths[k] = if has_point { widths[k] +% 1 } else { widths[k] }
    widths[k] = if has_cr { widths[k] +% 1 } else { widths[k] }
    widths[k] = if all == 0 { 0 } else { widths[k] }
  }

  var digits = join_digits(decimals)
  for k in 0..row { digits[k] = (digits[k] ^ signs[k]) -% signs[k] }
  Endings { digits, exponents, widths }
}

// A mask for the lowest bytes, up to seven of them, that are all below 10.
inline fn digits_mask(bytes: u64) -> u64 {
  too_large = (((bytes & (each_byte * 0x7f)) +% each_byte * 0x76) | bytes) & (each_byte * 0x80)
  stops = too_large | (1 << 63)
  ((stops -% 1) & ~stops) >> 7
}

// Whether the byte just above a mask's was this character.
inline fn is_next(bytes: u64, mask: u64, character: u8) -> Bool {
  ((bytes ^ (each_byte * (character ^ '0'))) & ((mask <<% 8) | 0xff) & ~mask) == 0
}

// Each byte is a digit, with the last one lowest.
inline fn join_digits(decimals: Row) -> [Int; row] {
  var ones = [u8(0); 8 * row]
  var twos = [i16(0); 4 * row]
  var fours = [i32(0); 2 * row]
  var joined = [0; row]
  for k in 0..row {
    for byte in 0..8 { ones[8 * k + byte] = u8.wrap(decimals[k] >> (8 * byte)) }
  }

  for k in 0..4 * row { twos[k] = i16(ones[2 * k]) + i16(ones[2 * k + 1]) * 10 }
  for k in 0..2 * row { fours[k] = i32(twos[2 * k]) + i32(twos[2 * k + 1]) * 100 }
  for k in 0..row {
    joined[k] = Int(u32.wrap(fours[2 * k])) + Int(u32.wrap(fours[2 * k + 1])) * 10_000
  }

  joined
}

// Makes a number of any form the one at this place. Returns false if it isn't a number, or has too
// many digits to be exact.
pub fn Lines.set_number(edit self, at: Size, text: [u8]) -> Bool {
  number = parse_plain(text) else decimal.parse(text) else return false
  if number.digits.abs() > decimal.max_total { return false }
  (@digits[at], @exponents[at]) = (Int(number.digits), i16(number.exponent))
  true
}

// Reads up to 18 digits, with a point among them or not.
fn parse_plain(text: [u8]) -> decimal.Number? {
  if text.size > decimal.total_digits { return none }

  var digits = 0, point: Size? = none
  for at, byte in text {
    if byte.is_digit() {
      digits = digits * 10 + Int(byte - '0')
    } else if byte == '.' and point is none and text.size > 1 {
      point = at
    } else {
      return none
    }
  }

  if text.is_empty() { return none }
  decimal.Number { digits, exponent: point.map(at => at + 1 - text.size) else 0 }
}

// Moves a line's number to an earlier place, over those of lines that had none.
pub inline fn Lines.move_number(edit self, from: Size, to: Size) {
  (@digits[to], @exponents[to]) = (@digits[from], @exponents[from])
}
