// Helps vector loops to read text eight bytes at a time. A word's first byte is its lowest.

// The words in an AVX-512 vector.
pub const row = 8
pub type Row = [u64; row]

pub const each_byte: u64 = 0x0101_0101_0101_0101

// A place that's outside the text gives junk, which the caller has to mask.
pub inline fn gather(text: [u8], places: [Int; row]) -> Row {
  require text.size >= 8

  var words = [u64(0); row]
  for k in 0..row {
    words[k] = text.load_le64(min(max(places[k], 0), text.size - 8))
  }

  words
}

// A mask for this many of a word's bytes, or for none or all of them if that's not from 0 to 8.
pub inline fn first_bytes(count: Int) -> u64 {
  if count >= 8 { u64.max_value() } else { ~(u64.max_value() <<% ((max(count, 0) & 7) << 3)) }
}
