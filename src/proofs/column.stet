// Lemmas about the bits of a block. A field is some adjacent bits, with the lowest first.
part of column

spec fn is_set(bytes: [u8], bit: Int) -> Bool { low_bits.bit_at(bytes, bit) == 1 }

spec fn fits(offset: u64, width: Int) -> Bool { offset <= low_bits.low_mask(width) }

spec fn field_at(bytes: [u8], bit: Int, width: Int) -> u64 {
  opaque

  claim fits(result, width)

  low_bits.word_at(bytes, bit) & low_bits.low_mask(width)
}

proof fn masked_bit(word: u64, width: Int, k: Int) {
  require 0 <= k < 64, 0 <= width <= 64
  claim has_bit(word & low_bits.low_mask(width), k) == (k < width and has_bit(word, k)) by bits
}

proof fn field_bit(bytes: [u8], bit: Int, width: Int, k: Int) {
  require 0 <= k < 64, 0 <= width <= 64
  claim has_bit(field_at(bytes, bit, width), k) == (k < width and is_set(bytes, bit + k))

  masked_bit(low_bits.word_at(bytes, bit), width, k)
  low_bits.bit_is_in_word(bytes, bit, k)
}

proof fn high_bit_is_clear(offset: u64, width: Int, k: Int) {
  require 0 <= width <= 64, 0 <= k < 64
  claim if fits(offset, width) and k >= width { not has_bit(offset, k) } by bits
}

proof fn field_is(bytes: [u8], bit: Int, width: Int, offset: u64) {
  require 0 <= width <= 64, fits(offset, width)
  require every k in 0..width { has_bit(offset, k) == is_set(bytes, bit + k) }
  claim field_at(bytes, bit, width) == offset

  prove every k in 0..64 {
    has_bit(field_at(bytes, bit, width), k) == has_bit(offset, k)
  } by {
    field_bit(bytes, bit, width, k)
    high_bit_is_clear(offset, width, k)
  }
}

proof fn same_field(a: [u8], b: [u8], bit: Int, width: Int) {
  require 0 <= width <= 64, every at in bit..bit + width { is_set(a, at) == is_set(b, at) }
  claim field_at(a, bit, width) == field_at(b, bit, width)

  prove every k in 0..width { has_bit(field_at(a, bit, width), k) == is_set(b, bit + k) } by {
    field_bit(a, bit, width, k)
  }

  field_is(b, bit, width, field_at(a, bit, width))
}

// Whether the field is inside the eight bytes from the one where it starts.
spec fn is_in_word(bytes: [u8], bit: Int, width: Int) -> Bool {
  0 <= bit and 0 <= width and bit % 8 + width <= 64 and bit / 8 + 8 <= bytes.size
}

proof fn loaded_field(bytes: [u8], bit: Int, width: Int) {
  require is_in_word(bytes, bit, width)
  claim field_at(bytes, bit, width)
    == (bytes.load_le64(bit / 8) >> (bit % 8)) & low_bits.low_mask(width)

  word = bytes.load_le64(bit / 8) >> (bit % 8)
  low_bits.shifted_load_matches(bytes, bit)

  field_is(bytes, bit, width, word & low_bits.low_mask(width))
}

// Whether `after` is `before`, with a word in place of the 64 bits from `first` on.
spec fn is_stored(before: [u8], after: [u8], first: Int, word: u64) -> Bool {
  every bit in 0..8 * after.size {
    is_set(after, bit)
      == if first <= bit < first + 64 { has_bit(word, bit - first) } else { is_set(before, bit) }
  }
}

proof fn stored_word(before: [u8], after: [u8], at: Int, word: u64) {
  require before.size == after.size, has_le64(after, at, word)
  require every other in 0..after.size { at <= other < at + 8 or after[other] == before[other] }
  claim is_stored(before, after, 8 * at, word)
  claim field_at(after, 8 * at, 64) == word

  low_bits.stored_word_matches(word, after, at)
  field_is(after, 8 * at, 64, word)
}

// Whether `pending` has the bits before `bit` in its byte, and no others.
spec fn is_pending(pending: u64, bytes: [u8], bit: Int) -> Bool {
  every k in 0..64 {
    has_bit(pending, k) == (k < bit % 8 and is_set(bytes, bit - bit % 8 + k))
  }
}

proof fn appended_field(before: [u8], after: [u8], bit: Int, width: Int, pending: u64, field: u64) {
  require is_in_word(after, bit, width), width <= max_packed_width, fits(field, width)
  require is_pending(pending, before, bit)

  spec word = pending | (field <<% (bit % 8))

  require is_stored(before, after, bit - bit % 8, word)

  claim every earlier in 0..bit { is_set(after, earlier) == is_set(before, earlier) }
  claim field_at(after, bit, width) == field
  claim is_pending(word >> ((bit % 8 + width) & 56), after, bit + width)

  prove every k in width..64 { not has_bit(field, k) } by { high_bit_is_clear(field, width, k) }

  field_is(after, bit, width, field)
}

proof fn joined_offsets(first: u64, second: u64, width: Int) {
  require 0 <= width <= 32, fits(first, width), fits(second, width)
  claim fits(first | (second <<% width), 2 * width) by bits
}

proof fn split_field(bytes: [u8], bit: Int, width: Int, first: u64, second: u64) {
  require 0 <= width <= 32, fits(first, width), fits(second, width)
  require field_at(bytes, bit, 2 * width) == first | (second <<% width)
  claim field_at(bytes, bit, width) == first and field_at(bytes, bit + width, width) == second

  prove every k in 0..width { has_bit(first, k) == is_set(bytes, bit + k) } by {
    field_bit(bytes, bit, 2 * width, k)
  }

  prove every k in 0..width { has_bit(second, k) == is_set(bytes, bit + width + k) } by {
    field_bit(bytes, bit, 2 * width, k + width)
    high_bit_is_clear(first, width, k + width)
  }

  field_is(bytes, bit + width, width, second)
}

// An addition that fits a field carries nothing out of it.
proof fn no_carry(word: u64, shift: Int, width: Int, amount: u64) {
  spec mask = low_bits.low_mask(width)
  spec sum = ((word >> shift) & mask) +% amount

  require 0 <= shift < 8, 0 <= width, shift + width <= 64, fits(sum, width)

  claim word +% (amount <<% shift) == (word & ~(mask <<% shift)) | (sum <<% shift)
}

proof fn replaced_bit(word: u64, shift: Int, width: Int, field: u64, k: Int) {
  require 0 <= shift < 8, 0 <= width, shift + width <= 64, 0 <= k < 64, fits(field, width)
  claim has_bit((word & ~(low_bits.low_mask(width) <<% shift)) | (field <<% shift), k)
    == if shift <= k < shift + width { has_bit(field, k - shift) } else { has_bit(word, k) } by bits
}

proof fn added_to_field(before: [u8], after: [u8], bit: Int, width: Int, amount: u64) {
  require is_in_word(before, bit, width), before.size == after.size

  spec word = before.load_le64(bit / 8)
  spec sum = field_at(before, bit, width) +% amount

  require fits(sum, width), is_stored(before, after, bit - bit % 8, word +% (amount <<% (bit % 8)))

  claim field_at(after, bit, width) == sum
  claim every other in 0..8 * after.size {
    bit <= other < bit + width or is_set(after, other) == is_set(before, other)
  }

  loaded_field(before, bit, width)
  low_bits.load_matches(before, bit / 8)
  no_carry(word, bit % 8, width, amount)
  prove every k in 0..width { has_bit(sum, k) == is_set(after, bit + k) } by {
    replaced_bit(word, bit % 8, width, sum, bit % 8 + k)
  }

  field_is(after, bit, width, sum)
  prove every other in bit - bit % 8..bit - bit % 8 + 64 {
    bit <= other < bit + width or is_set(after, other) == is_set(before, other)
  } by {
    replaced_bit(word, bit % 8, width, sum, other - (bit - bit % 8))
  }
}
