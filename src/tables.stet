// Works out ahead of time what each fall of the coins would keep of a tile of values.
//
// Four coins are a quad, which can fall in 16 ways. Four quads are a group, and a random word has
// four groups: the low and the high four bits of each byte, in its low and then its high half. A
// table has one byte of each of a group's 64 sums, so that it's as large as a vector.
import cpu/simd512

pub const groups_per_word = 4

// A tile's tables fit in the first-level cache.
pub const tile_words = 32
pub const tile_size = 64 * tile_words

// Entry 16 × quad + way is for that quad's heads being the bits of `way`.
pub type Table = [u8; 64]

pub data Patch {
  entries: Table,
  word: Int where 0 <= it < tile_words,
  group: Int where 0 <= it < groups_per_word,
}

// A trial keeps `least`, and `center` for each head, and the entries for how its quads fell. That
// leaves little in the entries. Every group has tables for their two `low` bytes, and `high` lists
// the groups that need a third, a fourth and so on.
pub data Lookups {
  low: [[[Table; 2]; groups_per_word]; tile_words] = [[[[0; 64]; 2]; groups_per_word]; tile_words],
  high: List<List<Patch>> = [],
  center: Int = 0,
  least: Int = 0,
}

// The values' magnitudes have to add up to less than 2^62.
pub simd fn Lookups.of(values: [Int]) -> Lookups {
  require 0 < values.size <= tile_size

  simd512.enable()
  var lookups = Lookups {}, total = 0, least = 0, offsets = [0; tile_size]
  for value in values { total +%= value }
  center = total / values.size
  for at, value in values {
    offsets[at] = value -% center
    least +%= min(offsets[at], 0)
  }

  (lookups.center, lookups.least) = (center, least)
  for word in 0..values.size.ceil_div(64) {
    for group in 0..groups_per_word {
      var sums = [[0; 16]; 4], used = 0
      for quad in 0..4 {
        first_bit = 32 * (group / 2) + 4 * (group % 2) + 8 * quad
        var lowest = 0, highest = 0
        for coin in 0..4 {
          offset = offsets[64 * word + 63 - first_bit - coin]
          lowest +%= min(offset, 0)
          highest +%= max(offset, 0)
          for way in 0..16 {
            sums[quad][way] +%= if ((way >> coin) & 1) != 0 { offset } else { 0 }
          }
        }

        for way in 0..16 { sums[quad][way] -%= lowest }
        used |= highest -% lowest
      }

      for byte in 0..2 { lookups.low[word][group][byte] = table_of(sums, byte) }
      for byte in 2..used.bit_width().ceil_div(8) {
        lookups.high.grow_to(byte - 1, [])
        lookups.high[byte - 2].push(Patch { entries: table_of(sums, byte), word, group })
      }
    }
  }

  lookups
}

inline fn table_of(sums: [[Int; 16]; 4], byte: Int) -> Table {
  require 0 <= byte < 8

  var entries = [u8(0); 64]
  for quad in 0..4 {
    for way in 0..16 {
      entries[16 * quad + way] = u8.wrap(sums[quad][way] >> (8 * byte))
    }
  }

  entries
}
