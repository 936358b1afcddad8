// Works out ahead of time what each fall of the coins would keep of a tile of values.
//
// Four coins are a quad, which can fall in 16 ways. Four quads are a group, and a random word has
// four groups: the low and the high four bits of each byte, in its low and then its high half. A
// table has one byte of each of a group's 64 sums, so that it's as large as a vector.
part proofs/tables

import cpu/simd512
import ./decimal { max_total }
import ./magnitudes { magnitude }
import ./model { Generator }

pub const groups_per_word = 4

// A tile's tables fit in the first-level cache.
pub const tile_words = 32
pub const tile_size = 64 * tile_words

// Entry 16 × quad + way is for that quad's heads being the bits of `way`.
pub type Table = [u8; 64]

pub data Patch {
  entries: Table,
  word: Int where 0 <= it < tile_words,
  group: Int where 0 <= it < groups_per_word,
}

// A trial keeps `least`, and `center` for each head, and the entries for how its quads fell. That
// leaves little in the entries. Every group has tables for their two `low` bytes, and `high` lists
// the groups that need a third, a fourth and so on.
pub data Lookups {
  low: [[[Table; 2]; groups_per_word]; tile_words] = [[[[0; 64]; 2]; groups_per_word]; tile_words],
  high: List<List<Patch>> = [],
  center: Int = 0,
  least: Int = 0,
}

// A trial's places in a group's table, one in each byte, if its coins are the bits of `word`.
pub spec fn fall_of(word: u64, group: Int) -> u32 {
  opaque

  require 0 <= group < groups_per_word

  half = u32.wrap(if group < 2 { word } else { word >> 32 })
  ((half >> (4 * (group % 2))) & 0x0f0f_0f0f) | 0x3020_1000
}

pub spec fn look_up(entries: Table, fall: u32) -> Int {
  opaque

  claim 0 <= result <= 4 * 255

  entries[fall & 63]
    + entries[(fall >> 8) & 63]
    + entries[(fall >> 16) & 63]
    + entries[(fall >> 24) & 63]
}

// What a trial finds in one of the low bytes' tables, for its first so many groups.
pub spec fn Lookups.low_sum(self, coins: Generator, byte: Int, groups: Int) -> Int {
  require 0 <= byte < 2, groups <= groups_per_word * tile_words
  claim 0 <= result <= 4 * 255 * max(groups, 0)

  if groups <= 0 { return 0 }
  (word, group) = ((groups - 1) / groups_per_word, (groups - 1) % groups_per_word)
  @low_sum(coins, byte, groups - 1)
    + look_up(@low[word][group][byte], fall_of(coins.after(word).word(), group))
}

pub spec fn patch_sum(patches: [Patch], coins: Generator) -> Int {
  claim 0 <= result <= 4 * 255 * patches.size

  patch = patches.last() else return 0
  patch_sum(patches[..patches.size - 1], coins)
    + look_up(patch.entries, fall_of(coins.after(patch.word).word(), patch.group))
}

// What a trial finds in the first so many high bytes' tables.
pub spec fn Lookups.high_sum(self, coins: Generator, bytes: Int) -> Int {
  if bytes <= 0 { return 0 }
  @high_sum(coins, bytes - 1) + patch_sum(@patches(bytes - 1), coins) * (1 << (8 + 8 * bytes))
}

// Whatever its coins are, a trial finds the sum of its heads.
pub proof fn tables_give_the_sum(lookups: Lookups, values: [Int], coins: Generator) {
  spec groups = groups_per_word * values.size.ceil_div(64)

  require lookups.are_for(values)

  claim values.size <= tile_size
    and coins.sum_heads(values)
      == lookups.least
        + lookups.center * coins.count_heads(values.size)
        + lookups.low_sum(coins, 0, groups)
        + lookups.low_sum(coins, 1, groups) * 256
        + lookups.high_sum(coins, lookups.high.size)

  offsets = Offsets { values, center: lookups.center }
  low_tables_add_up(lookups, offsets, coins, 0, groups)
  low_tables_add_up(lookups, offsets, coins, 1, groups)
  high_tables_add_up(lookups, offsets, coins, groups)
  bytes_add_up(offsets, coins, groups)
  words_add_up(offsets, coins, values.size.ceil_div(64))
  coins_add_up(offsets, coins, 64 * values.size.ceil_div(64))
}

pub simd fn Lookups.of(values: [Int]) -> Lookups {
  require 0 < values.size <= tile_size
  proved require magnitude(values) <= max_total
  claim result.are_for(values)

  simd512.enable()
  var lookups = Lookups {}, least = 0, offsets = [0; tile_size]
  center = magnitudes.add_up(values) / values.size
  spec plain = Offsets { values, center }
  proof offsets_fit(plain)
  for at, value in values {
    invariant least == plain.least(at)

    proof least_fits(plain, at + 1)
    offsets[at] = value -% center
    least +%= min(offsets[at], 0)
  }

  (lookups.center, lookups.least) = (center, least)
  for word in 0..values.size.ceil_div(64) {
    for group in 0..groups_per_word {
      // Each earlier group has its low tables, and a patch for each high byte that it uses.
      invariant lookups.has_groups(plain, groups_per_word * word + group)

      (sums, used) = sum_quads(offsets, word, group, proof_only(plain))
      lookups.add_group(word, group, sums, used, proof_only(plain))
    }
  }

  lookups
}

// Returns a group's entries, and a number that's as wide as any of them.
inline fn sum_quads(
  offsets: [Int; tile_size],
  word: Int,
  group: Int,
  plain: ProofOnly<Offsets>,
) -> ([[Int; 16]; 4], Int) {
  require 0 <= word < tile_words, 0 <= group < groups_per_word
  proved require plain.fit() and every at in 0..tile_size { offsets[at] == plain.get(at) }
  claim plain.has_entries(groups_per_word * word + group, result.0, result.1, 4)

  var sums = [[0; 16]; 4], used = 0
  for quad in 0..4 {
    invariant plain.has_entries(groups_per_word * word + group, sums, used, quad)
    invariant every later in quad..4 { sums[later] == [0; 16] }

    first_bit = 32 * (group / 2) + 4 * (group % 2) + 8 * quad
    spec (last, before) = (64 * word + 63 - first_bit, sums)
    var lowest = 0, highest = 0
    for coin in 0..4 {
      invariant lowest == plain.lowest(last, coin) and highest == plain.highest(last, coin)
      invariant every other in 0..4 { other == quad or sums[other] == before[other] }

      proof quad_fits(plain, last, coin + 1)
      offset = offsets[64 * word + 63 - first_bit - coin]
      lowest +%= min(offset, 0)
      highest +%= max(offset, 0)
      for way in 0..16 {
        invariant every each in 0..16 {
          sums[quad][each] == plain.kept(last, each, coin + Int(each < way))
        }

        sums[quad][way] +%= if ((way >> coin) & 1) != 0 { offset } else { 0 }
      }
    }

    proof quad_fits(plain, last, 4)
    for way in 0..16 {
      invariant every each in 0..16 {
        sums[quad][each] == plain.kept(last, each, 4) - if each < way { lowest } else { 0 }
      }

      sums[quad][way] -%= lowest
    }

    used |= highest -% lowest
  }

  (sums, used)
}

inline fn Lookups.add_group(
  edit self,
  word: Int,
  group: Int,
  sums: [[Int; 16]; 4],
  used: Int,
  plain: ProofOnly<Offsets>,
) {
  require 0 <= word < tile_words, 0 <= group < groups_per_word
  spec number = groups_per_word * word + group
  proved require @has_groups(plain, number) and plain.has_entries(number, sums, used, 4)
  claim @has_groups(plain, number + 1) and @center == old @center and @least == old @least

  for byte in 0..2 { @low[word][group][byte] = table_of(sums, byte) }
  spec with_low = self
  for byte in 2..used.bit_width().ceil_div(8) {
    invariant @low == with_low.low
      and @center == old @center
      and @least == old @least
      and @high.size <= 6
    invariant every high in 0..6 {
      plain.are_patches(@patches(high), high + 2, number + Int(high + 2 < byte))
    }

    @high.grow_to(byte - 1, [])
    patch = Patch { entries: table_of(sums, byte), word, group }
    @high[byte - 2].push(patch)

    prove plain.is_table(patch.entries, number, byte)
  }
}

inline fn table_of(sums: [[Int; 16]; 4], byte: Int) -> Table {
  require 0 <= byte < 8
  claim every at in 0..64 { result[at] == byte_at(sums[at / 16][at % 16], byte) }

  var entries = [u8(0); 64]
  for quad in 0..4 {
    for way in 0..16 {
      entries[16 * quad + way] = u8.wrap(sums[quad][way] >> (8 * byte))
    }
  }

  entries
}
