// The vector loop that reweights, and that swaps pairs: each trial tosses a coin for each value,
// and keeps it on heads. A random word has the coins for 64 values, with the first in its top bit.
//
// The trials don't add the values one by one, but look up their sums (tables.stet). The tables for
// a tile of values serve many trials while they're in the cache.
import parallel
import cpu/simd512
import ./streams { Streams, Trials, halves, lanes }
import ./tables { Lookups, Table, groups_per_word, tile_size, tile_words }

// A trial needs four bytes of a vector, so a vector has twice as many trials as generators.
const row = 2 * lanes

// The cores work out the tables for this many values together, and then share out the trials.
const slab_size = 16 * tile_size
const rows_per_task = 8

// It isn't worth moving rows to another core to toss for fewer values than this in all.
const min_task_size = 64 * 1024

// How many heads a trial tossed, and the sum that it kept of each of n series of values.
pub data Heads<n> { count: Int, sums: [Int; n] }

// Tosses a coin for each of `size` places, which decides for the value there in every series.
// `unpack(series, start, edit values)` copies out a run of them. The additions aren't checked, so a
// series' magnitudes have to add up to less than 2^62.
pub fn toss<n>(
  trials: Trials,
  size: Size,
  unpack: pure fn(Size, Size, edit [Int]),
) -> List<Heads<n>> {
  var tossers = List.filled_by(trials.count.ceil_div(row), at => Tosser {
    early: Streams(trials, at * row),
    late: Streams(trials, at * row + lanes),
    counts: [0; row],
    sums: [[0; row]; n],
  })

  for slab_start in 0..size by slab_size {
    tiles = parallel.filled_by(min(size - slab_start, slab_size).ceil_div(tile_size), at => {
      start = slab_start + at * tile_size
      var tile = Tile { start, size: min(size - start, tile_size), lookups: [] }
      var values = [0; tile_size]
      for series in 0..n {
        unpack(series, start, edit values[..tile.size])
        tile.lookups.push(Lookups.of(values[..tile.size]))
      }

      tile
    })

    per_task = max(rows_per_task, min_task_size / tiles.sum(tile => tile.size))
    tossers.parallel_chunks(per_task, (_, edit task) => toss_tiles(tiles, edit task))
  }

  List.filled_by(trials.count, at => {
    var heads = Heads { count: tossers[at / row].counts[at % row], sums: [0; n] }
    for series in 0..n {
      heads.sums[series] = tossers[at / row].sums[series][at % row]
    }

    heads
  })
}

// A row of trials in progress.
data Tosser<n> { early: Streams, late: Streams, counts: [Int; row], sums: [[Int; row]; n] }

// `lookups` has an item for each series.
data Tile { start: Size, size: Int where 0 < it <= tile_size, lookups: List<Lookups> }

// How each group of a tile's coins fell, for one row of trials.
type Falls = [[[u32; row]; groups_per_word]; tile_words]

simd fn toss_tiles<n>(tiles: [Tile], edit tossers: [Tosser<n>]) {
  simd512.enable()
  var falls: Falls = [[[0; row]; groups_per_word]; tile_words]
  for tile in tiles { toss_tile(tile, edit tossers, edit falls) }
}

inline fn toss_tile<n>(tile: Tile, edit tossers: [Tosser<n>], edit falls: Falls) {
  require tile.lookups.size == n

  lookups = tile.lookups[..]
  words = (tile.size + 63) / 64
  var counters = [u64(0); tile_words]
  for word in 0..words { counters[word] = u64(tile.start / 64 + word + 1) }

  for edit tosser in tossers {
    var early = Streams.zeros(), late = Streams.zeros()
    early.copy_from(tosser.early)
    late.copy_from(tosser.late)

    var kept = [[[i32(0); row]; 2]; n], heads = [u32(0); row], coins = Coins {}
    for word in 0..words {
      coins = Coins.of(early.next(counters[word]), late.next(counters[word]))
      for k in 0..row { heads[k] +%= coins.count(k) }
      for group in 0..groups_per_word {
        fall = coins.fall(group)
        for k in 0..row { falls[word][group][k] = fall[k] }
        for series in 0..n {
          for byte in 0..2 {
            add_up(lookups[series].low[word][group][byte], fall, edit kept[series][byte])
          }
        }
      }
    }

    if tile.size % 64 != 0 {
      unused = coins.lowest(64 - tile.size % 64)
      for k in 0..row { heads[k] -%= unused.count(k) }
    }

    tosser.early.copy_from(early)
    tosser.late.copy_from(late)
    for k in 0..row { tosser.counts[k] +%= Int(heads[k]) }
    for series in 0..n {
      lookup = lookups[series]
      var total = [0; row], low = [i32(0); row]
      for k in 0..row { low[k] = kept[series][0][k] +% (kept[series][1][k] <<% 8) }
      for k in 0..row {
        total[k] = lookup.least +% lookup.center *% Int(heads[k]) +% Int(low[k])
      }

      for byte, patches in lookup.high {
        shift = 16 + 8 * byte
        var high = [i32(0); row]
        for patch in patches {
          add_up(patch.entries, falls[patch.word][patch.group], edit high)
        }

        for k in 0..row { total[k] +%= Int(high[k]) <<% shift }
      }

      for k in 0..row { tosser.sums[series][k] +%= total[k] }
    }
  }
}

// Looks up four entries for each trial, and adds them to its sum. That's two AVX-512 instructions.
inline fn add_up(entries: Table, fall: [u32; row], edit sums: [i32; row]) {
  var places = [u8(0); 64], found = [u8(0); 64]
  for k in 0..row {
    for quad in 0..4 { places[4 * k + quad] = u8.wrap(fall[k] >> (8 * quad)) }
  }

  for k in 0..64 { found[k] = entries[Int(places[k] & 63)] }
  for k in 0..row {
    sums[k] +%= i32(found[4 * k])
      + i32(found[4 * k + 1])
      + i32(found[4 * k + 2])
      + i32(found[4 * k + 3])
  }
}

// A random word for each trial of a row, in two halves.
data Coins { low: [u32; row] = [0; row], high: [u32; row] = [0; row] }

inline fn Coins.of(early: [u64; lanes], late: [u64; lanes]) -> Coins {
  (early_halves, late_halves) = (halves(early), halves(late))
  var coins = Coins {}
  for k in 0..row {
    coins.low[k] = if k < lanes { early_halves[2 * k] } else { late_halves[2 * k - row] }
    coins.high[k] = if k < lanes { early_halves[2 * k + 1] } else { late_halves[2 * k + 1 - row] }
  }

  coins
}

inline fn Coins.count(self, k: Int) -> u32 {
  require 0 <= k < row

  u32.wrap(@low[k].count_ones()) +% u32.wrap(@high[k].count_ones())
}

// How one of the word's groups of coins fell. A trial's four bytes are its places in a Table.
inline fn Coins.fall(self, group: Int) -> [u32; row] {
  require 0 <= group < groups_per_word

  var fall = [u32(0); row]
  for k in 0..row {
    half = if group < 2 { @low[k] } else { @high[k] }
    fall[k] = ((half >> (4 * (group % 2))) & 0x0f0f_0f0f) | 0x3020_1000
  }

  fall
}

inline fn Coins.lowest(self, bits: Int) -> Coins {
  require 0 <= bits < 64

  mask = (u64(1) << bits) - 1
  var coins = self
  for k in 0..row {
    coins.low[k] &= u32.wrap(mask)
    coins.high[k] &= u32.wrap(mask >> 32)
  }

  coins
}
