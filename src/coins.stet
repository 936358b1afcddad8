// The vector loop that reweights, and that swaps pairs: each trial tosses a coin for each value,
// and keeps it on heads. A random word has the coins for 64 values, with the first in its top bit.
//
// The trials don't add the values one by one, but look up their sums (tables.stet). The tables for
// a tile of values serve many trials while they're in the cache.
part proofs/coins

import parallel
import cpu/simd512
import ./column { Column }
import ./decimal { max_total }
import ./magnitudes { magnitude }
import ./model { Generator }
import ./streams { Streams, Trials, halves, lanes }
import ./tables { Lookups, Patch, Table, fall_of, groups_per_word, look_up, tile_size, tile_words }

// A trial needs four bytes of a vector, so a vector has twice as many trials as generators.
const row = 2 * lanes

// The cores work out the tables for this many values together, and then share out the trials.
const slab_size = 16 * tile_size
const rows_per_task = 8

// It isn't worth moving rows to another core to toss for fewer values than this in all.
const min_task_size = 64 * 1024

// How many heads a trial tossed, and the sum that it kept of each of n series of values.
pub data Heads<n> { count: Int, sums: [Int; n] }

// The values of a column, or what each is above the one at the same place in another.
pub type Series = of(read Column) | differences(read Column, read Column)

pub spec fn Series.values(self) -> [Int] {
  match self {
    :of(column) => column.values
    :differences(column, less) => model.differences(column.values, less.values)
  }
}

fn Series.unpack(self, start: Size, edit values: [Int]) {
  claim start + values.size <= @values().size and values == @values()[start..start + values.size]

  match self {
    :of(column) => column.unpack(start, edit values)
    :differences(column, less) => {
      var subtracted = List.filled(values.size, 0)
      column.unpack(start, edit values)
      less.unpack(start, edit subtracted)
      for at, edit value in values { value -= subtracted[at] }
    }
  }
}

// Tosses a coin for each of `size` places, which decides for the value there in every series.
pub fn toss<n>(trials: Trials, size: Size, series: [Series; n]) -> List<Heads<n>> {
  // The additions aren't checked.
  proved require n > 0 and every each in series {
    each.values().size == size and magnitude(each.values()) <= max_total
  }

  // Each trial has the plain version's count and sums.
  claim result.size == trials.count
  claim every at, heads in result {
    heads.count == trials.generator(at).count_heads(size) and every which in 0..n {
      heads.sums[which] == trials.generator(at).sum_heads(series[which].values())
    }
  }

  spec plan = Plan { trials, size, series: plain_series(series) }
  var tossers = List.filled_by(trials.count.ceil_div(row), at => Tosser {
    early: Streams(trials, at * row),
    late: Streams(trials, at * row + lanes),
    counts: [0; row],
    sums: [[0; row]; n],
  })

  for slab_start in 0..size by slab_size {
    tiles = prepare(series, slab_start, min(slab_start + slab_size, size))
    slab: ProofOnly<Slab> =
      proof_only(Slab { plan, start: slab_start, end: min(slab_start + slab_size, size) })
    per_task = max(rows_per_task, min_task_size / tiles.sum(tile => tile.size))
    tossers.parallel_chunks(per_task, (first, edit task) => {
      invariant every at, tosser in tossers {
        tosser.is_at(slab.plan, at, if at < first { slab.end } else { slab.start })
      }

      toss_tiles(tiles, edit task, first, slab)
    })
  }

  var all = List<Heads<n>>()
  all.reserve_exact(trials.count)
  for at in 0..trials.count {
    proof tosser_has_trial(tossers[at / row], plan, at)
    all.push(tossers[at / row].heads(at % row))
  }

  all
}

// A row of trials in progress.
data Tosser<n> { early: Streams, late: Streams, counts: [Int; row], sums: [[Int; row]; n] }

inline fn Tosser.heads<n>(self, k: Int) -> Heads<n> {
  require 0 <= k < row
  claim result.count == @counts[k] and every which in 0..n { result.sums[which] == @sums[which][k] }

  var heads = Heads { count: @counts[k], sums: [0; n] }
  for which in 0..n { heads.sums[which] = @sums[which][k] }
  heads
}

// `lookups` has an item for each series.
data Tile { start: Size, size: Int where 0 < it <= tile_size, lookups: List<Lookups> }

fn prepare<n>(series: [Series; n], start: Size, end: Size) -> List<Tile> {
  proved require start < end and every each in series {
    end <= each.values().size and magnitude(each.values()) <= max_total
  }

  claim are_tiles(result, plain_series(series), start, end)

  parallel.filled_by((end - start).ceil_div(tile_size), at => {
    Tile(series, start + at * tile_size, min(end - start - at * tile_size, tile_size))
  })
}

fn Tile.new<n>(series: [Series; n], start: Size, size: Size) -> Tile {
  proved require every each in series { magnitude(each.values()) <= max_total }
  claim result.start == start and result.size == size and result.is_for(plain_series(series))

  var tile = Tile { start, size, lookups: [] }, values = [0; tile_size]
  for which in 0..n {
    series[which].unpack(start, edit values[..size])
    proof magnitudes.of_parts(series[which].values(), start, start + size)
    tile.lookups.push(Lookups.of(values[..size]))
  }

  tile
}

// How each group of a tile's coins fell, for one row of trials.
type Falls = [[[u32; row]; groups_per_word]; tile_words]

// What a row of trials has found in the two low bytes' tables of one series.
type Found = [[i32; row]; 2]

// The tiles are the slab's, and the task has the rows from `first` on.
simd fn toss_tiles<n>(
  tiles: [Tile],
  edit tossers: [Tosser<n>],
  _first: Int,
  slab: ProofOnly<Slab>,
) {
  proved require slab.is_valid(n) and are_tiles(tiles, slab.plan.series, slab.start, slab.end)
  spec is_ready = every at, tosser in old tossers {
    tosser.is_at(slab.plan, _first + at, slab.start)
  }

  claim if is_ready {
    every at, tosser in tossers { tosser.is_at(slab.plan, _first + at, slab.end) }
  }

  simd512.enable()
  var falls: Falls = [[[0; row]; groups_per_word]; tile_words]
  for _done, tile in tiles {
    invariant not is_ready or every at, tosser in tossers {
      tosser.is_at(slab.plan, _first + at, min(slab.start + _done * tile_size, slab.end))
    }

    var counters = [u64(0); tile_words]
    for word in 0..(tile.size + 63) / 64 { counters[word] = u64(tile.start / 64 + word + 1) }
    for _number, edit tosser in tossers {
      invariant not is_ready or every at, each in tossers {
        each.is_at(
          slab.plan,
          _first + at,
          if at < _number { tile.start + tile.size } else { tile.start },
        )
      }

      spec before = tosser
      tosser.toss_tile(tile, counters, edit falls, proof_only(slab.plan.series))
      proof if is_ready {
        gets_to_the_end(before, tosser, slab.plan, _first + _number, tile)
      }
    }
  }
}

inline fn Tosser.toss_tile<n>(
  edit self,
  tile: Tile,
  counters: [u64; tile_words],
  edit falls: Falls,
  series: ProofOnly<List<List<Int>>>,
) {
  require tile.lookups.size == n
  proved require tile.is_for(series) and tile.has_counters(counters)
  claim @has_tossed(old self, tile, series)

  spec start = self
  spec plain = start.coins_for(tile)
  (lookups, words) = (tile.lookups[..], (tile.size + 63) / 64)
  var early = Streams.zeros(), late = Streams.zeros()
  early.copy_from(@early)
  late.copy_from(@late)

  var kept: [Found; n] = [[[0; row]; 2]; n], heads = [u32(0); row], coins = Coins {}
  for word in 0..words {
    invariant early.is_after(start.early, tile.counter(), word)
      and late.is_after(start.late, tile.counter(), word)
    invariant word == 0 or coins.are(plain, word - 1)
    invariant every k in 0..row { heads[k] == plain.generator(k).count_heads(64 * word) }
    invariant plain.has_falls(falls, groups_per_word * word)
    invariant every which in 0..n {
      plain.has_found(kept[which], lookups[which], groups_per_word * word)
    }

    coins = Coins.of(early.next(counters[word]), late.next(counters[word]))
    prove coins.are(plain, word)
    prove every k in 0..row {
      plain.generator(k).count_heads(64 * word + 64) == heads[k] + count_bits(coins.word(k), 64)
    } by {
      heads_in_word(plain.generator(k), word, 64)
    }

    for k in 0..row { heads[k] +%= coins.count(k) }
    for group in 0..groups_per_word {
      invariant plain.has_falls(falls, groups_per_word * word + group)
      invariant every which in 0..n {
        plain.has_found(kept[which], lookups[which], groups_per_word * word + group)
      }

      fall = coins.fall(group)
      spec earlier = falls
      for k in 0..row { falls[word][group][k] = fall[k] }
      prove falls == earlier.with_item_at(word, earlier[word].with_item_at(group, fall))
      for which in 0..n {
        invariant every each in 0..n {
          plain.has_found(
            kept[each],
            lookups[each],
            groups_per_word * word + group + Int(each < which),
          )
        }

        spec found = kept[which]
        add_up(lookups[which].low[word][group][0], fall, edit kept[which][0])
        add_up(lookups[which].low[word][group][1], fall, edit kept[which][1])
        proof finds_one_more(plain, found, kept[which], lookups[which], word, group, fall)
      }
    }
  }

  if tile.size % 64 != 0 {
    unused = coins.lowest(64 - tile.size % 64)
    prove every k in 0..row {
      plain.generator(k).count_heads(tile.size) == heads[k] - count_bits(unused.word(k), 64)
    } by {
      heads_in_word(plain.generator(k), words - 1, 64)
      heads_in_word(plain.generator(k), words - 1, tile.size % 64)
      counts_lowest(coins.word(k), 64 - tile.size % 64, 64)
    }

    for k in 0..row { heads[k] -%= unused.count(k) }
  }

  prove every k in 0..row { heads[k] == plain.generator(k).count_heads(tile.size) }
  @early.copy_from(early)
  @late.copy_from(late)
  for k in 0..row { @counts[k] +%= Int(heads[k]) }
  spec counted = self
  for which in 0..n {
    invariant @early == counted.early and @late == counted.late and @counts == counted.counts
    invariant every done in 0..which {
      plain.has_added(start.sums[done], @sums[done], tile.part_of(series[done]))
    }

    invariant every later in which..n { @sums[later] == start.sums[later] }

    total = total_of(
      lookups[which],
      kept[which],
      heads,
      falls,
      proof_only(plain),
      proof_only(tile.part_of(series[which])),
    )
    for k in 0..row { @sums[which][k] +%= total[k] }
  }
}

// Returns the sum of the values that each trial kept of a tile.
inline fn total_of(
  lookup: Lookups,
  found: Found,
  heads: [u32; row],
  falls: Falls,
  plain: ProofOnly<PlainCoins>,
  values: ProofOnly<List<Int>>,
) -> [Int; row] {
  spec groups = groups_per_word * values.size.ceil_div(64)
  proved require lookup.are_for(values) and values.size <= tile_size
  proved require plain.has_found(found, lookup, groups) and plain.has_falls(falls, groups)
  proved require every k in 0..row { heads[k] == plain.generator(k).count_heads(values.size) }
  claim every k in 0..row { result[k] == Int.wrap(plain.generator(k).sum_heads(values)) } by {
    tables.tables_give_the_sum(lookup, values, plain.generator(k))
  }

  var total = [0; row], low = [i32(0); row]
  for k in 0..row { low[k] = found[0][k] +% (found[1][k] <<% 8) }
  prove every k in 0..row { low[k] == found[0][k] + found[1][k] * 256 }
  for k in 0..row {
    total[k] = lookup.least +% lookup.center *% Int(heads[k]) +% Int(low[k])
  }

  for byte, patches in lookup.high {
    invariant every k in 0..row {
      total[k] == Int.wrap(
        lookup.least + lookup.center * heads[k] + low[k] + lookup.high_sum(plain.generator(k), byte)
      )
    }

    proof tables.patches_fit(lookup, values, plain.generator(0), byte)
    shift = 16 + 8 * byte
    var high = [i32(0); row]
    for _at, patch in patches {
      invariant every k in 0..row {
        high[k] == tables.patch_sum(patches[.._at], plain.generator(k))
      }

      prove plain.is_fall(falls[patch.word][patch.group], patch.word, patch.group)
      add_up(patch.entries, falls[patch.word][patch.group], edit high)
    }

    for k in 0..row { total[k] +%= Int(high[k]) <<% shift }
  }

  total
}

// Looks up four entries for each trial, and adds them to its sum. That's two AVX-512 instructions.
inline fn add_up(entries: Table, fall: [u32; row], edit sums: [i32; row]) {
  claim every k in 0..row {
    sums[k] == i32.wrap((old sums)[k] + look_up(entries, fall[k]))
  }

  var places = [u8(0); 64], found = [u8(0); 64]
  for k in 0..row {
    invariant every done in 0..k { has_bytes(places, done, fall[done]) }

    for quad in 0..4 { places[4 * k + quad] = u8.wrap(fall[k] >> (8 * quad)) }
  }

  for k in 0..64 { found[k] = entries[Int(places[k] & 63)] }

  for k in 0..row {
    sums[k] +%= i32(found[4 * k])
      + i32(found[4 * k + 1])
      + i32(found[4 * k + 2])
      + i32(found[4 * k + 3])
  }
}

// A random word for each trial of a row, in two halves.
data Coins { low: [u32; row] = [0; row], high: [u32; row] = [0; row] }

inline fn Coins.of(early: [u64; lanes], late: [u64; lanes]) -> Coins {
  claim every k in 0..row {
    result.word(k) == if k < lanes { early[k] } else { late[k - lanes] }
  }

  (early_halves, late_halves) = (halves(early), halves(late))
  var coins = Coins {}
  for k in 0..row {
    coins.low[k] = if k < lanes { early_halves[2 * k] } else { late_halves[2 * k - row] }
    coins.high[k] = if k < lanes { early_halves[2 * k + 1] } else { late_halves[2 * k + 1 - row] }
  }

  coins
}

inline fn Coins.count(self, k: Int) -> u32 {
  require 0 <= k < row
  claim result == count_bits(@word(k), 64) by { counts_both_halves(@low[k], @high[k]) }

  u32.wrap(@low[k].count_ones()) +% u32.wrap(@high[k].count_ones())
}

// How one of the word's groups of coins fell. A trial's four bytes are its places in a Table.
inline fn Coins.fall(self, group: Int) -> [u32; row] {
  require 0 <= group < groups_per_word
  claim every k in 0..row { result[k] == fall_of(@word(k), group) }

  var fall = [u32(0); row]
  for k in 0..row {
    half = if group < 2 { @low[k] } else { @high[k] }
    fall[k] = ((half >> (4 * (group % 2))) & 0x0f0f_0f0f) | 0x3020_1000
  }

  fall
}

inline fn Coins.lowest(self, bits: Int) -> Coins {
  require 0 <= bits < 64
  claim every k in 0..row { result.word(k) == @word(k) & ((u64(1) << bits) - 1) } by {
    masks_both_halves(@low[k], @high[k], (u64(1) << bits) - 1)
  }

  mask = (u64(1) << bits) - 1
  var coins = self
  for k in 0..row {
    coins.low[k] &= u32.wrap(mask)
    coins.high[k] &= u32.wrap(mask >> 32)
  }

  coins
}
