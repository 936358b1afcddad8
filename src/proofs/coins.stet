// Follows each row of trials through the series, a tile at a time.
part of coins

// Counting heads

// How many of a word's lowest bits are set.
spec fn count_bits(word: u64, bits: Int) -> Int {
  claim 0 <= result <= max(bits, 0)

  if bits <= 0 { 0 } else { count_bits(word, bits - 1) + Int(has_bit(word, bits - 1)) }
}

spec fn join(low: u32, high: u32) -> u64 { u64(low) | (u64(high) <<% 32) }

proof fn counts_both_halves(low: u32, high: u32) {
  claim low.count_ones() + high.count_ones() == count_bits(join(low, high), 64)
}

proof fn masks_both_halves(low: u32, high: u32, mask: u64) {
  claim join(low & u32.wrap(mask), high & u32.wrap(mask >> 32)) == join(low, high) & mask by bits
}

proof fn lowest_has_bit(word: u64, lowest: Int, k: Int) {
  require 0 <= lowest < 64, 0 <= k < 64
  claim has_bit(word & ((u64(1) << lowest) - 1), k) == (k < lowest and has_bit(word, k)) by bits
}

proof fn counts_lowest(word: u64, lowest: Int, bits: Int) {
  require 0 <= lowest < 64, 0 <= bits <= 64
  claim count_bits(word & ((u64(1) << lowest) - 1), bits) == count_bits(word, min(bits, lowest))

  if bits > 0 {
    counts_lowest(word, lowest, bits - 1)
    lowest_has_bit(word, lowest, bits - 1)
  }
}

proof fn heads_in_word(generator: Generator, word: Int, coins: Int) {
  require word >= 0, 0 <= coins <= 64
  decreases coins

  spec bits = generator.after(word).word()
  claim generator.count_heads(64 * word + coins)
    == generator.count_heads(64 * word) + count_bits(bits, 64) - count_bits(bits, 64 - coins)

  if coins > 0 { heads_in_word(generator, word, coins - 1) }
}

// One tile

// The generators of a row of trials, as they are at the start of a tile.
spec data PlainCoins { early: Streams, late: Streams, counter: u64 }

spec fn PlainCoins.generator(self, k: Int) -> Generator {
  require 0 <= k < row

  if k < lanes { @early.lane(k, @counter) } else { @late.lane(k - lanes, @counter) }
}

spec fn Tile.counter(self) -> u64 { u64(@start / 64 + 1) }

spec fn Tile.has_counters(self, counters: [u64; tile_words]) -> Bool {
  every word in 0..@size.ceil_div(64) { counters[word] == @counter() + word }
}

spec fn Tile.part_of(self, values: [Int]) -> [Int] {
  require @start + @size <= values.size

  values[@start..@start + @size]
}

spec fn Tile.is_for(self, series: [List<Int>]) -> Bool {
  @lookups.size == series.size and every which, values in series {
    @start + @size <= values.size and @lookups[which].are_for(@part_of(values))
  }
}

spec fn Tosser.coins_for<n>(self, tile: Tile) -> PlainCoins {
  PlainCoins { early: @early, late: @late, counter: tile.counter() }
}

spec fn Coins.word(self, k: Int) -> u64 {
  require 0 <= k < row

  join(@low[k], @high[k])
}

spec fn Coins.are(self, plain: PlainCoins, word: Int) -> Bool {
  every k in 0..row { @word(k) == plain.generator(k).after(word).word() }
}

spec fn PlainCoins.is_fall(self, fall: [u32; row], word: Int, group: Int) -> Bool {
  opaque

  require 0 <= group < groups_per_word

  every k in 0..row { fall[k] == fall_of(@generator(k).after(word).word(), group) }
}

spec fn PlainCoins.has_falls(self, falls: Falls, groups: Int) -> Bool {
  every word in 0..tile_words {
    every group in 0..groups_per_word {
      groups_per_word * word + group >= groups or @is_fall(falls[word][group], word, group)
    }
  }
}

spec fn PlainCoins.has_found(self, found: Found, lookups: Lookups, groups: Int) -> Bool {
  opaque

  groups <= groups_per_word * tile_words and every k in 0..row {
    found[0][k] == lookups.low_sum(@generator(k), 0, groups)
      and found[1][k] == lookups.low_sum(@generator(k), 1, groups)
  }
}

spec fn has_bytes(bytes: [u8; 64], k: Int, fall: u32) -> Bool {
  require 0 <= k < row

  bytes[4 * k] == u8.wrap(fall)
    and bytes[4 * k + 1] == u8.wrap(fall >> 8)
    and bytes[4 * k + 2] == u8.wrap(fall >> 16)
    and bytes[4 * k + 3] == u8.wrap(fall >> 24)
}

proof fn finds_one_more(
  plain: PlainCoins,
  before: Found,
  after: Found,
  lookups: Lookups,
  word: Int,
  group: Int,
  fall: [u32; row],
) {
  require 0 <= word < tile_words, 0 <= group < groups_per_word, plain.is_fall(fall, word, group)
  require plain.has_found(before, lookups, groups_per_word * word + group)
  require every k in 0..row {
    after[0][k] == i32.wrap(before[0][k] + look_up(lookups.low[word][group][0], fall[k]))
      and after[1][k] == i32.wrap(before[1][k] + look_up(lookups.low[word][group][1], fall[k]))
  }

  claim plain.has_found(after, lookups, groups_per_word * word + group + 1)
}

spec fn PlainCoins.has_added(self, before: [Int; row], after: [Int; row], values: [Int]) -> Bool {
  every k in 0..row {
    after[k] == Int.wrap(before[k] + @generator(k).sum_heads(values))
  }
}

spec fn Tosser.has_tossed<n>(self, before: Tosser<n>, tile: Tile, series: [List<Int>]) -> Bool {
  plain = before.coins_for(tile)
  series.size == n
    and @early.is_after(before.early, tile.counter(), tile.size.ceil_div(64))
    and @late.is_after(before.late, tile.counter(), tile.size.ceil_div(64))
    and (every k in 0..row {
      @counts[k] == Int.wrap(before.counts[k] + plain.generator(k).count_heads(tile.size))
    })
    and every which, values in series {
      tile.start + tile.size <= values.size
        and plain.has_added(before.sums[which], @sums[which], tile.part_of(values))
    }
}

// All the tiles

spec data Plan { trials: Trials, size: Size, series: List<List<Int>> }

spec fn Plan.is_valid(self, count: Int) -> Bool {
  @series.size == count > 0
    and every values in @series { values.size == @size and magnitude(values) <= max_total }
}

spec data Slab { plan: Plan, start: Int, end: Int }

spec fn Slab.is_valid(self, count: Int) -> Bool {
  @plan.is_valid(count) and 0 <= @start < @end <= @plan.size and @start % 64 == 0
}

spec fn plain_series(series: [Series]) -> [List<Int>] {
  opaque

  claim result.size == series.size
    and every which, each in series { result[which] == each.values() }

  series.map(each => each.values())
}

spec fn are_tiles(tiles: [Tile], series: [List<Int>], start: Int, end: Int) -> Bool {
  tiles.size == (end - start).ceil_div(tile_size) and every at, tile in tiles {
    tile.start == start + at * tile_size
      and tile.size == min(end - tile.start, tile_size)
      and tile.is_for(series)
  }
}

spec fn Tosser.has_trial_at<n>(self, plan: Plan, k: Int, trial: Int, end: Int) -> Bool {
  require 0 <= k < row

  (generator, words) = (plan.trials.generator(trial), end.ceil_div(64))
  plan.series.size == n
    and PlainCoins { early: @early, late: @late, counter: u64.wrap(1 + words) }.generator(k)
      == generator.after(words)
    and @counts[k] == generator.count_heads(end)
    and every which, values in plan.series {
      0 <= end <= values.size and @sums[which][k] == generator.sum_heads(values[..end])
    }
}

// Whether each trial of this row is where its plain version is, after `end` coins.
spec fn Tosser.is_at<n>(self, plan: Plan, number: Int, end: Int) -> Bool {
  opaque

  every k in 0..row { @has_trial_at(plan, k, number * row + k, end) }
}

proof fn trial_gets_to_the_end<n>(
  before: Tosser<n>,
  after: Tosser<n>,
  plan: Plan,
  k: Int,
  trial: Int,
  tile: Tile,
) {
  require 0 <= k < row, plan.is_valid(n), tile.start % 64 == 0
  require before.has_trial_at(plan, k, trial, tile.start),
    after.has_tossed(before, tile, plan.series)
  claim after.has_trial_at(plan, k, trial, tile.start + tile.size)

  (generator, end) = (plan.trials.generator(trial), tile.start + tile.size)
  prove before.coins_for(tile).generator(k) == generator.after(tile.start / 64)
  model.words_add_up(generator, tile.start / 64, tile.size.ceil_div(64))
  model.coins_go_on(generator, plan.series[0], tile.start, end)
  prove every which, values in plan.series {
    after.sums[which][k] == generator.sum_heads(values[..end])
  } by {
    model.coins_go_on(generator, values, tile.start, end)
    magnitudes.of_parts(values, 0, end)
  }
}

proof fn gets_to_the_end<n>(
  before: Tosser<n>,
  after: Tosser<n>,
  plan: Plan,
  number: Int,
  tile: Tile,
) {
  require plan.is_valid(n), tile.start % 64 == 0
  require before.is_at(plan, number, tile.start), after.has_tossed(before, tile, plan.series)
  claim after.is_at(plan, number, tile.start + tile.size)

  prove every k in 0..row {
    after.has_trial_at(plan, k, number * row + k, tile.start + tile.size)
  } by {
    trial_gets_to_the_end(before, after, plan, k, number * row + k, tile)
  }
}

proof fn tosser_has_trial<n>(tosser: Tosser<n>, plan: Plan, trial: Int) {
  require trial >= 0, tosser.is_at(plan, trial / row, plan.size)
  claim tosser.has_trial_at(plan, trial % row, trial, plan.size)
}
