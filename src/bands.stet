// A quicker way to make the same picks as draws.stet, for a long pool.
//
// A draw takes its value if it's below wanted / left. While many values are left, that hardly
// moves: all through a block of values, it stays in a narrow band that's known at the start. So
// each draw is only compared with the top of the band. That's right unless some draw fell inside
// the band, which is rare, and then the block is done again by the rule itself.
part proofs/bands

import cpu/simd512
import ./draws { Picker, Stretch, one }
import ./model { Deal }
import ./streams { Streams, halves, lanes }

// A value is stored as its offset from the tile's least, plus this. So one 32-bit sum both counts a
// block's picks and adds them up.
const count_shift = 25
const count_unit = 1 << count_shift

// With fewer values left than this, too many blocks would be done twice.
const min_left = 6000

// `pair` has the two values that a random word serves, the first in its low half.
data Step { counter: u64, pair: u64 }

// `inverse` is 2^(32 + shift) / (left - 2n), rounded up.
data Block<n> { steps: [Step; n], left: u32, inverse: u32 }

// A band is as wide as its block is long, so blocks get shorter as the pool runs out.
type Blocks =
  | of_16(List<Block<8>>)
  | of_24(List<Block<12>>)
  | of_32(List<Block<16>>)
  | of_48(List<Block<24>>)

// Every length of block divides this, and there are few enough that all their sums fit in 32 bits.
pub const tile_size = 1536

// `width` is at least that of any of its blocks' bands, with room for their rounding.
type Tile { left: Size, least: Int, shift: Int where 0 <= it < 32, width: u32 }

pub type Bands { tile: Tile, blocks: Blocks, pub readonly stretch: ProofOnly<Stretch> }
  claim match @blocks {
    :of_16(blocks) => @tile.holds(blocks, @stretch)
    :of_24(blocks) => @tile.holds(blocks, @stretch)
    :of_32(blocks) => @tile.holds(blocks, @stretch)
    :of_48(blocks) => @tile.holds(blocks, @stretch)
  }

// `left` counts the pool's values from the first of these on. Returns none if they don't suit
// bands.
pub fn Bands.of(values: [Int], left: Size, counter: u64) -> Bands? {
  spec stretch = Stretch { values, left, counter }
  proved require stretch.is_valid()
  claim if result is some(banded) { banded.stretch == stretch }

  if values.size != tile_size or left - tile_size < min_left { return none }

  least = values.min() else panic("a tile isn't empty")
  fewest = left - tile_size
  shift = fewest.bit_width() - 2
  tile = Tile { left, least, shift, width: 0 }
  (length, blocks): (Int, Blocks) = match left {
    0..40_000 => (16, :of_16(try tile.list_blocks<8>(values, counter)))
    40_000..200_000 => (24, :of_24(try tile.list_blocks<12>(values, counter)))
    200_000..700_000 => (32, :of_32(try tile.list_blocks<16>(values, counter)))
    else => (48, :of_48(try tile.list_blocks<24>(values, counter)))
  }

  // Rounding `inverse` up raises the top of a band by under left / 2^shift, which is under 6.
  width = u32((length << 32) / fewest + 8)
  Bands { tile: Tile { ..tile, width }, blocks, stretch: proof_only(stretch) }
}

// Returns none if a block's offsets could add up to count_unit.
fn Tile.list_blocks<n>(self, values: [Int], counter: u64) -> List<Block<n>>? {
  spec stretch = Stretch { values, left: @left, counter }
  proved require values.size == tile_size and @left >= tile_size + min_left
  proved require every value in values { value >= @least }
  claim if result is some(blocks) { are_blocks_of(blocks, stretch, @least, @shift) }

  var blocks = List<Block<n>>()
  blocks.reserve_exact(values.size / (2 * n))
  for start in 0..values.size by 2 * n {
    invariant blocks.size * 2 * n == start

    left = @left - start
    blocks.push(Block {
      steps: try list_steps<n>(values[start..start + 2 * n], @least, counter +% u64(start / 2)),
      left: u32(left),
      inverse: u32((1 << (32 + @shift)) / (left - 2 * n) + 1),
    })
  }

  blocks
}

inline fn list_steps<n>(values: [Int], least: Int, counter: u64) -> [Step; n]? {
  require values.size == 2 * n
  proved require every value in values { value >= least }
  claim if result is some(steps) {
    are_steps(steps, counter)
      and every at in 0..2 * n { offset_at(steps, at) == values[at] - least }
  }

  var steps = [Step { counter: 0, pair: 0 }; n], total: u64 = 0, all_bits: u64 = 0
  for word in 0..n {
    invariant every done in 0..word { steps[done].counter == u64.wrap(counter + done) }
    invariant if all_bits < count_unit {
      total == values[..2 * word].sum(value => value - least)
        and total <= 2 * word * count_unit
        and every at in 0..2 * word { offset_at(steps, at) == values[at] - least }
    }

    (first, second) = (u64.wrap(values[2 * word] -% least), u64.wrap(values[2 * word + 1] -% least))
    total +%= first +% second
    proof below_count_unit(all_bits, first, second)
    all_bits |= first | second
    steps[word] = Step {
      counter: counter +% u64(word),
      pair: (first | count_unit) | ((second | count_unit) <<% 32),
    }
  }

  proof below_count_unit(total, all_bits, 0)
  if (total | all_bits) >= count_unit { return none }
  prove offsets_of(steps) == values.map(value => value - least)
  steps
}

pub fn Bands.offer_to(self, edit picker: Picker) {
  proved require picker.is_ready(@stretch)
  claim picker.has_dealt(old picker, @stretch)

  match @blocks {
    :of_16(blocks) => offer_blocks(@tile, blocks, edit picker, @stretch)
    :of_24(blocks) => offer_blocks(@tile, blocks, edit picker, @stretch)
    :of_32(blocks) => offer_blocks(@tile, blocks, edit picker, @stretch)
    :of_48(blocks) => offer_blocks(@tile, blocks, edit picker, @stretch)
  }
}

// A row has a place for each of a word's two draws. Counts and sums are the same in both places.
const row = 2 * lanes

simd fn offer_blocks<n>(
  tile: Tile,
  blocks: [Block<n>],
  edit picker: Picker,
  stretch: ProofOnly<Stretch>,
) {
  proved require tile.holds(blocks, stretch) and picker.is_ready(stretch)
  claim picker.has_dealt(old picker, stretch)

  simd512.enable()
  var streams = Streams.zeros(), wanted = [u32(0); row], total = [u32(0); row]
  streams.copy_from(picker.streams)
  wanted_before = halves(picker.picks.wanted)
  for k in 0..row { wanted[k] = wanted_before[k | 1] }

  // If a lane wants nearly all that's left, its band may not fit in 32 bits.
  var most_wanted: u32 = 0
  for k in 0..row { most_wanted = max(most_wanted, wanted[k]) }
  prove every k in 0..row { wanted[k] <= most_wanted }
  spec start = picker
  always_in_doubt = tile.left - Int(most_wanted) < tile_size + 8 * n

  var at: Size = 0
  while at < blocks.size {
    invariant at <= blocks.size
    invariant Progress { streams, wanted, total }.is_after<n>(start, stretch, tile.least, at)

    // A block that's in doubt ends this loop, so that the rare case takes none of its registers.
    while at < blocks.size and not always_in_doubt {
      invariant at <= blocks.size
      invariant Progress { streams, wanted, total }.is_after<n>(start, stretch, tile.least, at)

      spec before = Progress { streams, wanted, total }
      proof can_go_on(tile, blocks, stretch, start, at, before)
      var ahead = Streams.zeros()
      ahead.copy_from(streams)
      (taken, is_sure) = blocks[at].take_by_band(tile, wanted, edit ahead)
      if not is_sure { break }

      streams.copy_from(ahead)
      count_in(taken, edit wanted, edit total)
      proof one_more_block(tile, blocks, stretch, start, at, before, taken, Progress {
        streams,
        wanted,
        total,
      })

      at += 1
    }

    if at == blocks.size { break }
    spec before = Progress { streams, wanted, total }
    proof can_go_on(tile, blocks, stretch, start, at, before)
    redone = blocks[at].take_by_rule(wanted, edit streams)
    count_in(redone, edit wanted, edit total)
    proof one_more_block(tile, blocks, stretch, start, at, before, redone, Progress {
      streams,
      wanted,
      total,
    })

    at += 1
  }

  picker.streams.copy_from(streams)
  for lane in 0..lanes {
    invariant picker.streams == streams
    invariant every done in 0..lane { picker.picks.has_dealt(start, done, stretch, tile_size) }
    invariant every later in lane..lanes { picker.picks.sums[later] == start.picks.sums[later] }

    count = wanted_before[2 * lane + 1] -% wanted[2 * lane]
    offsets = total[2 * lane] -% (count <<% count_shift)
    proof whole_tile(
      start,
      lane,
      stretch,
      tile.least,
      wanted[2 * lane],
      total[2 * lane],
      count,
      offsets,
    )
    picker.picks.sums[lane] +%= tile.least *% Int(count) +% Int(offsets)
    picker.picks.wanted[lane] = u64(wanted[2 * lane]) * one
  }
}

inline fn count_in(taken: [u32; row], edit wanted: [u32; row], edit total: [u32; row]) {
  claim every k in 0..row {
    is_counted_in(taken, k, (old wanted)[k], wanted[k], (old total)[k], total[k])
  }

  for k in 0..row {
    both = taken[k] +% taken[k ^ 1]
    wanted[k] -%= both >> count_shift
    total[k] +%= both
  }
}

// Returns what take_by_rule would, and true, unless some draw fell inside its band.
inline fn Block.take_by_band<n>(
  self,
  tile: Tile,
  wanted: [u32; row],
  edit streams: Streams,
) -> ([u32; row], Bool) {
  proved require tile.suits(n) and @fits(tile) and are_steps(@steps, @counter())
  proved require every k in 0..row { wanted[k] <= tile.left - tile_size - 8 * n }
  claim streams.is_after(old streams, @counter(), n)
  claim if result.1 { @are_picks(result.0, old streams, wanted) }

  spec start = streams
  top = @band_top(wanted, tile.shift)
  prove every k in 0..row { is_band(@deal(start, wanted, k), 2 * n, top[k], tile.width) } by {
    band_holds(tile, self, @deal(start, wanted, k), top[k])
  }

  var taken = [u32(0); row], highest = [u32(0); row]
  for word in 0..n {
    invariant streams.is_after(start, @counter(), word)
    invariant every k in 0..row {
      highest[k] <= top[k]
        and (highest[k] + tile.width >= top[k]
          or taken[k] == half_sum(@deal(start, wanted, k), @steps, k % 2, word))
    }

    places = halves(streams.next(@steps[word].counter))
    values = halves([@steps[word].pair; lanes])

    prove every k in 0..row {
      0 <= half_sum(@deal(start, wanted, k), @steps, k % 2, word + 1) < 1 << 31
    } by {
      half_sum_fits(@deal(start, wanted, k), @steps, k % 2, word + 1)
    }

    for k in 0..row {
      is_taken = places[k] <= top[k]
      taken[k] +%= if is_taken { values[k] } else { 0 }
      highest[k] = max(highest[k], if is_taken { places[k] } else { 0 })
    }
  }

  var in_doubt: u32 = 0
  for k in 0..row {
    invariant in_doubt != 0 or every done in 0..k { highest[done] + tile.width < top[done] }

    in_doubt |= if highest[k] +% tile.width >= top[k] { u32(1) << k } else { 0 }
  }

  (taken, in_doubt == 0)
}

// All through the block, wanted / left is at most (wanted at its start) / (left at its end), and at
// least (wanted - 2n) / (left at its end). Returns the first of those, times 2^32.
inline fn Block.band_top<n>(self, wanted: [u32; row], shift: Int) -> [u32; row] {
  require 0 <= shift < 32
  claim every k in 0..row {
    result[k] == wanted[k - k % 2] * @inverse / (1 << shift) % one
  }

  var products = [u64(0); lanes], top = [u32(0); row]
  for lane in 0..lanes {
    products[lane] = (u64(wanted[2 * lane]) * u64(@inverse)) >> shift
  }

  low_halves = halves(products)
  for k in 0..row { top[k] = low_halves[k & ~1] }
  top
}

// Returns each lane's sums of the stored values that it takes, for its first draws and its second.
inline fn Block.take_by_rule<n>(self, wanted: [u32; row], edit streams: Streams) -> [u32; row] {
  proved require n <= 24 and are_steps(@steps, @counter()) and @left >= 2 * n
  proved require every k in 0..row { wanted[k] <= @left }
  claim streams.is_after(old streams, @counter(), n)
  claim @are_picks(result, old streams, wanted)

  spec start = streams
  var still = [u64(0); lanes], left = [u64(@left); lanes], pairs = [[u64(0); lanes]; 2]
  for lane in 0..lanes { still[lane] = u64(wanted[2 * lane]) * one }
  for word in 0..n {
    invariant streams.is_after(start, @counter(), word)
    invariant every lane in 0..lanes {
      has_ruled(
        @deal(start, wanted, 2 * lane),
        @steps,
        2 * word,
        still[lane],
        left[lane],
        pairs[0][lane],
        pairs[1][lane],
      )
    }

    var words = streams.next(@steps[word].counter)
    spec drawn = words

    for draw in 0..2 {
      invariant every lane in 0..lanes {
        has_ruled(
          @deal(start, wanted, 2 * lane),
          @steps,
          2 * word + draw,
          still[lane],
          left[lane],
          pairs[0][lane],
          pairs[1][lane],
        )
      }

      invariant draw == 2 or every lane in 0..lanes {
        words[lane] == if draw == 0 { drawn[lane] } else { drawn[lane] >> 32 }
      }

      for lane in 0..lanes {
        proof rules_one_more(
          @deal(start, wanted, 2 * lane),
          @steps,
          2 * word + draw,
          words[lane],
          still[lane],
          left[lane],
          pairs[0][lane],
          pairs[1][lane],
        )
        is_taken = draws.takes(words[lane], left[lane], still[lane])
        pairs[draw][lane] = if is_taken {
          pairs[draw][lane] +% @steps[word].pair
        } else {
          pairs[draw][lane]
        }

        still[lane] = if is_taken { still[lane] -% one } else { still[lane] }
        left[lane] -%= 1
        words[lane] >>= 32
      }
    }
  }

  (firsts, seconds) = (halves(pairs[0]), halves(pairs[1]))
  var taken = [u32(0); row]
  for k in 0..row {
    taken[k] = if k % 2 == 0 { firsts[k] } else { seconds[k] }
  }

  taken
}
