// Why bands make the plain version's picks.
part of bands

// What's stored

spec fn offset_at(steps: [Step], at: Int) -> Int {
  require 0 <= at < 2 * steps.size

  pair = steps[at / 2].pair
  (if at % 2 == 0 { pair % one } else { pair / one }) - count_unit
}

spec fn offsets_of(steps: [Step]) -> [Int] {
  opaque

  claim result.size == 2 * steps.size
    and every at, offset in result { offset == offset_at(steps, at) }

  range_list(0, 2 * steps.size).map(at => offset_at(steps, at))
}

// The counters run on from `counter`, and the offsets leave room for a count above their sum.
spec fn are_steps(steps: [Step], counter: u64) -> Bool {
  (every word, step in steps { step.counter == u64.wrap(counter + word) })
    and (every at in 0..2 * steps.size { 0 <= offset_at(steps, at) < count_unit })
    and offsets_of(steps).sum() < count_unit
}

proof fn below_count_unit(bits: u64, first: u64, second: u64) {
  claim ((bits | (first | second)) < count_unit)
    == (max(bits, max(first, second)) < count_unit) by bits
  claim if first < count_unit and second < count_unit {
    (first | count_unit) | ((second | count_unit) <<% 32)
      == first + count_unit + (second + count_unit) * one
  } by bits
}

spec fn Block.counter<n>(self) -> u64 { @steps[0].counter }

spec fn Block.is_part_of<n>(self, stretch: Stretch, number: Int, least: Int, shift: Int) -> Bool {
  start = 2 * n * number
  0 <= shift
    and 0 <= start <= stretch.values.size - 2 * n
    and @left == stretch.left - start
    and @left > 2 * n
    and @inverse == (1 << (32 + shift)) / (@left - 2 * n) + 1
    and @counter() == u64.wrap(stretch.counter + n * number)
    and are_steps(@steps, @counter())
    and every at in 0..2 * n { offset_at(@steps, at) == stretch.values[start + at] - least }
}

spec fn are_blocks_of<n>(blocks: [Block<n>], stretch: Stretch, least: Int, shift: Int) -> Bool {
  blocks.size * 2 * n == stretch.values.size == tile_size
    and every number, block in blocks { block.is_part_of(stretch, number, least, shift) }
}

// Whether the shift and the width are right for blocks of this many words.
spec fn Tile.suits(self, words: Int) -> Bool {
  fewest = @left - tile_size
  8 <= words <= 24
    and fewest >= min_left
    and @left < one
    and @left < 5 * (1 << @shift)
    and @width == (2 * words * one) / fewest + 8
}

spec fn Tile.holds<n>(self, blocks: [Block<n>], stretch: Stretch) -> Bool {
  @left == stretch.left and @suits(n) and are_blocks_of(blocks, stretch, @least, @shift)
}

spec fn Block.fits<n>(self, tile: Tile) -> Bool {
  tile.left - tile_size <= @left - 2 * n
    and @left > 2 * n
    and @inverse == (1 << (32 + tile.shift)) / (@left - 2 * n) + 1
}

// One block

// What the plain version would do with a block, for the lane that has place `k` of a row.
spec fn Block.deal<n>(self, streams: Streams, wanted: [u32; row], k: Int) -> Deal {
  require 0 <= k < row

  Deal { generator: streams.lane(k / 2, @counter()), size: @left, quota: wanted[k - k % 2] }
}

// The sum of the stored values that a deal takes with one half of each of its first words.
spec fn half_sum(deal: Deal, steps: [Step], half: Int, words: Int) -> Int {
  require 0 <= half < 2, words <= steps.size

  if words <= 0 { return 0 }
  at = 2 * (words - 1) + half
  half_sum(deal, steps, half, words - 1)
    + if deal.takes(at) { offset_at(steps, at) + count_unit } else { 0 }
}

proof fn half_sum_fits(deal: Deal, steps: [Step], half: Int, words: Int) {
  require 0 <= half < 2, 0 <= words <= steps.size
  require every at in 0..2 * steps.size { 0 <= offset_at(steps, at) < count_unit }
  claim 0 <= half_sum(deal, steps, half, words) <= words * 2 * count_unit

  if words > 0 { half_sum_fits(deal, steps, half, words - 1) }
}

spec fn Block.are_picks<n>(self, taken: [u32; row], streams: Streams, wanted: [u32; row]) -> Bool {
  every k in 0..row {
    taken[k] == half_sum(@deal(streams, wanted, k), @steps, k % 2, n)
  }
}

// A lane's state in take_by_rule. Each sum of whole pairs has one half that's wanted.
spec fn has_ruled(
  deal: Deal,
  steps: [Step],
  count: Int,
  still: u64,
  left: u64,
  firsts: u64,
  seconds: u64,
) -> Bool {
  opaque

  require 0 <= count <= 2 * steps.size

  still == deal.wanted(count) * one
    and left == deal.size - count
    and firsts % one == half_sum(deal, steps, 0, (count + 1) / 2)
    and seconds / one == half_sum(deal, steps, 1, count / 2)
    and seconds % one <= count / 2 * 2 * count_unit
}

proof fn rules_one_more(
  deal: Deal,
  steps: [Step],
  at: Int,
  word: u64,
  still: u64,
  left: u64,
  firsts: u64,
  seconds: u64,
) {
  require 0 <= at < 2 * steps.size <= 48,
    0 <= deal.quota <= deal.size,
    2 * steps.size <= deal.size < one
  require every each in 0..2 * steps.size { 0 <= offset_at(steps, each) < count_unit }
  require has_ruled(deal, steps, at, still, left, firsts, seconds), word % one == deal.draw(at)

  spec is_taken = (word % one) * (left % one) < still
  spec pair = steps[at / 2].pair
  claim has_ruled(
    deal,
    steps,
    at + 1,
    if is_taken { still -% one } else { still },
    left -% 1,
    if is_taken and at % 2 == 0 { firsts +% pair } else { firsts },
    if is_taken and at % 2 == 1 { seconds +% pair } else { seconds },
  )

  prove is_taken == deal.takes(at)
  prove 0 <= offset_at(steps, at - at % 2) < count_unit
    and 0 <= offset_at(steps, at - at % 2 + 1) < count_unit
  half_sum_fits(deal, steps, at % 2, at / 2)
}

// No draw above the band is taken, and every one below it is.
spec fn is_band(deal: Deal, count: Int, top: Int, width: Int) -> Bool {
  top + width < one and every at in 0..count {
    if deal.takes(at) { deal.draw(at) <= top } else { deal.draw(at) + width >= top }
  }
}

// `top` is wanted / left × 2^32, to within its rounding.
proof fn top_is_near(wanted: Int, left: Int, unit: Int, inverse: Int, top: Int) {
  require 0 <= wanted < 5 * unit, left > 0
  require inverse == one * unit / left + 1, top == wanted * inverse / unit
  claim (top + 1) * left > wanted * one and (top - 5) * left < wanted * one

  mul_monotonic(top * unit, wanted * inverse, left)
}

proof fn draw_is_decided(deal: Deal, count: Int, top: Int, width: Int, at: Int) {
  spec left = deal.size - count

  require 0 <= at < count, left > 0, (top + 1) * left > deal.quota * one
  require (top - width) * left <= (deal.quota - count) * one

  claim if deal.takes(at) { deal.draw(at) <= top } else { deal.draw(at) + width >= top }
}

proof fn band_holds<n>(tile: Tile, block: Block<n>, deal: Deal, top: Int) {
  spec fewest = tile.left - tile_size

  require tile.suits(n),
    block.fits(tile),
    deal.size == block.left,
    0 <= deal.quota <= fewest - 8 * n
  require top == deal.quota * block.inverse / (1 << tile.shift) % one

  claim is_band(deal, 2 * n, top, tile.width)

  (left, unit, width) = (deal.size - 2 * n, 1 << tile.shift, Int(tile.width))
  exact_top = deal.quota * block.inverse / unit
  top_is_near(deal.quota, left, unit, block.inverse, exact_top)
  mul_monotonic(fewest, left, width - 7)
  prove exact_top + width < one

  prove every at in 0..2 * n {
    if deal.takes(at) { deal.draw(at) <= top } else { deal.draw(at) + width >= top }
  } by {
    draw_is_decided(deal, 2 * n, top, width, at)
  }
}

// A whole tile

spec fn is_counted_in(
  taken: [u32; row],
  k: Int,
  had: u32,
  wanted: u32,
  had_total: u32,
  total: u32,
) -> Bool {
  require 0 <= k < row

  both = (taken[k - k % 2] + taken[k - k % 2 + 1]) % one
  wanted == u32.wrap(had - both / count_unit) and total == (had_total + both) % one
}

spec data Progress { streams: Streams, wanted: [u32; row], total: [u32; row] }

spec fn offsets_in(stretch: Stretch, least: Int) -> [Int] {
  opaque

  claim result.size == stretch.values.size
    and every at, offset in result { offset == stretch.values[at] - least }

  stretch.values.map(value => value - least)
}

// A lane's state after `count` values, which are `blocks` blocks. Its total wraps, but what it has
// of the offsets fits.
spec fn has_banded(
  deal: Deal,
  offsets: [Int],
  count: Int,
  blocks: Int,
  wanted: u32,
  total: u32,
) -> Bool {
  require 0 <= count <= offsets.size

  sum = deal.sum(offsets[..count])
  wanted == deal.wanted(count)
    and 0 <= sum <= blocks * count_unit
    and total == (sum + (deal.quota - wanted) * count_unit) % one
}

spec fn Progress.is_after<n>(
  self,
  start: Picker,
  stretch: Stretch,
  least: Int,
  blocks: Int,
) -> Bool {
  0 <= 2 * n * blocks <= stretch.values.size
    and @streams.is_after(start.streams, stretch.counter, n * blocks)
    and every k in 0..row {
      has_banded(
        start.deal(k / 2, stretch),
        offsets_in(stretch, least),
        2 * n * blocks,
        blocks,
        @wanted[k],
        @total[k],
      )
    }
}

proof fn can_go_on<n>(
  tile: Tile,
  blocks: [Block<n>],
  stretch: Stretch,
  start: Picker,
  at: Int,
  now: Progress,
) {
  require tile.holds(blocks, stretch), start.is_ready(stretch), 0 <= at < blocks.size
  require now.is_after<n>(start, stretch, tile.least, at)
  claim blocks[at].fits(tile) and are_steps(blocks[at].steps, blocks[at].counter())
  claim every k in 0..row {
    now.wanted[k] <= min(blocks[at].left, start.picks.wanted[k / 2] / one)
  }

  prove every k in 0..row { now.wanted[k] <= blocks[at].left } by {
    model.can_always_finish(start.deal(k / 2, stretch), 2 * n * at)
  }
}

// A block's two sums have the count of its picks, above the sum of their offsets.
proof fn halves_add_up(deal: Deal, steps: [Step], words: Int) {
  require 0 <= words <= steps.size, every at in 0..2 * steps.size { 0 <= offset_at(steps, at) }

  spec offsets = offsets_of(steps)[..2 * words]
  claim half_sum(deal, steps, 0, words) + half_sum(deal, steps, 1, words)
    == deal.sum(offsets) + (deal.quota - deal.wanted(2 * words)) * count_unit
  claim 0 <= deal.sum(offsets) <= offsets.sum()

  if words > 0 { halves_add_up(deal, steps, words - 1) }
}

proof fn lane_takes_block(
  deal: Deal,
  offsets: [Int],
  steps: [Step],
  count: Int,
  blocks: Int,
  had: u32,
  had_total: u32,
  both: Int,
) {
  spec end = count + 2 * steps.size

  require steps.size <= 24,
    0 <= count,
    count % 2 == 0,
    end <= offsets.size <= deal.size,
    0 <= deal.quota <= deal.size
  require offsets_of(steps) == offsets[count..end], offsets_of(steps).sum() < count_unit
  require every at in 0..2 * steps.size { 0 <= offset_at(steps, at) }
  require has_banded(deal, offsets, count, blocks, had, had_total)
  require both
    == (
      half_sum(deal.rest(count), steps, 0, steps.size)
        + half_sum(deal.rest(count), steps, 1, steps.size)
    ) % one

  claim has_banded(
    deal,
    offsets,
    end,
    blocks + 1,
    u32.wrap(had - both / count_unit),
    u32((had_total + both) % one),
  )

  halves_add_up(deal.rest(count), steps, steps.size)
  model.rest_goes_on(deal, offsets, count, end)
  model.can_always_finish(deal, end)
  prove both / count_unit == had - deal.wanted(end)
}

proof fn one_more_block<n>(
  tile: Tile,
  blocks: [Block<n>],
  stretch: Stretch,
  start: Picker,
  at: Int,
  before: Progress,
  taken: [u32; row],
  now: Progress,
) {
  require tile.holds(blocks, stretch), start.is_ready(stretch), 0 <= at < blocks.size
  require before.is_after<n>(start, stretch, tile.least, at)
  require now.streams.is_after(before.streams, blocks[at].counter(), n)
  require blocks[at].are_picks(taken, before.streams, before.wanted)
  require every k in 0..row {
    is_counted_in(taken, k, before.wanted[k], now.wanted[k], before.total[k], now.total[k])
  }

  claim now.is_after<n>(start, stretch, tile.least, at + 1)

  (block, offsets, count) = (blocks[at], offsets_in(stretch, tile.least), 2 * n * at)
  prove block.is_part_of(stretch, at, tile.least, tile.shift)
  prove offsets_of(block.steps) == offsets[count..count + 2 * n]
  streams.goes_on(start.streams, before.streams, now.streams, stretch.counter, n * at, n)
  prove every k in 0..row {
    block.deal(before.streams, before.wanted, k) == start.deal(k / 2, stretch).rest(count)
  }

  prove every k in 0..row {
    has_banded(
      start.deal(k / 2, stretch),
      offsets,
      count + 2 * n,
      at + 1,
      now.wanted[k],
      now.total[k],
    )
  } by {
    both = (taken[k - k % 2] + taken[k - k % 2 + 1]) % one
    lane_takes_block(
      start.deal(k / 2, stretch),
      offsets,
      block.steps,
      count,
      at,
      before.wanted[k],
      before.total[k],
      both,
    )
  }
}

proof fn least_is_added_back(deal: Deal, values: [Int], offsets: [Int], least: Int) {
  require values.size == offsets.size, every at, offset in offsets { offset == values[at] - least }
  claim deal.sum(values) == deal.sum(offsets) + least * (deal.quota - deal.wanted(values.size))

  last = values.size - 1
  if last >= 0 {
    least_is_added_back(deal, values[..last], offsets[..last], least)
  }
}

proof fn whole_tile(
  start: Picker,
  lane: Int,
  stretch: Stretch,
  least: Int,
  wanted: u32,
  total: u32,
  count: u32,
  offsets: u32,
) {
  require 0 <= lane < lanes,
    start.is_ready(stretch),
    stretch.values.size == tile_size,
    stretch.left < one

  spec deal = start.deal(lane, stretch)

  require has_banded(deal, offsets_in(stretch, least), tile_size, tile_size / 16, wanted, total)
  require count == u32.wrap(deal.quota - wanted), offsets == total -% (count <<% count_shift)

  claim start.picks.sums[lane] +% (least *% Int(count) +% Int(offsets))
    == start.picks.sums[lane] + deal.sum(stretch.values)

  least_is_added_back(deal, stretch.values, offsets_in(stretch, least), least)
  prove least * count + offsets == deal.sum(stretch.values)
}
