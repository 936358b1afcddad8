import ./streams { Trials }

// The counts left at which a band is widest, blocks change length, or a u32 runs out.
const edges = [
  tile_size + min_left,
  8192 + tile_size,
  39_999,
  40_000,
  200_000,
  700_000,
  (1 << 32) - 1,
]

fn scattered(spread: Int) -> List<Int> {
  List.filled_by(tile_size, at => at * at * 7919 % spread - 1_000_000_000_000)
}

fn expect_picks_by_rule(values: [Int], left: Size, wanted: [Int], seed: u64) {
  var picker = Picker {
    streams: Streams(Trials { seed, purpose: :relabel, first: 0, count: lanes }),
  }

  for lane in 0..lanes { picker.picks.wanted[lane] = u64(wanted[lane]) * one }

  var by_rule = [picker; 2]
  draws.Steps.of(values, left, 77).offer_to(edit by_rule)
  banded = Bands.of(values, left, 77) else panic("these values suit bands")
  banded.offer_to(edit picker)
  expect picker == by_rule[0]
}

test "bands make the rule's picks" (seed: u64, size: u32, shrink: u8, shares: [u16; lanes]) {
  left = max(Int(size) >> (shrink % 20), edges[0])
  wanted = shares.map(share => left * share / 65_536)
  expect_picks_by_rule(scattered(500_009), left, wanted, seed)
}

test "bands make the rule's picks when a lane wants almost none of the values, or almost all" {
  left = edges[each(0..edges.size)]
  few = each(
    [0, 1, 2, 15, 16, 17, 48, 49],
    [1600, 1601, 1632, 1664, 1728, 1729, 2000, 3000],
    [1728; 8],
  )
  wanted = if each(true, false) { few.map(count => count) } else { few.map(count => left - count) }
  expect_picks_by_rule(scattered(50_021), left, wanted, 1)
}

test "values suit bands only if a block's sum leaves room for its count" {
  var values = List.filled(tile_size, 0)
  for start in 0..tile_size by 16 { values[start + 1] = count_unit - 1 }
  expect_picks_by_rule(values, 30_000, [28_000; lanes], 1)

  values[0] = 1
  expect Bands.of(values, 30_000, 1) is none
  expect Bands.of(scattered(1 << 40), 30_000, 1) is none
}

// Random draws would hardly ever land on the edge of a band, so this looks at the edges themselves.
fn expect_band_holds<n>(tile: Tile, block: Block<n>, wanted: Int) {
  top = i128(block.band_top([u32(wanted); row], tile.shift)[0])
  expect top + tile.width < 1 << 32
  for offered in 0..2 * n {
    left = Int(block.left) - offered
    expect (top + 1) * left >= i128(wanted) << 32
    expect (top - tile.width - 1) * left < i128(wanted - offered) << 32
  }
}

fn expect_bands_hold<n>(tile: Tile, blocks: [Block<n>], share: u32) {
  for block in [blocks[0], blocks[blocks.size - 1]] {
    most = Int(block.left) - 8 * n
    for wanted in [0, Int((i128(most) * share) >> 32), most] {
      expect_band_holds(tile, block, wanted)
    }
  }
}

test "a draw above a band is never taken, and one below it always is" (
  size: u32,
  shrink: u8,
  share: u32,
) {
  for left in [max(Int(size) >> (shrink % 20), edges[0]), edges[Int(shrink) % edges.size]] {
    banded = Bands.of(scattered(1), left, 1) else panic("these values suit bands")
    match banded.blocks {
      :of_16(blocks) => expect_bands_hold(banded.tile, blocks, share)
      :of_24(blocks) => expect_bands_hold(banded.tile, blocks, share)
      :of_32(blocks) => expect_bands_hold(banded.tile, blocks, share)
      :of_48(blocks) => expect_bands_hold(banded.tile, blocks, share)
    }
  }
}
