// The vector loop that relabels: each lane picks its own random subset of an exact size.
//
// It's selection sampling (Knuth's Algorithm S). A lane takes each value with the probability
// wanted / left, so it needs no shuffle and no memory, and all lanes read the same value at once.
import ./streams { Streams, Trials, lanes }

// Values that may trade places, and how many of them a trial picks. A draw has 32 bits, which
// limits how many it can choose among.
pub data Pool { values: List<Int>, quota: Size } where quota <= values.size < 1 << 32

// Returns each lane's sum of the values that it picked from all the pools. The additions aren't
// checked, so the values' magnitudes have to add up to an Int.
pub simd fn sum_picks(pools: [Pool], trials: Trials) -> [Int; lanes] {
  var streams = Streams(trials), sums = [0; lanes], counter: u64 = 1
  for pool in pools {
    picks = pick_from(pool, counter, edit streams)
    counter += u64(pool.values.size.ceil_div(2))
    for lane in 0..lanes { sums[lane] +%= picks.sums[lane] }
  }

  sums
}

// `left` is the same in every lane, and is kept as a row so that it stays in a vector register.
data Picks { left: [u64; lanes], wanted: [Int; lanes], sums: [Int; lanes] }

// With this many values to come, no lane has taken too many, or can no longer take enough.
spec fn Picks.can_finish(self, left: Int) -> Bool {
  every lane in 0..lanes { @left[lane] == left and 0 <= @wanted[lane] <= left }
}

inline fn pick_from(pool: Pool, counter: u64, edit streams: Streams) -> Picks {
  // Whatever its random numbers, a lane ends with its quota exactly filled.
  tested claim every lane in 0..lanes { result.wanted[lane] == 0 }

  values = pool.values
  var picks = Picks {
    left: [u64(values.size); lanes],
    wanted: [pool.quota; lanes],
    sums: [0; lanes],
  }

  // A random word serves two values, with its low half and then its high half.
  var at: Size = 0
  while at + 2 <= values.size {
    invariant at <= values.size and picks.can_finish(values.size - at)

    var words = streams.next(counter +% u64(at / 2))
    picks.offer(values[at], words)
    for lane in 0..lanes { words[lane] >>= 32 }
    picks.offer(values[at + 1], words)
    at += 2
  }

  if at < values.size {
    picks.offer(values[at], streams.next(counter +% u64(at / 2)))
  }

  picks
}

// Each lane draws a place below `left` from its word's low half, and takes the value if that's one
// of the first `wanted` places.
inline fn Picks.offer(edit self, value: Int, words: [u64; lanes]) {
  proved require 0 < @left[0] < 1 << 32 and @can_finish(@left[0])
  tested claim @can_finish(old @left[0] - 1)

  // A lane takes the whole value and counts it, or does neither.
  tested claim every lane in 0..lanes {
    (@wanted[lane] == old @wanted[lane] - 1 and @sums[lane] == old @sums[lane] +% value)
      or (@wanted[lane] == old @wanted[lane] and @sums[lane] == old @sums[lane])
  }

  for lane in 0..lanes {
    // With both factors masked, this is a single 32-bit multiplication.
    place = Int(((words[lane] & 0xffff_ffff) * (@left[lane] & 0xffff_ffff)) >> 32)
    mask = if place < @wanted[lane] { -1 } else { 0 }
    @sums[lane] +%= value & mask
    @wanted[lane] +%= mask
    @left[lane] -%= 1
  }
}
