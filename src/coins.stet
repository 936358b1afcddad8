// The vector loop that reweights, and that swaps pairs: each lane tosses a coin for each value, and
// keeps it on heads. A random word has the coins for 64 values, with the first in its top bit.
import ./streams { Batch, Streams, lanes }

// Returns each lane's sum of the values that it kept. The same batch always tosses the same coins.
// The additions aren't checked, so the values' magnitudes have to add up to an Int.
pub simd fn sum_heads(values: [Int], batch: Batch) -> [Int; lanes] {
  var streams = Streams(batch), sums = [0; lanes]
  for block in values.chunks(64) {
    var coins = streams.next()
    for value in block {
      for lane in 0..lanes {
        sums[lane] +%= if Int.wrap(coins[lane]) < 0 { value } else { 0 }
        coins[lane] = coins[lane] <<% 1
      }
    }
  }

  sums
}

// Returns what sum_heads would for this many 1s, but takes 64 of them at a step.
pub simd fn count_heads(tosses: Size, batch: Batch) -> [Int; lanes] {
  var streams = Streams(batch), counts = [0; lanes]
  for done in 0..tosses by 64 {
    coins = streams.next()
    unused = 64 - min(tosses - done, 64)
    for lane in 0..lanes { counts[lane] += (coins[lane] >> unused).count_ones() }
  }

  counts
}
