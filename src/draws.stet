// The vector loop that offers values to a batch of trials, and decides each draw by the rule
// itself.
import cpu/simd512
import ./streams { Streams, lanes }

// The count of values that a lane still wants is kept times this, to compare with a draw.
pub const one: u64 = 1 << 32

pub data Picks { wanted: [u64; lanes] = [0; lanes], sums: [Int; lanes] = [0; lanes] }
pub data Picker { streams: Streams, picks: Picks = Picks {} }

pub fn Picks.start_pool(edit self, quota: Size) { @wanted = [u64(quota) * one; lanes] }

// With this many values to come, no lane has taken too many, or can no longer take enough.
pub spec fn Picks.can_finish(self, left: Int) -> Bool {
  every lane in 0..lanes { @wanted[lane] % one == 0 and @wanted[lane] <= left * one }
}

// A random word serves two values, with its low half and then its high half. `left` counts the
// values to come, from each one on. Reading all this takes less time than working it out.
pub data Step { counter: u64, left: [u64; 2], values: [Int; 2] }

// An odd last value is followed by one that no lane wants, since each has its quota by then.
pub fn list_steps(values: [Int], left: Size, counter: u64) -> List<Step> {
  List.filled_by(values.size.ceil_div(2), word => Step {
    counter: counter + u64(word),
    left: [u64(left - 2 * word), u64(left - 2 * word - 1)],
    values: [values[2 * word], if 2 * word + 1 < values.size { values[2 * word + 1] } else { 0 }],
  })
}

// Each draw has to wait for the last one, so it takes two batches to keep a core busy.
pub simd fn offer_steps(steps: [Step], edit pickers: [Picker; 2]) {
  simd512.enable()
  var first = Streams.zeros()
  var second = Streams.zeros()
  var first_picks = Picks {}
  var second_picks = Picks {}
  first.copy_from(pickers[0].streams)
  second.copy_from(pickers[1].streams)
  first_picks.copy_from(pickers[0].picks)
  second_picks.copy_from(pickers[1].picks)
  for step in steps {
    first_picks.offer_step(step, first.next(step.counter))
    second_picks.offer_step(step, second.next(step.counter))
  }

  pickers[0].streams.copy_from(first)
  pickers[1].streams.copy_from(second)
  pickers[0].picks.copy_from(first_picks)
  pickers[1].picks.copy_from(second_picks)
}

inline fn Picks.offer_step(edit self, step: Step, words: [u64; lanes]) {
  var high_halves = [u64(0); lanes]
  for lane in 0..lanes { high_halves[lane] = words[lane] >> 32 }
  @offer(step.values[0], step.left[0], words)
  @offer(step.values[1], step.left[1], high_halves)
}

// A lane draws a place below `left` from its word's low half, and takes the value if that's one of
// the first places that it wants. If both factors come from rows, this is one 32-bit
// multiplication.
pub inline fn takes(word: u64, left: u64, wanted: u64) -> Bool {
  (word & 0xffff_ffff) * (left & 0xffff_ffff) < wanted
}

inline fn Picks.offer(edit self, value: Int, left: u64, words: [u64; lanes]) {
  claim if left < one and old @can_finish(left) { @can_finish(max(Int(left) - 1, 0)) }

  // A lane takes the whole value and counts it, or does neither.
  claim every lane in 0..lanes {
    (@wanted[lane] == old @wanted[lane] -% one and @sums[lane] == old @sums[lane] +% value)
      or (@wanted[lane] == old @wanted[lane] and @sums[lane] == old @sums[lane])
  }

  lefts = [left; lanes]
  for lane in 0..lanes {
    is_taken = takes(words[lane], lefts[lane], @wanted[lane])
    @sums[lane] +%= if is_taken { value } else { 0 }
    @wanted[lane] -%= if is_taken { one } else { 0 }
  }
}

// Like Streams.copy_from, this keeps a local in registers.
pub inline fn Picks.copy_from(edit self, other: Picks) {
  for lane in 0..lanes {
    @wanted[lane] = other.wanted[lane]
    @sums[lane] = other.sums[lane]
  }
}
