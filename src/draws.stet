// The vector loop that offers values to a batch of trials, and decides each draw by the rule
// itself.
import cpu/simd512
import ./magnitudes { magnitude, magnitude_of }
import ./model { Deal }
import ./streams { Streams, lanes }

// The count of values that a lane still wants is kept times this, to compare with a draw.
pub const one: u64 = 1 << 32

pub data Picks { wanted: [u64; lanes] = [0; lanes], sums: [Int; lanes] = [0; lanes] }
pub data Picker { streams: Streams, picks: Picks = Picks {} }

pub fn Picks.start_pool(edit self, quota: Size) { @wanted = [u64(quota) * one; lanes] }

// A stretch of a pool's values. `left` counts the pool's values from the first of these on, and
// `counter` is for the first random word. Only a pool's last stretch can end in the middle of a
// word.
pub spec data Stretch { values: List<Int>, left: Int, counter: u64 }

pub spec fn Stretch.is_valid(self) -> Bool {
  @values.size <= @left < one and (@values.size % 2 == 0 or @values.size == @left)
}

// What the plain version would do with a stretch, in a lane's place.
pub spec fn Picker.deal(self, lane: Int, stretch: Stretch) -> Deal {
  require 0 <= lane < lanes

  Deal {
    generator: @streams.lane(lane, stretch.counter),
    size: stretch.left,
    quota: @picks.wanted[lane] / one,
  }
}

// Every lane can still end with its quota, and no pick can make its sum wrap.
pub spec fn Picker.is_ready(self, stretch: Stretch) -> Bool {
  @picks.can_finish(stretch.left) and every sum in @picks.sums {
    magnitude_of(sum) + magnitude(stretch.values) <= Int.max_value()
  }
}

// Whether a lane has got from `before` to here, by dealing the first `count` values of a stretch.
pub spec fn Picks.has_dealt(self, before: Picker, lane: Int, stretch: Stretch, count: Int) -> Bool {
  require 0 <= lane < lanes, 0 <= count <= stretch.values.size

  deal = before.deal(lane, stretch)
  @wanted[lane] == deal.wanted(count) * one
    and @sums[lane] == before.picks.sums[lane] + deal.sum(stretch.values[..count])
}

// Whether every lane has done with a stretch just what the plain version would.
pub spec fn Picker.has_dealt(self, before: Picker, stretch: Stretch) -> Bool {
  words = stretch.values.size.ceil_div(2)
  @streams.is_after(before.streams, stretch.counter, words)
    and every lane in 0..lanes { @picks.has_dealt(before, lane, stretch, stretch.values.size) }
}

// With this many values to come, no lane has taken too many, or can no longer take enough.
pub spec fn Picks.can_finish(self, left: Int) -> Bool {
  every lane in 0..lanes { @wanted[lane] % one == 0 and @wanted[lane] <= left * one }
}

// A random word serves two values, with its low half and then its high half. `left` counts the
// values to come, from each one on. Reading all this takes less time than working it out.
data Step { counter: u64, left: [u64; 2], values: [Int; 2] }

pub type Steps { list: List<Step>, pub readonly stretch: ProofOnly<Stretch> }
  claim @stretch.is_valid() and @list.size == @stretch.values.size.ceil_div(2)
  claim every word, step in @list { step.is_for(@stretch, word) }

spec fn Step.is_for(self, stretch: Stretch, word: Int) -> Bool {
  @counter == stretch.counter + word
    and @left[0] == stretch.left - 2 * word
    and @left[1] == stretch.left - 2 * word - 1
    and @values[0] == stretch.values.get(2 * word)
    and @values[1] == (stretch.values.get(2 * word + 1) else 0)
}

// An odd last value is followed by one that no lane wants, since each has its quota by then.
pub fn Steps.of(values: [Int], left: Size, counter: u64) -> Steps {
  spec stretch = Stretch { values, left, counter }
  proved require stretch.is_valid()
  claim result.stretch == stretch

  list = List.filled_by(values.size.ceil_div(2), word => Step {
    counter: counter + u64(word),
    left: [u64(left - 2 * word), u64(left - 2 * word - 1)],
    values: [values[2 * word], if 2 * word + 1 < values.size { values[2 * word + 1] } else { 0 }],
  })

  Steps { list, stretch: proof_only(stretch) }
}

// Each draw has to wait for the last one, so it takes two batches to keep a core busy.
pub simd fn Steps.offer_to(self, edit pickers: [Picker; 2]) {
  proved require pickers[0].is_ready(@stretch) and pickers[1].is_ready(@stretch)
  claim pickers[0].has_dealt(old pickers[0], @stretch)
    and pickers[1].has_dealt(old pickers[1], @stretch)

  simd512.enable()
  var first = Streams.zeros()
  var second = Streams.zeros()
  var first_picks = Picks {}
  var second_picks = Picks {}
  first.copy_from(pickers[0].streams)
  second.copy_from(pickers[1].streams)
  first_picks.copy_from(pickers[0].picks)
  second_picks.copy_from(pickers[1].picks)
  for _word, step in @list {
    spec count = min(2 * _word, @stretch.values.size)

    invariant every lane in 0..lanes { first_picks.has_dealt(pickers[0], lane, @stretch, count) }
    invariant every lane in 0..lanes { second_picks.has_dealt(pickers[1], lane, @stretch, count) }

    first_picks.offer_step(step, edit first, proof_only(pickers[0]), @stretch, proof_only(_word))
    second_picks.offer_step(step, edit second, proof_only(pickers[1]), @stretch, proof_only(_word))
  }

  pickers[0].streams.copy_from(first)
  pickers[1].streams.copy_from(second)
  pickers[0].picks.copy_from(first_picks)
  pickers[1].picks.copy_from(second_picks)
}

inline fn Picks.offer_step(
  edit self,
  step: Step,
  edit streams: Streams,
  start: ProofOnly<Picker>,
  stretch: ProofOnly<Stretch>,
  word: ProofOnly<Int>,
) {
  proved require stretch.is_valid() and start.is_ready(stretch)
  proved require 0 <= 2 * word < stretch.values.size and step.is_for(stretch, word)
  proved require streams.is_after(start.streams, stretch.counter, word)
  proved require every lane in 0..lanes { @has_dealt(start, lane, stretch, 2 * word) }
  claim streams.is_after(start.streams, stretch.counter, word + 1)
  claim every lane in 0..lanes {
    @has_dealt(start, lane, stretch, min(2 * word + 2, stretch.values.size))
  }

  words = streams.next(step.counter)
  var high_halves = [u64(0); lanes]
  for lane in 0..lanes { high_halves[lane] = words[lane] >> 32 }
  spec at_first = self
  @offer(step.values[0], step.left[0], words)
  spec at_second = self
  prove every lane in 0..lanes { @has_dealt(start, lane, stretch, 2 * word + 1) } by {
    deals_one_more(at_first, self, start, lane, stretch, 2 * word, words[lane])
  }

  @offer(step.values[1], step.left[1], high_halves)
  prove every lane in 0..lanes {
    @has_dealt(start, lane, stretch, min(2 * word + 2, stretch.values.size))
  } by {
    model.can_always_finish(start.deal(lane, stretch), 2 * word + 1)
    if 2 * word + 1 < stretch.values.size {
      deals_one_more(at_second, self, start, lane, stretch, 2 * word + 1, high_halves[lane])
    }
  }
}

// Whether a lane has got from `before` to here by one draw.
spec fn Picks.has_drawn(self, before: Picks, lane: Int, value: Int, left: Int, word: u64) -> Bool {
  require 0 <= lane < lanes

  if (word % one) * (left % one) < before.wanted[lane] {
    @wanted[lane] == before.wanted[lane] -% one
      and @sums[lane] == Int.wrap(before.sums[lane] + value)
  } else {
    @wanted[lane] == before.wanted[lane] and @sums[lane] == before.sums[lane]
  }
}

proof fn deals_one_more(
  before: Picks,
  after: Picks,
  start: Picker,
  lane: Int,
  stretch: Stretch,
  at: Int,
  word: u64,
) {
  require 0 <= lane < lanes,
    0 <= at < stretch.values.size,
    stretch.is_valid(),
    start.is_ready(stretch)
  require before.has_dealt(start, lane, stretch, at),
    word % one == start.deal(lane, stretch).draw(at)
  require after.has_drawn(before, lane, stretch.values[at], stretch.left - at, word)
  claim after.has_dealt(start, lane, stretch, at + 1)

  model.can_always_finish(start.deal(lane, stretch), at + 1)
  magnitudes.of_parts(stretch.values, 0, at + 1)
}

// A lane draws a place below `left` from its word's low half, and takes the value if that's one of
// the first places that it wants. If both factors come from rows, this is one 32-bit
// multiplication.
pub inline fn takes(word: u64, left: u64, wanted: u64) -> Bool {
  claim result == ((word % one) * (left % one) < wanted)

  (word & 0xffff_ffff) * (left & 0xffff_ffff) < wanted
}

inline fn Picks.offer(edit self, value: Int, left: u64, words: [u64; lanes]) {
  claim if left < one and old @can_finish(left) { @can_finish(max(Int(left) - 1, 0)) }
  claim every lane in 0..lanes { @has_drawn(old self, lane, value, left, words[lane]) }

  lefts = [left; lanes]
  for lane in 0..lanes {
    is_taken = takes(words[lane], lefts[lane], @wanted[lane])
    @sums[lane] +%= if is_taken { value } else { 0 }
    @wanted[lane] -%= if is_taken { one } else { 0 }
  }
}

// Like Streams.copy_from, this keeps a local in registers.
pub inline fn Picks.copy_from(edit self, other: Picks) {
  claim self == other

  for lane in 0..lanes {
    @wanted[lane] = other.wanted[lane]
    @sums[lane] = other.sums[lane]
  }
}
