// Random numbers for a batch of trials, one in each SIMD lane.
//
// Every trial has its own SFC64 generator, which starts from three words of a SplitMix64 sequence.
// So its numbers depend on the seed and the trial's index, and not on the lane or core that runs
// it.
import cpu/simd512
import ./model { Generator }

// One AVX-512 vector or two of AVX2's. With more lanes, the state no longer fits in registers.
pub const lanes = 8

// Each use of random numbers gets unrelated ones from the same seed.
pub table Purpose | salt: u64 {
  relabel         | 1
  weigh_before    | 2
  weigh_after     | 3
}

// Names `count` trials in a row.
pub data Trials { seed: u64, purpose: Purpose, first: Int, count: Size } where first >= 0

pub type Streams { a: [u64; lanes], b: [u64; lanes], c: [u64; lanes] }

// The plain version's generator for the trial that comes `at` after the first of these.
pub spec fn Trials.generator(self, at: Int) -> Generator {
  Generator.for_trial(@seed, @purpose.salt, @first + at)
}

// A lane's generator, if `counter` is for the next call.
pub spec fn Streams.lane(self, lane: Int, counter: u64) -> Generator {
  require 0 <= lane < lanes

  Generator { a: @a[lane], b: @b[lane], c: @c[lane], counter }
}

// Whether every lane is this many words on from `start`, whose next call has `counter`.
pub spec fn Streams.is_after(self, start: Streams, counter: u64, words: Int) -> Bool {
  every lane in 0..lanes {
    @lane(lane, u64.wrap(counter + words)) == start.lane(lane, counter).after(words)
  }
}

pub proof fn goes_on(
  start: Streams,
  middle: Streams,
  end: Streams,
  counter: u64,
  words: Int,
  more: Int,
) {
  require words >= 0, more >= 0, middle.is_after(start, counter, words)
  require end.is_after(middle, u64.wrap(counter + words), more)
  claim end.is_after(start, counter, words + more)

  prove every lane in 0..lanes {
    end.lane(lane, u64.wrap(counter + words + more))
      == start.lane(lane, counter).after(words + more)
  } by {
    model.words_add_up(start.lane(lane, counter), words, more)
  }
}

// The first lane is for the trial that comes `skipped` after the first of `trials`.
pub simd fn Streams.new(trials: Trials, skipped: Size = 0) -> Streams {
  claim every lane in 0..lanes { result.lane(lane, 1) == trials.generator(skipped + lane) } by {
    unfold Generator.for_trial(trials.seed, trials.purpose.salt, trials.first + skipped + lane)
  }

  simd512.enable()
  key = split_mix(trials.seed, trials.purpose.salt)
  var streams = Streams.zeros()
  first = u64(trials.first) + u64(skipped)
  for lane in 0..lanes {
    position = (first +% u64(lane)) *% 3
    streams.a[lane] = split_mix(key, position +% 1)
    streams.b[lane] = split_mix(key, position +% 2)
    streams.c[lane] = split_mix(key, position +% 3)
  }

  streams
}

pub inline fn Streams.zeros() -> Streams { Streams { a: [0; lanes], b: [0; lanes], c: [0; lanes] } }

// A local that's only copied a lane at a time stays in registers. With `=`, a loop stores it in
// every pass.
pub inline fn Streams.copy_from(edit self, other: Streams) {
  claim self == other

  for lane in 0..lanes {
    @a[lane] = other.a[lane]
    @b[lane] = other.b[lane]
    @c[lane] = other.c[lane]
  }
}

// Returns 64 random bits for each lane. `counter` is 1 in the first call, 2 in the next, and so on.
// That's the same for all trials, so a caller can work it out once for many batches.
pub inline fn Streams.next(edit self, counter: u64) -> [u64; lanes] {
  claim every lane in 0..lanes {
    result[lane] == (old self).lane(lane, counter).word()
      and @lane(lane, counter +% 1) == (old self).lane(lane, counter).next()
  }

  var words = [u64(0); lanes]
  for lane in 0..lanes {
    words[lane] = @a[lane] +% counter +% @b[lane]
    @a[lane] = @b[lane] ^ (@b[lane] >> 11)
    @b[lane] = @c[lane] +% (@c[lane] <<% 3)
    @c[lane] = @c[lane].rotate_left(24) +% words[lane]
  }

  words
}

// Each word's low half, and then its high half. That's how a vector holds them, so it's free.
pub inline fn halves(words: [u64; lanes]) -> [u32; 2 * lanes] {
  claim every k in 0..2 * lanes {
    result[k] == if k % 2 == 0 { words[k / 2] % (1 << 32) } else { words[k / 2] / (1 << 32) }
  }

  var halves = [u32(0); 2 * lanes]
  for lane in 0..lanes {
    halves[2 * lane] = u32.wrap(words[lane])
    halves[2 * lane + 1] = u32.wrap(words[lane] >> 32)
  }

  halves
}

// The word at this position, counting from 1, of the SplitMix64 sequence that starts from `key`.
pub inline fn split_mix(key: u64, position: u64) -> u64 {
  claim result == model.split_mix(key, position)

  var word = key +% position *% 0x9e37_79b9_7f4a_7c15
  word = (word ^ (word >> 30)) *% 0xbf58_476d_1ce4_e5b9
  word = (word ^ (word >> 27)) *% 0x94d0_49bb_1331_11eb
  word ^ (word >> 31)
}
