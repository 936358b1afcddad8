// Relabels: each trial picks its own random subset of an exact size.
//
// It's selection sampling (Knuth's Algorithm S). A trial takes each value with the probability
// wanted / left, so it needs no shuffle and no memory, and all lanes read the same value at once.
// What's the same for all trials is worked out once, a tile of values at a time.
import parallel
import ./bands { Bands, tile_size }
import ./draws { Picker, Steps }
import ./streams { Streams, Trials, lanes }

// How many values may trade places, and how many of them a trial picks. A draw has 32 bits, which
// limits how many it can choose among.
pub data Pool { size: Size, quota: Size } where quota <= size < 1 << 32

// The cores prepare about this many values together, and then share out the trials.
const slab_size = 16 * tile_size

// It isn't worth moving trials to another core to offer them fewer values than this in all.
const min_task_size = 8192

// Returns each trial's sum of the values that it picked from all the pools.
// `unpack(pool, start, edit values)` copies out a run of a pool's values. The additions aren't
// checked, so the values' magnitudes have to add up to less than 2^62.
pub fn sum_picks(
  pools: [Pool],
  trials: Trials,
  unpack: pure fn(Size, Size, edit [Int]),
) -> List<Int> {
  var twins = List.filled_by(trials.count.ceil_div(2 * lanes), at => [
    Picker { streams: Streams(trials, 2 * at * lanes) },
    Picker { streams: Streams(trials, (2 * at + 1) * lanes) },
  ])

  for slab in list_spans(pools).chunks_by(span => span.counter / (slab_size / 2)) {
    tiles = parallel.map(slab, span => {
      var values = [0; tile_size]
      unpack(span.pool, span.start, edit values[..span.size])
      Tile(pools[span.pool], span, values[..span.size])
    })

    per_task = min_task_size.ceil_div(slab.sum(span => span.size))
    twins.parallel_chunks(per_task, (_, edit task) => {
      for edit pickers in task {
        for tile in tiles { tile.offer_to(edit pickers) }
      }
    })
  }

  List.filled_by(trials.count, at => twins[at / (2 * lanes)][at / lanes % 2].picks.sums[at % lanes])
}

// A tile's place in its pool, and the counter of its first random word.
data Span { pool: Size, start: Size, size: Size, counter: u64 }

fn list_spans(pools: [Pool]) -> List<Span> {
  var spans = List<Span>(), counter: u64 = 1
  for at, pool in pools {
    for start in 0..pool.size by tile_size {
      size = min(pool.size - start, tile_size)
      spans.push(Span { pool: at, start, size, counter })
      counter += u64(size.ceil_div(2))
    }
  }

  spans
}

// Only a pool's first tile has a quota.
data Tile { quota: Size?, method: Method }
type Method = by_rule(Steps) | by_bands(Bands)

fn Tile.new(pool: Pool, span: Span, values: [Int]) -> Tile {
  left = pool.size - span.start
  method: Method = match take Bands.of(values, left, span.counter) {
    some(banded) => :by_bands(banded)
    none => :by_rule(Steps.of(values, left, span.counter))
  }

  Tile { quota: if span.start == 0 { pool.quota } else { none }, method }
}

fn Tile.offer_to(self, edit pickers: [Picker; 2]) {
  if @quota is some(quota) {
    for edit picker in pickers { picker.picks.start_pool(quota) }
  }

  match @method {
    :by_rule(steps) => steps.offer_to(edit pickers)
    :by_bands(banded) => for edit picker in pickers { banded.offer_to(edit picker) }
  }
}
