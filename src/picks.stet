// Relabels: each trial picks its own random subset of an exact size.
//
// It's selection sampling (Knuth's Algorithm S). A trial takes each value with the probability
// wanted / left, so it needs no shuffle and no memory, and all lanes read the same value at once.
// What's the same for all trials is worked out once, a tile of values at a time.
part proofs/picks

import parallel
import ./bands { Bands, tile_size }
import ./column { Column }
import ./decimal { max_total }
import ./draws { Picker, Steps, Stretch, one }
import ./model
import ./streams { Streams, Trials, lanes }

// Values from each group that may trade places. A trial picks as many as the after group has. A
// draw has 32 bits, which limits how many it can choose among.
pub data Pool { before: read Column, after: read Column }
  where before.size() + after.size() < 1 << 32

pub fn Pool.size(self) -> Size { @before.size() + @after.size() }

pub fn Pool.quota(self) -> Size { @after.size() }

pub spec fn plain_pools(pools: [Pool]) -> [model.Pool] {
  opaque

  claim result.size == pools.size
  claim every at, pool in pools {
    result[at] == model.Pool {
      values: pool.before.values + pool.after.values,
      quota: pool.after.values.size,
    }
  }

  pools.map(pool => model.Pool {
    values: pool.before.values + pool.after.values,
    quota: pool.after.values.size,
  })
}

// Counts `start` through the before group's values and on into the after group's.
fn Pool.unpack(self, start: Size, edit values: [Int]) {
  require start + values.size <= @size()
  claim values == (@before.values + @after.values)[start..start + values.size]

  seam = @before.size()
  from_before = (seam - start).clamp(0, values.size)
  @before.unpack(min(start, seam), edit values[..from_before])
  @after.unpack(max(start - seam, 0), edit values[from_before..])
}

// The cores prepare about this many values together, and then share out the trials.
const slab_size = 16 * tile_size

// It isn't worth moving trials to another core to offer them fewer values than this in all.
const min_task_size = 8192

// Returns each trial's sum of the values that it picked from all the pools.
pub fn sum_picks(pools: [Pool], trials: Trials) -> List<Int> {
  spec plain = plain_pools(pools)

  // The additions aren't checked.
  proved require model.pooled_magnitude(plain) <= max_total

  // Each trial has the plain version's sum, which takes exactly its quota from every pool.
  claim result.size == trials.count
  claim every at, sum in result { sum == trials.generator(at).sum_deals(plain, pools.size) }

  spec plan = Plan { trials, pools: plain }
  var twins = List.filled_by(trials.count.ceil_div(2 * lanes), at => [
    Picker { streams: Streams(trials, 2 * at * lanes) },
    Picker { streams: Streams(trials, (2 * at + 1) * lanes) },
  ])

  spans = list_spans(pools)
  var done: Size = 0
  while done < spans.size {
    invariant done <= spans.size and twins.size == trials.count.ceil_div(2 * lanes)
    invariant every at, pickers in twins { plan.has_twins_at(pickers, at, end_of(spans, done)) }

    slab = first_slab(spans[done..])
    tiles = prepare(pools, slab)
    prove every at, tile in tiles { tile.is_for(plain, spans[done + at]) }
    progress: ProofOnly<Progress> = proof_only(Progress { plan, spans, done })
    per_task = min_task_size.ceil_div(slab.sum(span => span.size))
    twins.parallel_chunks(per_task, (first, edit task) => {
      invariant every at, pickers in twins {
        plan.has_twins_at(
          pickers,
          at,
          end_of(spans, if at < first { done + slab.size } else { done }),
        )
      }

      offer_tiles(tiles, edit task, first, progress)
    })

    done += slab.size
  }

  prove every at in 0..trials.count {
    twins[at / (2 * lanes)][at / lanes % 2].picks.sums[at % lanes]
      == trials.generator(at).sum_deals(plain, pools.size)
  } by {
    picker = twins[at / (2 * lanes)][at / lanes % 2]
    moves_on(plan, picker, at - at % lanes, end_of(spans, spans.size), Place {
      pool: pools.size,
      start: 0,
    })
  }

  List.filled_by(trials.count, at => twins[at / (2 * lanes)][at / lanes % 2].picks.sums[at % lanes])
}

// A tile's place in its pool, and the counter of its first random word.
data Span { pool: Size, start: Size, size: Size, counter: u64 }

fn list_spans(pools: [Pool]) -> List<Span> {
  spec plain = plain_pools(pools)
  claim are_in_order(result, plain)
  claim end_of(result, result.size).leads_to(Place { pool: pools.size, start: 0 }, plain)

  var spans = List<Span>(), counter: u64 = 1
  for at, pool in pools {
    invariant are_in_order(spans, plain) and counter == 1 + model.count_words(plain[..at])

    var start: Size = 0
    while start < pool.size() {
      invariant start <= pool.size() and (start % 2 == 0 or start == pool.size())
      invariant counter == 1 + model.count_words(plain[..at]) + start.ceil_div(2)
      invariant are_in_order(spans, plain)
      invariant end_of(spans, spans.size).leads_to(Place { pool: at, start }, plain)

      size = min(pool.size() - start, tile_size)
      spans.push(Span { pool: at, start, size, counter })
      counter += u64(size.ceil_div(2))
      start += size
    }
  }

  spans
}

fn first_slab(spans: [Span]) -> [Span] {
  claim result.size <= spans.size and result == spans[..result.size]

  number = spans[0].counter / (slab_size / 2)
  spans[..spans.find_where(span => span.counter / (slab_size / 2) != number) else spans.size]
}

// Only a pool's first tile has a quota.
data Tile { quota: Size?, method: Method }
type Method = by_rule(Steps) | by_bands(Bands)

fn prepare(pools: [Pool], spans: [Span]) -> List<Tile> {
  proved require every span in spans { span.is_in(plain_pools(pools)) }
  claim result.size == spans.size
  claim every at, tile in result { tile.is_for(plain_pools(pools), spans[at]) }

  parallel.filled_by(spans.size, at => Tile(pools[spans[at].pool], spans[at]))
}

fn Tile.new(pool: Pool, span: Span) -> Tile {
  require span.size % 2 == 0 or span.start + span.size == pool.size()
  claim result.quota == if span.start == 0 { some(pool.quota()) } else { none }
  claim span.start + span.size <= pool.size()
    and result.stretch() == span.stretch(pool.before.values + pool.after.values)

  var buffer = [0; tile_size]
  pool.unpack(span.start, edit buffer[..span.size])
  (values, left) = (buffer[..span.size], pool.size() - span.start)
  method: Method = match take Bands.of(values, left, span.counter) {
    some(banded) => :by_bands(banded)
    none => :by_rule(Steps.of(values, left, span.counter))
  }

  Tile { quota: if span.start == 0 { pool.quota() } else { none }, method }
}

// The tiles are for the spans from `done` on, and the task has the twins from `first` on.
fn offer_tiles(tiles: [Tile], edit task: [[Picker; 2]], first: Int, progress: ProofOnly<Progress>) {
  spec plan = progress.plan
  spec spans = progress.spans
  spec done = progress.done
  proved require plan.is_valid()
    and are_in_order(spans, plan.pools)
    and done + tiles.size <= spans.size
  proved require every at, tile in tiles { tile.is_for(plan.pools, spans[done + at]) }
  proved require every at, pickers in task {
    plan.has_twins_at(pickers, first + at, end_of(spans, done))
  }

  claim every at, pickers in task {
    plan.has_twins_at(pickers, first + at, end_of(spans, done + tiles.size))
  }

  for _number, edit pickers in task {
    for _at, tile in tiles {
      spec (span, trial) = (spans[done + _at], 2 * lanes * (first + _number))

      // Both batches start the span where they ended the last one.
      proof {
        moves_on(plan, pickers[0], trial, end_of(spans, done + _at), span.first())
        moves_on(plan, pickers[1], trial + lanes, end_of(spans, done + _at), span.first())
      }

      tile.offer_to(
        edit pickers,
        proof_only(plan),
        proof_only(span),
        proof_only(Twin { number: first + _number }),
      )
    }
  }
}

fn Tile.offer_to(
  self,
  edit pickers: [Picker; 2],
  plan: ProofOnly<Plan>,
  span: ProofOnly<Span>,
  twin: ProofOnly<Twin>,
) {
  proved require plan.is_valid() and @is_for(plan.pools, span) and span.is_in(plan.pools)
  proved require plan.has_twins_at(pickers, twin.number, span.first())
  claim plan.has_twins_at(pickers, twin.number, span.end())

  // Each lane ends a whole pool with exactly its quota.
  claim if span.start + span.size == plan.pools[span.pool].values.size {
    pickers[0].picks.can_finish(0) and pickers[1].picks.can_finish(0)
  }

  spec (arrived, trial) = (pickers, 2 * lanes * twin.number)
  if @quota is some(quota) {
    pickers[0].picks.start_pool(quota)
    pickers[1].picks.start_pool(quota)
  }

  spec started = pickers
  proof can_start(plan, arrived[0], started[0], trial, span)
  proof can_start(plan, arrived[1], started[1], trial + lanes, span)
  match @method {
    :by_rule(steps) => steps.offer_to(edit pickers)
    :by_bands(banded) => {
      banded.offer_to(edit pickers[0])
      banded.offer_to(edit pickers[1])
    }
  }

  proof gets_to_the_end(plan, started[0], pickers[0], trial, span)
  proof gets_to_the_end(plan, started[1], pickers[1], trial + lanes, span)
}
