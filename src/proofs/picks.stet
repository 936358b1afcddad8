// Follows each lane through the pools, a tile at a time.
part of picks

import ../magnitudes

spec data Plan { trials: Trials, pools: List<model.Pool> }

spec fn Plan.is_valid(self) -> Bool {
  model.pooled_magnitude(@pools) <= max_total
    and every pool in @pools { 0 <= pool.quota <= pool.values.size < one }
}

// The first `done` spans have been offered.
spec data Progress { plan: Plan, spans: List<Span>, done: Size }

// Which two batches of the trials.
spec data Twin { number: Int }

// The pools before this one have been dealt out, and so have its first `start` values.
spec data Place { pool: Int, start: Int }

// Whether there are no values between two places.
spec fn Place.leads_to(self, next: Place, pools: [model.Pool]) -> Bool {
  self == next
    or (0 <= @pool < next.pool <= pools.size
      and next.start == 0
      and @start == pools[@pool].values.size
      and every between in @pool + 1..next.pool { pools[between].values.size == 0 })
}

spec fn Span.first(self) -> Place { Place { pool: @pool, start: @start } }

spec fn Span.end(self) -> Place { Place { pool: @pool, start: @start + @size } }

spec fn end_of(spans: [Span], count: Int) -> Place {
  if 0 < count <= spans.size { spans[count - 1].end() } else { Place { pool: 0, start: 0 } }
}

spec fn Span.is_in(self, pools: [model.Pool]) -> Bool {
  @pool < pools.size
    and 0 < @size <= pools[@pool].values.size - @start
    and @start % 2 == 0
    and @counter == 1 + model.count_words(pools[..@pool]) + @start / 2
}

spec fn are_in_order(spans: [Span], pools: [model.Pool]) -> Bool {
  every at, span in spans {
    span.is_in(pools) and end_of(spans, at).leads_to(span.first(), pools)
  }
}

spec fn Span.stretch(self, pool: [Int]) -> Stretch {
  require @start + @size <= pool.size

  Stretch { values: pool[@start..@start + @size], left: pool.size - @start, counter: @counter }
}

spec fn Tile.stretch(self) -> Stretch {
  match @method {
    :by_rule(steps) => steps.stretch
    :by_bands(banded) => banded.stretch
  }
}

spec fn Tile.is_for(self, pools: [model.Pool], span: Span) -> Bool {
  span.is_in(pools)
    and @stretch() == span.stretch(pools[span.pool].values)
    and if span.start == 0 { @quota == pools[span.pool].quota } else { @quota is none }
}

// Whether a lane is where the plain version of its trial is, at this place.
spec fn Plan.has_lane_at(self, picker: Picker, lane: Int, trial: Int, place: Place) -> Bool {
  require 0 <= lane < lanes

  if place.start < 0 or not (0 <= place.pool <= @pools.size) { return false }
  generator = @trials.generator(trial)
  words = model.count_words(@pools[..place.pool]) + place.start.ceil_div(2)
  if picker.streams.lane(lane, u64.wrap(1 + words)) != generator.after(words) { return false }

  earlier = generator.sum_deals(@pools, place.pool)
  if place.start == 0 { return picker.picks.sums[lane] == earlier }
  if place.pool == @pools.size or place.start > @pools[place.pool].values.size { return false }

  deal = generator.deal(@pools, place.pool)
  picker.picks.wanted[lane] == deal.wanted(place.start) * one
    and picker.picks.sums[lane] == earlier + deal.sum(@pools[place.pool].values[..place.start])
}

// The picker's first lane is for `trial`.
spec fn Plan.has_picker_at(self, picker: Picker, trial: Int, place: Place) -> Bool {
  opaque

  every lane in 0..lanes { @has_lane_at(picker, lane, trial + lane, place) }
}

spec fn Plan.has_twins_at(self, pickers: [Picker; 2], number: Int, place: Place) -> Bool {
  @has_picker_at(pickers[0], 2 * lanes * number, place)
    and @has_picker_at(pickers[1], 2 * lanes * number + lanes, place)
}

proof fn lane_moves_on(
  plan: Plan,
  picker: Picker,
  lane: Int,
  trial: Int,
  place: Place,
  next: Place,
) {
  require 0 <= lane < lanes,
    place.leads_to(next, plan.pools),
    plan.has_lane_at(picker, lane, trial, place)
  decreases next.pool - place.pool
  claim plan.has_lane_at(picker, lane, trial, next)

  if place != next {
    lane_moves_on(plan, picker, lane, trial, Place { pool: place.pool + 1, start: 0 }, next)
  }
}

proof fn moves_on(plan: Plan, picker: Picker, trial: Int, place: Place, next: Place) {
  require place.leads_to(next, plan.pools), plan.has_picker_at(picker, trial, place)
  claim plan.has_picker_at(picker, trial, next)

  prove every lane in 0..lanes { plan.has_lane_at(picker, lane, trial + lane, next) } by {
    lane_moves_on(plan, picker, lane, trial + lane, place, next)
  }
}

// Whether each lane's deal for a span is the rest of its trial's deal for the pool.
spec fn Plan.has_started(self, picker: Picker, trial: Int, span: Span) -> Bool {
  require span.is_in(@pools)

  every lane in 0..lanes {
    generator = @trials.generator(trial + lane)
    (deal, values) = (generator.deal(@pools, span.pool), @pools[span.pool].values)
    picker.deal(lane, span.stretch(values)) == deal.rest(span.start)
      and picker.picks.sums[lane]
        == generator.sum_deals(@pools, span.pool) + deal.sum(values[..span.start])
  }
}

proof fn can_start(plan: Plan, arrived: Picker, started: Picker, trial: Int, span: Span) {
  require plan.is_valid(), span.is_in(plan.pools), plan.has_picker_at(arrived, trial, span.first())
  require started.streams == arrived.streams, started.picks.sums == arrived.picks.sums
  require every lane in 0..lanes {
    started.picks.wanted[lane]
      == if span.start == 0 {
        plan.pools[span.pool].quota * one
      } else {
        Int(arrived.picks.wanted[lane])
      }
  }

  claim plan.has_started(started, trial, span)
  claim started.is_ready(span.stretch(plan.pools[span.pool].values))

  values = plan.pools[span.pool].values
  magnitudes.of_parts(values, span.start, span.start + span.size)
  prove model.pooled_magnitude(plan.pools[..span.pool]) + magnitudes.magnitude(values) <= max_total
  prove every lane in 0..lanes {
    generator = plan.trials.generator(trial + lane)
    deal = generator.deal(plan.pools, span.pool)
    started.deal(lane, span.stretch(values)) == deal.rest(span.start)
      and started.picks.wanted[lane] == deal.wanted(span.start) * one
      and deal.wanted(span.start) <= values.size - span.start
      and started.picks.sums[lane]
        == generator.sum_deals(plan.pools, span.pool) + deal.sum(values[..span.start])
  } by {
    generator = plan.trials.generator(trial + lane)
    model.words_add_up(generator, model.count_words(plan.pools[..span.pool]), span.start / 2)
    model.can_always_finish(generator.deal(plan.pools, span.pool), span.start)
  }
}

proof fn gets_to_the_end(plan: Plan, started: Picker, ended: Picker, trial: Int, span: Span) {
  require plan.is_valid(), span.is_in(plan.pools), plan.has_started(started, trial, span)

  spec values = plan.pools[span.pool].values

  require ended.has_dealt(started, span.stretch(values))

  claim plan.has_picker_at(ended, trial, span.end())
  claim ended.picks.can_finish(values.size - span.start - span.size)

  (words, end) = (model.count_words(plan.pools[..span.pool]), span.start + span.size)
  prove every lane in 0..lanes {
    plan.has_lane_at(ended, lane, trial + lane, span.end())
      and ended.picks.wanted[lane] % one == 0
      and ended.picks.wanted[lane] <= (values.size - end) * one
  } by {
    generator = plan.trials.generator(trial + lane)
    deal = generator.deal(plan.pools, span.pool)
    prove ended.picks.has_dealt(started, lane, span.stretch(values), span.size)
    model.rest_goes_on(deal, values, span.start, end)
    model.can_always_finish(deal, end)
    model.words_add_up(generator, words, span.start / 2)
    model.words_add_up(generator, words + span.start / 2, span.size.ceil_div(2))
  }
}
