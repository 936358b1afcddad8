// What's been read of a group so far, in the finest units that any of it needs.
import ./column { Column, with_amounts }
import ./exact { Numbers, Scale, are_same_numbers }
import ./group { Group }
import ./magnitudes { magnitude }

// The files have to be read in a slower way.
pub data GaveUp {}

pub type Tally { pub readonly scale: Scale, pub readonly sums: Column, pub sizes: Column }
  claim magnitude(@sums.values) <= @scale.magnitude

pub fn Tally.new() -> Tally { Tally { scale: Scale {}, sums: Column(), sizes: Column() } }

// Zeros, with room to add sums and sizes like those of `like`.
pub fn Tally.zeros(like: Tally) -> Tally {
  sums = Column.zeros(like.sums)
  Tally { scale: Scale {}, sums, sizes: Column.zeros(like.sizes) }
}

// Makes room for more numbers, and returns them in the same units.
fn Tally.admit(edit self, take more: Numbers) -> List<Int> {
  claim if succeeds {
    are_same_numbers(@sums.values, @scale.exponent, old @sums.values, old @scale.exponent)
      and are_same_numbers(result, @scale.exponent, more.values, more.scale.exponent)
      and magnitude(@sums.values) + magnitude(result) <= @scale.magnitude
      and @sums.total == (old @scale).convert(old @sums.total, @scale)
      and result.sum() == more.scale.convert(more.values.sum(), @scale)
  }

  joined = @scale.joined(more.scale) else fail GaveUp {}
  rescale(edit @sums, @scale, joined)
  @scale = joined
  more.into_units(joined)
}

fn rescale(edit sums: Column, scale: Scale, finer: Scale) {
  proved require magnitude(sums.values) <= scale.magnitude and scale.can_become(finer)
  claim are_same_numbers(sums.values, finer.exponent, old sums.values, scale.exponent)
  claim magnitude(sums.values) <= scale.magnitude_in(finer)
  claim sums.total == scale.convert(old sums.total, finer)

  factor = scale.factor_to(finer)
  spec before = sums.values
  sums.multiply(factor)
  proof exact.rescaled(before, scale, sums.values, finer, factor)
}

pub fn Tally.append(edit self, take sums: Numbers, sizes: [Int]) {
  // It keeps every number that it had, and every new one after those.
  spec had = old @sums.values
  claim if succeeds {
    @sums.values.size == had.size + sums.values.size
      and are_same_numbers(@sums.values[..had.size], @scale.exponent, had, old @scale.exponent)
      and are_same_numbers(
        @sums.values[had.size..],
        @scale.exponent,
        sums.values,
        sums.scale.exponent,
      )
  }

  values = @admit(sums)
  @sums.extend(values)
  @sizes.extend(sizes)
}

// Adds each sum and size to those at its place.
pub fn Tally.add(edit self, places: [u32], take sums: Numbers, sizes: [Int]) {
  // Nothing is lost from the total.
  claim if succeeds {
    @sums.total
      == (old @scale).convert(old @sums.total, @scale)
        + sums.scale.convert(sums.values.sum(), @scale)
  }

  values = @admit(sums)
  spec before = @sums.values
  @sums.add_all(places, values)
  proof amounts_add_at_most_their_magnitude(before, places, values)
  @sizes.add_all(places, sizes)
}

proof fn amounts_add_at_most_their_magnitude(values: [Int], places: [u32], amounts: [Int]) {
  require places.size == amounts.size
  claim magnitude(with_amounts(values, places, amounts)) <= magnitude(values) + magnitude(amounts)

  last = places.size - 1
  if last >= 0 {
    amounts_add_at_most_their_magnitude(values, places[..last], amounts[..last])
  }
}

pub fn Tally.into_group(take self, scale: Scale) -> Group {
  proved require @scale.can_become(scale)
  claim are_same_numbers(result.sums.values, scale.exponent, @sums.values, @scale.exponent)
  claim magnitude(result.sums.values) <= @scale.magnitude_in(scale)

  Tally { scale: own_scale, sums, sizes } = take self
  var scaled = sums
  rescale(edit scaled, own_scale, scale)

  // allow(slow-guard): it's one pass over the sizes, for the whole file.
  Group { sums: scaled, sizes }
}
