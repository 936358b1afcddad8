// What's been read of a group so far, in the finest units that any of it needs.
import ./column { Column, with_amounts }
import ./exact { Numbers, Scale, are_same_numbers }
import ./group { Group }
import ./magnitudes { magnitude }

// The files have to be read in a slower way.
pub data GaveUp {}

// The sum and the size of each cluster, or side of a pair.
pub data PartialGroup { sums: Sums = Sums(), sizes: Column = Column() }

// Each sum is a single value. Filling in all their sizes at once is quicker than appending them.
pub fn PartialGroup.of_singles(take sums: Sums) -> PartialGroup {
  sizes = Column.filled(sums.column.size(), 1)
  PartialGroup { sums, sizes }
}

// Zeros, with room to add sums and sizes like those of `like`.
pub fn PartialGroup.zeros(like: PartialGroup) -> PartialGroup {
  sums = Sums { scale: Scale {}, column: Column.zeros(like.sums.column) }
  PartialGroup { sums, sizes: Column.zeros(like.sizes) }
}

pub fn PartialGroup.append(edit self, take sums: Numbers, sizes: [Int]) {
  require sums.values.size == sizes.size

  @sums.append(sums)
  @sizes.extend(sizes)
}

// Adds each sum and size to those at its place.
pub fn PartialGroup.add(edit self, places: [u32], take sums: Numbers, sizes: [Int]) {
  @sums.add(places, sums)
  @sizes.add_all(places, sizes)
}

pub fn PartialGroup.into_group(take self, scale: Scale) -> Group {
  proved require @sums.scale.can_become(scale)
  claim are_same_numbers(
    result.sums.values, scale.exponent, @sums.column.values, @sums.scale.exponent,
  )
  claim magnitude(result.sums.values) <= @sums.scale.magnitude_in(scale)

  PartialGroup { sums, sizes } = take self
  Sums { scale: own_scale, column } = take sums
  var scaled = column
  rescale(edit scaled, own_scale, scale)

  // allow(slow-guard): it's one pass over the sizes, for the whole file.
  Group { sums: scaled, sizes }
}

pub type Sums { pub readonly scale: Scale, pub readonly column: Column }
  claim magnitude(@column.values) <= @scale.magnitude

pub fn Sums.new() -> Sums { Sums { scale: Scale {}, column: Column() } }

// Makes room for more numbers, and returns them in the same units.
fn Sums.admit(edit self, take more: Numbers) -> List<Int> {
  claim if succeeds {
    are_same_numbers(@column.values, @scale.exponent, old @column.values, old @scale.exponent)
      and are_same_numbers(result, @scale.exponent, more.values, more.scale.exponent)
      and magnitude(@column.values) + magnitude(result) <= @scale.magnitude
      and @column.total == (old @scale).convert(old @column.total, @scale)
      and result.sum() == more.scale.convert(more.values.sum(), @scale)
  }

  joined = @scale.joined(more.scale) else fail GaveUp {}
  rescale(edit @column, @scale, joined)
  @scale = joined
  more.into_units(joined)
}

fn rescale(edit sums: Column, scale: Scale, finer: Scale) {
  proved require magnitude(sums.values) <= scale.magnitude and scale.can_become(finer)
  claim are_same_numbers(sums.values, finer.exponent, old sums.values, scale.exponent)
  claim magnitude(sums.values) <= scale.magnitude_in(finer)
  claim sums.total == scale.convert(old sums.total, finer)

  factor = scale.factor_to(finer)
  spec before = sums.values
  sums.multiply(factor)
  proof exact.rescaled(before, scale, sums.values, finer, factor)
}

pub fn Sums.append(edit self, take sums: Numbers) {
  // It keeps every number that it had, and every new one after those.
  spec had = old @column.values
  claim if succeeds {
    @column.values.size == had.size + sums.values.size
      and are_same_numbers(@column.values[..had.size], @scale.exponent, had, old @scale.exponent)
      and are_same_numbers(
        @column.values[had.size..],
        @scale.exponent,
        sums.values,
        sums.scale.exponent,
      )
  }

  values = @admit(sums)
  @column.extend(values)
}

fn Sums.add(edit self, places: [u32], take sums: Numbers) {
  // Nothing is lost from the total.
  claim if succeeds {
    @column.total
      == (old @scale).convert(old @column.total, @scale)
        + sums.scale.convert(sums.values.sum(), @scale)
  }

  values = @admit(sums)
  spec before = @column.values
  @column.add_all(places, values)
  proof amounts_add_at_most_their_magnitude(before, places, values)
}

proof fn amounts_add_at_most_their_magnitude(values: [Int], places: [u32], amounts: [Int]) {
  require places.size == amounts.size
  claim magnitude(with_amounts(values, places, amounts)) <= magnitude(values) + magnitude(amounts)

  last = places.size - 1
  if last >= 0 {
    amounts_add_at_most_their_magnitude(values, places[..last], amounts[..last])
  }
}
