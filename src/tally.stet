// What's been read of a group so far, in the finest units that any of it needs.
import ./column { Column }
import ./exact { Scale }
import ./study { Group }

// The files have to be read in a slower way.
pub data GaveUp {}

pub data Tally { scale: Scale = Scale {}, sums: Column = Column(), sizes: Column = Column() }

// Makes room for more numbers, and puts them in the same units.
pub fn Tally.admit(edit self, scale: Scale, edit sums: [Int]) {
  joined = @scale.joined(scale) else fail GaveUp {}
  @sums.multiply(@scale.factor_to(joined))
  @scale = joined
  factor = scale.factor_to(joined)
  if factor > 1 {
    for edit sum in sums { sum *= factor }
  }
}

pub fn Tally.append(edit self, scale: Scale, take sums: List<Int>, sizes: [Int]) {
  @admit(scale, edit sums)
  @sums.extend(sums)
  @sizes.extend(sizes)
}

pub fn Tally.add(edit self, scale: Scale, places: [u32], take sums: List<Int>, sizes: [Int]) {
  @admit(scale, edit sums)
  @sums.add_all(places, sums)
  @sizes.add_all(places, sizes)
}

pub fn Tally.into_group(take self, scale: Scale) -> Group {
  @sums.multiply(@scale.factor_to(scale))
  Group { sums: take @sums, sizes: take @sizes }
}
