// Replaces each cluster, or side of a pair, with one value, its mean, for --average.
import ./column { Column }
import ./group { Group }
import ./magnitudes { magnitude, magnitude_of }

// Whether each value of `means` is exactly the mean of the cluster at its place.
pub spec fn are_means_of(means: Group, group: Group) -> Bool {
  means.sums.values.size == group.sums.values.size and every at, mean in means.sums.values {
    mean * group.sizes.values[at] == group.sums.values[at]
  }
}

// Also returns whether every mean is a whole number.
pub fn average(group: Group) -> (Group, Bool) {
  claim result.0.units() == group.units()
  claim if result.1 { are_means_of(result.0, group) }
  claim magnitude(result.0.sums.values) <= magnitude(group.sums.values)

  var means = Column(), is_whole = true
  group.each_unit((_at, sum, size) => {
    invariant means.values.size == _at
    invariant not is_whole
      or every at, mean in means.values { mean * group.sizes.values[at] == group.sums.values[at] }
    invariant magnitude(means.values) <= magnitude(group.sums.values[.._at])

    if sum % size != 0 { is_whole = false }
    means.push(mean_of(sum, size))
  })

  (Group { sums: means, sizes: Column.filled(group.units(), 1) }, is_whole)
}

fn mean_of(sum: Int, size: Int) -> Int {
  require size > 0
  claim magnitude_of(result) <= magnitude_of(sum)
  claim if sum % size == 0 { result * size == sum }

  Int(i128(sum).div_round(size, :half_even) else never)
}
