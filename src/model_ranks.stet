// The plain version of a percentile and of its trials. Like model.stet, it's never built, and it
// calls none of the program's code.
import ./study { Member }

// Whether at least P% of the values are at or below this one. P is in thousandths.
pub spec fn reaches(values: [Int], thousandths: Int, value: Int) -> Bool {
  100_000 * values.count(other => other <= value) >= thousandths * values.size
}

// The smallest of the values with at least P% of them at or below it.
pub spec fn percentile_of(values: [Int], thousandths: Int) -> Int? {
  opaque

  values.filter(value => reaches(values, thousandths, value)).min()
}

// A cluster's values are all taken, or all left.
pub spec fn values_where(members: [Member], is_taken: fn(Int) -> Bool) -> [Int] {
  members.filter(member => is_taken(member.unit)).map(member => member.value)
}
