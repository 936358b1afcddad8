// The bound that keeps every sum of some values from overflowing, and lemmas about it.

pub spec fn magnitude_of(value: Int) -> Int { max(value, -value) }

pub spec fn magnitude(values: [Int]) -> Int {
  claim result >= 0 and -result <= values.sum() <= result

  values.sum(value => magnitude_of(value))
}

// A sum with no checks, which vectors can do.
pub inline fn add_up(values: [Int]) -> Int {
  proved require magnitude(values) <= Int.max_value()
  claim result == values.sum()

  var sum = 0
  for at, value in values {
    proof of_parts(values, 0, at + 1)
    sum +%= value
  }

  sum
}

pub proof fn of_parts(values: [Int], start: Int, end: Int) {
  require 0 <= start <= end <= values.size
  claim magnitude(values[..end]) == magnitude(values[..start]) + magnitude(values[start..end])
  claim magnitude(values[..end]) <= magnitude(values)
}

pub proof fn of_multiples(values: [Int], multiples: [Int], factor: Int) {
  require factor >= 0, multiples.size == values.size
  require every at, value in values { multiples[at] == value * factor }
  claim magnitude(multiples) == magnitude(values) * factor
  claim multiples.sum() == values.sum() * factor

  last = values.size - 1
  if last >= 0 { of_multiples(values[..last], multiples[..last], factor) }
}
