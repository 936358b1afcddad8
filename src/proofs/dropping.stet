// The terms that the claims on leaving values out use.
part of dropping

spec fn has_none_above(rest: Sample, whole: Sample) -> Bool {
  every number in rest.numbers {
    any at in 0..whole.numbers.size {
      whole.numbers[at] == number and whole.is_above.get(at) == false
    }
  }
}

spec fn is_counted(rest: Sample, whole: Sample, above: Int, unmatched: Int) -> Bool {
  above == whole.is_above.count(is_above => is_above)
    and rest.numbers.size + above + unmatched == whole.numbers.size
}

spec fn count_unmarked(pairs: [Size], marks: [Bool], pair: Int) -> Int {
  require marks.size == pairs.size
  claim result >= 0

  last = pairs.size - 1
  if last < 0 { return 0 }
  earlier = count_unmarked(pairs[..last], marks[..last], pair)
  if pairs[last] == pair and not marks[last] { earlier + 1 } else { earlier }
}
