// Leaves out the values that are above the limit of --drop-above.
part proofs/dropping

import ./grouping { has_sizes }
import ./limit { Limit }
import ./matching { Pairing, Side }
import ./runs { put_in_places, run_at, sorted_places }
import ./sample { Sample, unmarked }

pub data Counts { before: Size, after: Size }

// What the user has to be told. `unmatched` counts the values that weren't above the limit, but had
// to go so that each pair's sides still match.
pub data LeftOut { limit: Limit, above: Counts, unmatched: Counts }

pub type NothingLeft = in_group(Side) | in_pairs

NothingLeft is Shown {
  fn text(self) -> Text {
    match self {
      :in_group(side) => "--drop-above leaves no values in the {side.name} file"
      :in_pairs => "--drop-above leaves no pair with a value in both files"
    }
  }
}

// Returns none if no value is above the limit that the samples were read with.
pub fn leave_out(edit before: Sample, edit after: Sample, is_averaged: Bool) -> LeftOut? {
  require before.layout == after.layout, before.limit is not none, before.limit == after.limit
  require before.is_above.size == before.numbers.size, after.is_above.size == after.numbers.size

  // If no value is above the limit, nothing changes, and there's nothing to tell.
  claim if not (old before.is_above).has(true) and not (old after.is_above).has(true) {
    succeeds and result is none and identical(before, old before) and identical(after, old after)
  }

  // No value that's above the limit remains.
  claim if succeeds {
    has_none_above(before, old before) and has_none_above(after, old after)
  }

  // Without pairs, every other value remains.
  claim if succeeds and (old before.layout) is not :pairs and result is not none {
    before.numbers == unmarked(old before.numbers, old before.is_above)
      and after.numbers == unmarked(old after.numbers, old after.is_above)
  }

  // None of my values is lost without my being told, and for the right reason.
  claim if succeeds {
    match result {
      none => identical(before, old before) and identical(after, old after)
      some(told) => is_counted(before, old before, told.above.before, told.unmatched.before)
        and is_counted(after, old after, told.above.after, told.unmatched.after)
    }
  }

  limit = before.limit else never
  above = Counts { before: count_marked(before.is_above), after: count_marked(after.is_above) }
  if above.before == 0 and above.after == 0 { return none }

  // The checks are on all the lines, since leaving one out mustn't hide a mistake.
  matching.check_groups(before, after)
  marks = if before.layout is :pairs {
    mark_pairs(before, after, is_averaged)
  } else {
    Marks { before: before.is_above, after: after.is_above }
  }

  if above.before == before.numbers.size { fail NothingLeft.in_group(:before) }
  if above.after == after.numbers.size { fail NothingLeft.in_group(:after) }
  if not marks.before.has(false) { fail NothingLeft.in_pairs }

  before = before.without(marks.before)
  after = after.without(marks.after)
  unmatched = Counts {
    before: count_marked(marks.before) - above.before,
    after: count_marked(marks.after) - above.after,
  }

  LeftOut { limit, above, unmatched }
}

// Whether each value is to be left out.
data Marks { before: List<Bool>, after: List<Bool> }

fn count_marked(marks: [Bool]) -> Size { marks.count(is_marked => is_marked) }

// It first refuses pairs that didn't match to begin with.
fn mark_pairs(before: Sample, after: Sample, is_averaged: Bool) -> Marks {
  Pairing { after_owners, before_sizes, .. } = Pairing(before, after, is_averaged)
  if is_averaged {
    before_remaining = count_remaining(before.owners, before.is_above, before_sizes.size)
    after_remaining = count_remaining(after_owners, after.is_above, before_sizes.size)
    return Marks {
      before: mark_averaged(before.owners, before.is_above, after_remaining),
      after: mark_averaged(after_owners, after.is_above, before_remaining),
    }
  }

  above = Marks { before: before.is_above, after: after.is_above }
  mark_runs(before.owners, after_owners, above, before_sizes)
}

// A pair's first line in one file goes with its first in the other, and so on. Runs often drift, as
// in a warm-up, so leaving out any other line in its place would skew the group.
fn mark_runs(before: [Size], after: [Size], above: Marks, sizes: [Int]) -> Marks {
  require above.before.size == before.size, above.after.size == after.size
  proved require has_sizes(before, sizes), has_sizes(after, sizes)
  claim result.before.size == before.size and result.after.size == after.size
  claim every at, is_above in above.before { result.before[at] or not is_above }
  claim every at, is_above in above.after { result.after[at] or not is_above }

  // Two lines that go together are both left out if either is above the limit, and else both stay.
  claim every b in 0..before.size {
    every a in 0..after.size {
      if before[b] == after[a] and run_at(before, b) == run_at(after, a) {
        result.before[b] == (above.before[b] or above.after[a])
          and result.after[a] == result.before[b]
      }
    }
  }

  (before_places, after_places) = (sorted_places(before, sizes), sorted_places(after, sizes))
  before_sorted = put_in_places(above.before, before_places)
  after_sorted = put_in_places(above.after, after_places)
  Marks {
    before: before_places.map(place => before_sorted[place] or after_sorted[place]),
    after: after_places.map(place => before_sorted[place] or after_sorted[place]),
  }
}

// How many values each pair has on one side, without those above the limit.
fn count_remaining(pairs: [Size], is_above: [Bool], count: Size) -> List<Int> {
  require is_above.size == pairs.size
  claim result.size == count
  claim every pair, size in result { size == count_unmarked(pairs, is_above, pair) }

  var sizes = List.filled(count, 0)
  for at, pair in pairs {
    if not is_above[at] { sizes[pair] += 1 }
  }

  sizes
}

// A side that's to be averaged keeps any number of values, so long as some remain on the other.
fn mark_averaged(pairs: [Size], is_above: [Bool], other_side: [Int]) -> List<Bool> {
  require is_above.size == pairs.size
  claim result.size == pairs.size
  claim every at, pair in pairs { result[at] == (is_above[at] or other_side[pair] <= 0) }

  List.filled_by(pairs.size, at => is_above[at] or other_side[pairs[at]] <= 0)
}
