// Leaves out the values that are above the limit of --drop-above.
import ./limit { Limit }
import ./sample { Sample, unmarked }
import ./study { Side }

pub data Counts { before: Size, after: Size }

// What the user has to be told. `unmatched` counts the values that weren't above the limit, but had
// to go so that each pair's sides still match.
pub data LeftOut { limit: Limit, above: Counts, unmatched: Counts }

pub type NothingLeft = in_group(Side) | in_pairs

NothingLeft is Shown {
  fn text(self) -> Text {
    match self {
      :in_group(side) => "--drop-above leaves no values in the {side.name} file"
      :in_pairs => "--drop-above leaves no pair with a value in both files"
    }
  }
}

// The samples have to have been read with this limit. Returns none if no value is above it.
pub fn leave_out(
  edit before: Sample,
  edit after: Sample,
  limit: Limit,
  is_averaged: Bool,
) -> LeftOut? {
  require before.layout == after.layout
  require before.is_above.size == before.numbers.size, after.is_above.size == after.numbers.size

  // If no value is above the limit, nothing changes, and there's nothing to tell.
  claim if not (old before.is_above).has(true) and not (old after.is_above).has(true) {
    succeeds and result is none and identical(before, old before) and identical(after, old after)
  }

  // No value that's above the limit remains.
  claim if succeeds {
    has_none_above(before, old before) and has_none_above(after, old after)
  }

  // Without pairs, every other value remains.
  claim if succeeds and (old before.layout) is not :pairs and result is not none {
    before.numbers == unmarked(old before.numbers, old before.is_above)
      and after.numbers == unmarked(old after.numbers, old after.is_above)
  }

  // None of my values is lost without my being told, and for the right reason.
  claim if succeeds {
    match result {
      none => identical(before, old before) and identical(after, old after)
      some(told) => is_counted(before, old before, told.above.before, told.unmatched.before)
        and is_counted(after, old after, told.above.after, told.unmatched.after)
    }
  }

  above = Counts { before: count_marked(before.is_above), after: count_marked(after.is_above) }
  if above.before == 0 and above.after == 0 { return none }

  // The checks are on all the lines, since leaving one out mustn't hide a mistake.
  study.check_groups(before, after)
  marks = if before.layout is :pairs {
    mark_pairs(before, after, is_averaged)
  } else {
    Marks { before: before.is_above, after: after.is_above }
  }

  if above.before == before.numbers.size { fail NothingLeft.in_group(:before) }
  if above.after == after.numbers.size { fail NothingLeft.in_group(:after) }
  if not marks.before.has(false) { fail NothingLeft.in_pairs }

  before = before.without(marks.before)
  after = after.without(marks.after)
  unmatched = Counts {
    before: count_marked(marks.before) - above.before,
    after: count_marked(marks.after) - above.after,
  }

  LeftOut { limit, above, unmatched }
}

spec fn has_none_above(rest: Sample, whole: Sample) -> Bool {
  every number in rest.numbers {
    any at in 0..whole.numbers.size {
      whole.numbers[at] == number and whole.is_above.get(at) == false
    }
  }
}

spec fn is_counted(rest: Sample, whole: Sample, above: Int, unmatched: Int) -> Bool {
  above == whole.is_above.count(is_above => is_above)
    and rest.numbers.size + above + unmatched == whole.numbers.size
}

// Whether each value is to be left out.
data Marks { before: List<Bool>, after: List<Bool> }

fn count_marked(marks: [Bool]) -> Size { marks.count(is_marked => is_marked) }

// It first refuses pairs that didn't match to begin with.
fn mark_pairs(before: Sample, after: Sample, is_averaged: Bool) -> Marks {
  partners = study.find_partners(before, after)
  after_pairs = after.owners.map(owner => partners[owner])
  before_sizes = Sizes.of(before.owners, before.is_above, partners.size)
  after_sizes = Sizes.of(after_pairs, after.is_above, partners.size)
  if not is_averaged { study.check_even(before, before_sizes.all, after_sizes.all) }

  Marks {
    before: mark_side(before.owners, before.is_above, after_sizes.remaining, is_averaged),
    after: mark_side(after_pairs, after.is_above, before_sizes.remaining, is_averaged),
  }
}

spec fn count_unmarked(pairs: [Size], marks: [Bool], pair: Int) -> Int {
  require marks.size == pairs.size
  claim result >= 0

  last = pairs.size - 1
  if last < 0 { return 0 }
  earlier = count_unmarked(pairs[..last], marks[..last], pair)
  if pairs[last] == pair and not marks[last] { earlier + 1 } else { earlier }
}

// How many values a pair's side keeps, if so many remain on it and on the other.
spec fn to_keep(own: Int, others: Int, is_averaged: Bool) -> Int {
  if others <= 0 { 0 } else if is_averaged { own } else { min(own, others) }
}

// How many values each pair has on one side, in all and without those above the limit.
data Sizes { all: List<Int>, remaining: List<Int> }

fn Sizes.of(pairs: [Size], is_above: [Bool], count: Size) -> Sizes {
  require is_above.size == pairs.size
  claim result.remaining.size == count
  claim every pair, size in result.remaining { size == count_unmarked(pairs, is_above, pair) }

  var sizes = Sizes { all: List.filled(count, 0), remaining: List.filled(count, 0) }
  for at, pair in pairs {
    sizes.all[pair] += 1
    if not is_above[at] { sizes.remaining[pair] += 1 }
  }

  sizes
}

// A side keeps no more values than remain on the other, or for an average, any number if some do.
// They're chosen by their order, since going by size would skew the group.
fn mark_side(pairs: [Size], is_above: [Bool], other_side: [Int], is_averaged: Bool) -> List<Bool> {
  require is_above.size == pairs.size
  claim result.size == pairs.size
  claim every at in 0..pairs.size { result[at] or not is_above[at] }

  // No more are left out than have to be.
  claim every pair, others in other_side {
    count_unmarked(pairs, result, pair)
      == to_keep(count_unmarked(pairs, is_above, pair), others, is_averaged)
  }

  var marks = List<Bool>(), room = copy other_side
  for at, pair in pairs {
    invariant marks.size == at and room.size == other_side.size
    invariant every each, others in other_side {
      kept = count_unmarked(pairs[..at], marks, each)
      kept == to_keep(count_unmarked(pairs[..at], is_above[..at], each), others, is_averaged)
        and room[each] == if is_averaged { others } else { others - kept }
    }

    is_kept = not is_above[at] and room[pair] > 0
    if is_kept and not is_averaged { room[pair] -= 1 }
    marks.push(not is_kept)
  }

  marks
}
