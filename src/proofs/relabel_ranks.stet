// Why one list of both groups' values, with a word for each cluster, gives the plain version's
// gaps.
part of relabel_ranks

spec fn Moves.suit(self, groups: Groups) -> Bool {
  match self {
    :deal(dealer) => not groups.is_paired
      and dealer.sizes == groups.before.sizes + groups.after.sizes
      and dealer.first_after == groups.before.sizes.size
    :swap(pairs) =>
      groups.is_paired and groups.before.sizes.size == pairs == groups.after.sizes.size
  }
}

// Whether `moved` has these members, with `offset` added to their clusters' numbers.
spec fn is_renumbered(moved: [Member], members: [Member], offset: Int) -> Bool {
  moved.size == members.size and every at, member in moved {
    member.value == members[at].value and member.unit == offset + members[at].unit
  }
}

spec fn has_both(both: [Member], groups: Groups) -> Bool {
  (before, after) = (groups.before, groups.after)
  before.members.size <= both.size
    and both[..before.members.size] == before.members
    and is_renumbered(both[before.members.size..], after.members, before.sizes.size)
    and (every member in before.members { member.unit < before.sizes.size })
    and (every member in after.members { member.unit < after.sizes.size })
    and (every member in both { member.unit < before.sizes.size + after.sizes.size })
}

spec fn label_in(words: [u64], lane: Int, unit: Int) -> Bool {
  words.get(unit) is some(word) and has_bit(word, lane)
}

spec fn side_in(both: [Member], words: [u64], lane: Int, label: Bool) -> [Int] {
  values_where(both, unit => label_in(words, lane, unit) == label)
}

spec fn gap_in(both: [Member], words: [u64], lane: Int, thousandths: Int) -> Int? {
  model_ranks.gap(side_in(both, words, lane, false), side_in(both, words, lane, true), thousandths)
}

proof fn renumbering_keeps_values(
  moved: [Member],
  members: [Member],
  offset: Int,
  is_taken: fn(Int) -> Bool,
) {
  require is_renumbered(moved, members, offset)
  claim values_where(moved, is_taken) == values_where(members, unit => is_taken(offset + unit))

  last = members.size - 1
  if last >= 0 {
    renumbering_keeps_values(moved[..last], members[..last], offset, is_taken)
  }
}

proof fn side_has_two_parts(both: [Member], groups: Groups, words: [u64], lane: Int, label: Bool) {
  spec offset = groups.before.sizes.size

  require has_both(both, groups)

  claim side_in(both, words, lane, label)
    == side_in(groups.before.members, words, lane, label)
      + values_where(groups.after.members, unit => label_in(words, lane, offset + unit) == label)

  moved = both[groups.before.members.size..]
  renumbering_keeps_values(
    moved,
    groups.after.members,
    offset,
    unit => label_in(words, lane, unit) == label,
  )
}

proof fn is_as_measured(both: [Member], groups: Groups, words: [u64]) {
  spec offset = groups.before.sizes.size

  require has_both(both, groups), words.size == offset + groups.after.sizes.size
  require every unit, word in words { has_bit(word, 0) == (unit >= offset) }

  claim gap_in(both, words, 0, groups.thousandths) == groups.measured_gap()

  side_has_two_parts(both, groups, words, 0, false)
  side_has_two_parts(both, groups, words, 0, true)
  model_ranks.takes_all(groups.before.members, unit => label_in(words, 0, unit) == false)
  model_ranks.takes_none(groups.before.members, unit => label_in(words, 0, unit) == true)
  model_ranks.takes_none(groups.after.members, unit => label_in(words, 0, offset + unit) == false)
  model_ranks.takes_all(groups.after.members, unit => label_in(words, 0, offset + unit) == true)
}

proof fn is_as_relabeled(
  both: [Member],
  groups: Groups,
  words: [u64],
  lane: Int,
  seed: u64,
  trial: Int,
) {
  spec offset = groups.before.sizes.size

  require has_both(both, groups), words.size == offset + groups.after.sizes.size
  require every unit, word in words { has_bit(word, lane) == groups.is_after(seed, trial, unit) }

  claim gap_in(both, words, lane, groups.thousandths) == groups.relabeled_gap(seed, trial)

  prove every label: Bool {
    side_in(both, words, lane, label) == groups.relabel(seed, trial, label)
  } by {
    side_has_two_parts(both, groups, words, lane, label)
  }
}
