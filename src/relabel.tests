import ./examples { study_of }
import ./plain

// With so few values, ties are common.
type Value = Int where -3 <= it <= 6
type Values = List<Value> where it.size > 0

fn extreme_of(study: Study, trials: Int) -> Int { Relabeler(study).count_extreme(1, 0, trials) }

test "the count of extreme trials is the plain version's" (
  before: Values,
  after: Values,
  seed: u64,
  first: u32,
  trials: u8,
) {
  groups = plain.Groups { before: before.map(value => value), after: after.map(value => value) }
  end = Int(first) + trials
  expect Relabeler(study_of(groups.before, groups.after)).count_extreme(seed, first, end)
    == plain.count_extreme(groups, seed, first, end)
}

test "so it is for long groups, and for values whose total barely fits" {
  groups = each(
    plain.Groups {
      before: List.filled_by(301, at => at * 7919 % 1000),
      after: List.filled_by(200, at => at * 6007 % 1040),
    },
    plain.Groups {
      before: [-299_999_999_999_999_999, 1, 2],
      after: [299_999_999_999_999_998, 400_000_000_000_000_000],
    },
  )
  expected = plain.count_extreme(groups, 1, 0, 203)
  expect 0 < expected < 203
  expect extreme_of(study_of(groups.before, groups.after), 203) == expected
}

test "when the means are equal, every trial is extreme" {
  (before, after) = each(([5, 5, 5], [5, 5]), ([1, 2, 6], [0, 6]))
  expect extreme_of(study_of(before, after), 101) == 101
}

test "the share of extreme trials is near the exact p-value" {
  // Of the 20 ways to split these, only this one and its mirror image are as far apart.
  expect 1870 < extreme_of(study_of([1, 2, 3], [4, 5, 6]), 20_000) < 2130
}
