import ./examples { clustered_study, paired_study, sample_of, study_of }
import ./plain
import ./study { Study }

fn Group.clusters(self) -> List<plain.Cluster> {
  var clusters = List.filled(@units(), List<Int>())
  for member in @members() { clusters[member.unit].push(member.value) }
  clusters
}

test "each value is a member of its own cluster or pair" {
  groups = plain.Groups { before: [[1, 2], [3], [4, 5, 6]], after: [[7, 8], [9], [-1, 0, -1]] }
  expect clustered_study(groups).before.clusters() == groups.before
  expect clustered_study(groups).after.clusters() == groups.after

  // The after file's lines are in the opposite order.
  expect paired_study(groups).before.clusters() == groups.before
  expect paired_study(groups).after.clusters() == groups.after.map(values => values.reversed())
}

test "an independent value, or an average, is a cluster of one" {
  expect study_of([5, 3, 5], [1]).before.clusters() == [[5], [3], [5]]

  study = clustered_study(plain.Groups { before: [[1, 2], [4]], after: [[1]] }, is_averaged: true)
  tenth = 10.pow(-1 - study.exponent)
  expect study.before.clusters() == [[15 * tenth], [40 * tenth]]
}

test "members aren't kept unless they're asked for" {
  (before, after) = (sample_of(:clusters, ["x 1", "x 2"]), sample_of(:clusters, ["y 3"]))
  expect not Study(before, after).before.has_members()
}

test "one value that differs is spread, wherever it is in a long group" {
  var values = List.filled(5000, 7)
  expect not study_of(values, [1]).before.has_spread()
  values[each(0, 1023, 1024, 4096, 4999)] += 1
  expect study_of(values, [1]).before.has_spread()
}

test "spread is judged exactly, but after any rounding" {
  large = 10.pow(17)
  expect study_of([large, large + 1], [1]).before.has_spread()
  expect not study_of([10 * large, 10 * large + 1], [1]).before.has_spread()
}
