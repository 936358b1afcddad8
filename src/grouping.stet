// Makes a group of a file's values, by adding up those that have the same id. A value's owner is
// the number of its id.
import ./column { Column }
import ./group { Group, Member }
import ./magnitudes { magnitude }
import ./sample { Sample }

pub spec fn accounts_for(group: Group, values: [Int]) -> Bool {
  group.sums.values.sum() == values.sum()
    and group.sizes.values.sum() == values.size
    and magnitude(group.sums.values) <= magnitude(values)
}

// `values` has the sample's numbers, once they're scaled.
pub fn group_of(sample: Sample, values: [Int], with_members: Bool) -> Group {
  require values.size == sample.numbers.size
  claim accounts_for(result, values)

  if sample.layout is :independent {
    return Group { sums: Column.of(values), sizes: Column.filled(values.size, 1) }
  }

  sizes = count_by_owner(sample.owners, sample.ids.size)
  add_up_by_owner(values, sample.owners, sizes, with_members)
}

pub spec fn has_sizes(owners: [Size], sizes: [Int]) -> Bool {
  every owner, size in sizes { size == owners.count(other => other == owner) }
}

pub fn count_by_owner(owners: [Size], count: Size) -> List<Int> {
  claim result.size == count and result.sum() == owners.size and has_sizes(owners, result)

  var sizes = List.filled(count, 0)
  for owner in owners { sizes[owner] += 1 }
  sizes
}

pub fn add_up_by_owner(values: [Int], owners: [Size], sizes: [Int], with_members: Bool) -> Group {
  require values.size == owners.size
  proved require sizes.sum() == values.size
  claim accounts_for(result, values)

  var sums = List.filled(sizes.size, 0), listed = List<Member>()
  for at, owner in owners {
    invariant sums.sum() == values[..at].sum() and magnitude(sums) <= magnitude(values[..at])

    sums[owner] += values[at]
  }

  if with_members {
    listed = List.filled_by(values.size, at => Member { value: values[at], unit: owners[at] })
  }

  Group { sums: Column.of(sums), sizes: Column.of(sizes), listed }
}
