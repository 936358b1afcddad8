// Sorts a study's clusters into pools. A relabeling only trades clusters within a pool, whether it
// compares means or percentiles.
import ./column { Column }
import ./model
import ./picks { Pool }
import ./study { Study }

// If all clusters have one size, the only pool is the study's own groups. Pairs have no pools,
// since a side only trades with its own pair's other side.
type Sorting = all_in_one | by_size(List<Alike>) | paired

// The sums of each group's clusters of one size.
data Alike { before: Column = Column(), after: Column = Column() }

pub type Pools { pub readonly study: read Study, sorting: Sorting }
  claim (@sorting is :paired) == (@study.layout is :pairs) and @sorting.suits(@study.plain())

spec fn Sorting.suits(self, groups: model.Groups) -> Bool {
  match self {
    :all_in_one => groups.pools() == [
      model.Pool { values: groups.before.sums + groups.after.sums, quota: groups.after.sums.size },
    ]
    :by_size(all) => all.size == groups.sizes().size and every at, alike in all {
      alike.before.values == groups.before.share(groups.sizes()[at])
        and alike.after.values == groups.after.share(groups.sizes()[at])
    }
    :paired => true
  }
}

pub fn Pools.new(study: Study) -> Pools {
  claim result.study.plain() == study.plain()

  sorting: Sorting = match study.layout {
    :independent | :clusters => sort_by_size(study)
    :pairs => :paired
  }

  Pools { study, sorting }
}

// A cluster only trades places with one of the same size. So each group keeps its number of values
// as well as its number of clusters. Pools are in the order that their sizes first appear.
fn sort_by_size(study: Study) -> Sorting {
  spec groups = study.plain()
  claim result is not :paired and result.suits(groups)

  (before, after) = (study.before, study.after)
  if before.sizes.common_value() is some(size) and after.sizes.common_value() == size {
    proof model.is_only_size(groups.before.sizes + groups.after.sizes, size)
    proof model.has_one_size(groups.before, size, before.units())
    proof model.has_one_size(groups.after, size, after.units())
    return :all_in_one
  }

  var by_size = Map<Int, Alike>()
  before.each_unit((_at, sum, size) => {
    invariant is_sorted_out(by_size, groups, _at, 0)

    proof is_new_or_known(groups, _at, 0, size)
    by_size.get_or_insert_by(size, () => Alike {}).before.push(sum)
  })

  after.each_unit((_at, sum, size) => {
    invariant is_sorted_out(by_size, groups, before.units(), _at)

    proof is_new_or_known(groups, before.units(), _at, size)
    by_size.get_or_insert_by(size, () => Alike {}).after.push(sum)
  })

  :by_size(by_size.values())
}

// Whether it has the first so many clusters of each group.
spec fn is_sorted_out(
  by_size: Map<Int, Alike>,
  groups: model.Groups,
  before: Int,
  after: Int,
) -> Bool {
  0 <= before <= groups.before.sums.size
    and 0 <= after <= groups.after.sums.size
    and by_size.entry_list().map(entry => entry.key)
      == model.distinct(groups.before.sizes[..before] + groups.after.sizes[..after])
    and every size, alike in by_size {
      alike.before.values == groups.before.of_size(size, before)
        and alike.after.values == groups.after.of_size(size, after)
    }
}

proof fn is_new_or_known(groups: model.Groups, before: Int, after: Int, size: Int) {
  require 0 <= before <= groups.before.sums.size, 0 <= after <= groups.after.sums.size

  spec seen = groups.before.sizes[..before] + groups.after.sizes[..after]
  claim if model.distinct(seen).has(size) {
    model.distinct(seen + [size]) == model.distinct(seen)
  } else {
    model.distinct(seen + [size]) == model.distinct(seen) + [size]
      and groups.before.of_size(size, before) == []
      and groups.after.of_size(size, after) == []
  }

  model.distinct_has(seen, size)
  model.lacks_size(groups.before, size, before)
}

pub fn Pools.list(self) -> List<Pool> {
  claim @study.layout is :pairs or picks.plain_pools(result) == @study.plain().pools()

  match @sorting {
    :all_in_one => [Pool { before: @study.before.sums, after: @study.after.sums }]
    :by_size(all) => all.map(alike => Pool { before: alike.before, after: alike.after })
    :paired => []
  }
}

// The clusters that never change groups, because the other group has none of their size.
pub fn Pools.count_stuck(self) -> Int {
  @list().sum(pool => if 0 < pool.quota() < pool.size() { 0 } else { pool.size() })
}
