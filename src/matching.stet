// Checks that the two files go together, and matches each pair's sides by their id.
import ./grouping { count_by_owner, has_sizes }
import ./sample { Sample }

pub type Side = before | after

pub type BadStudy =
  | empty(Side)
  | cluster_in_both(id: Text)
  | unpaired(id: Text, missing_from: Side)
  | uneven_pair(id: Text)

BadStudy is Shown {
  fn text(self) -> Text {
    match self {
      :empty(side) => "the {side.name} file has no values"
      :cluster_in_both(id) => "cluster {id} is in both files: rename one, or use --pairs"
      :unpaired(id, side) => "pair {id} isn't in the {side.name} file"
      :uneven_pair(id) => "pair {id} has more values in one file: try --average"
    }
  }
}

pub fn check_groups(before: Sample, after: Sample) {
  if before.numbers.is_empty() { fail BadStudy.empty(:before) }
  if after.numbers.is_empty() { fail BadStudy.empty(:after) }
  if before.layout is :clusters { check_apart(before, after) }
}

// A cluster with values in both groups couldn't be given one label.
fn check_apart(before: Sample, after: Sample) {
  for id, _ in after.ids {
    if before.ids.has(id) { fail BadStudy.cluster_in_both(id.utf8_lossy()) }
  }
}

// A pair has the number that its id has in the before file. `after_owners` has that number for each
// of the after file's values, and the sizes count each pair's values in each file.
pub data Pairing { after_owners: List<Size>, before_sizes: List<Int>, after_sizes: List<Int> }

// A pair's two sides need as many values as each other, unless they're to be averaged.
pub fn Pairing.new(before: Sample, after: Sample, is_averaged: Bool) -> Pairing {
  claim if succeeds {
    result.after_owners.size == after.owners.size
      and result.before_sizes.sum() == before.owners.size
      and result.after_sizes.sum() == after.owners.size
      and has_sizes(before.owners, result.before_sizes)
      and has_sizes(result.after_owners, result.after_sizes)
      and (is_averaged or result.before_sizes == result.after_sizes)
  }

  partners = find_partners(before, after)
  after_owners = after.owners.map(owner => partners[owner])
  before_sizes = count_by_owner(before.owners, partners.size)
  after_sizes = count_by_owner(after_owners, partners.size)
  if not is_averaged { check_even(before, before_sizes, after_sizes) }
  Pairing { after_owners, before_sizes, after_sizes }
}

// Returns the number that each of after's ids has in `before`.
fn find_partners(before: Sample, after: Sample) -> List<Size> {
  partners = after.ids.map(
    (id, _) => before.ids.get(id) else fail BadStudy.unpaired(id.utf8_lossy(), :before)
  )
  for id, _ in before.ids {
    if not after.ids.has(id) { fail BadStudy.unpaired(id.utf8_lossy(), :after) }
  }

  partners
}

// Both lists of sizes go by the numbers that the ids have in `before`.
fn check_even(before: Sample, before_sizes: [Int], after_sizes: [Int]) {
  require before_sizes.size == after_sizes.size
  claim if succeeds { before_sizes == after_sizes }

  for at, size in before_sizes {
    if size != after_sizes[at] {
      fail BadStudy.uneven_pair(before.ids.key_at(at).utf8_lossy())
    }
  }
}
