// A slow and obvious version of the trials, which runs one at a time and gives each value a label.
// It calls none of the program's code.

pub type Generator { a: u64, b: u64, c: u64, counter: u64 }

const golden_ratio: u64 = 0x9e37_79b9_7f4a_7c15

fn scramble(state: u64) -> u64 {
  first = (state ^ (state >> 30)) *% 0xbf58_476d_1ce4_e5b9
  second = (first ^ (first >> 27)) *% 0x94d0_49bb_1331_11eb
  second ^ (second >> 31)
}

pub fn Generator.new(seed: u64, salt: u64, trial: Int) -> Generator {
  start = scramble(seed +% salt *% golden_ratio) +% u64(trial) *% 3 *% golden_ratio
  Generator {
    a: scramble(start +% golden_ratio),
    b: scramble(start +% 2 *% golden_ratio),
    c: scramble(start +% 3 *% golden_ratio),
    counter: 1,
  }
}

fn Generator.next(edit self) -> u64 {
  word = @a +% @b +% @counter
  self = Generator {
    a: @b ^ (@b >> 11),
    b: @c *% 9,
    c: @c.rotate_left(24) +% word,
    counter: @counter + 1,
  }

  word
}

// Returns `size` labels, of which `quota` are true.
pub fn Generator.labels(edit self, size: Int, quota: Int) -> List<Bool> {
  var labels = List<Bool>(), word: u64 = 0, wanted = quota
  for at in 0..size {
    word = if at % 2 == 0 { @next() } else { word / (1 << 32) }
    is_picked = Int(word % (1 << 32)) * (size - at) / (1 << 32) < wanted
    labels.push(is_picked)
    if is_picked { wanted -= 1 }
  }

  labels
}

// Returns `size` tosses of a coin, with true for heads.
fn Generator.coins(edit self, size: Int) -> List<Bool> {
  var coins = List<Bool>()
  while coins.size < size {
    for digit in @next().to_radix(2, 64).bytes { coins.push(digit == '1') }
  }

  coins[..size]
}

pub fn keep_heads<T: Copy>(items: [T], seed: u64, salt: u64, trial: Int) -> List<T> {
  var generator = Generator(seed, salt, trial), kept = List<T>()
  for at, is_heads in generator.coins(items.size) {
    if is_heads { kept.push(items[at]) }
  }

  kept
}

pub type Cluster = List<Int>
pub data Groups { before: List<Cluster>, after: List<Cluster>, is_paired: Bool = false }

pub fn Groups.of_values(before: [Int], after: [Int]) -> Groups {
  Groups { before: before.map(value => alone(value)), after: after.map(value => alone(value)) }
}

fn alone(value: Int) -> Cluster { [value] }

fn relabel(groups: Groups, seed: u64, trial: Int) -> Groups {
  var generator = Generator(seed, 1, trial)
  if groups.is_paired { swap_pairs(groups, edit generator) } else { deal(groups, edit generator) }
}

fn swap_pairs(take groups: Groups, edit generator: Generator) -> Groups {
  for at, is_heads in generator.coins(groups.before.size) {
    if is_heads { swap(edit groups.before[at], edit groups.after[at]) }
  }

  groups
}

// Deals out the clusters of each size again, with as many in each group as there were.
fn deal(groups: Groups, edit generator: Generator) -> Groups {
  var result = Groups { before: [], after: [] }
  clusters = groups.before + groups.after
  for size in Set.of(clusters.map(cluster => cluster.size)) {
    alike = clusters.filter(cluster => cluster.size == size)
    quota = groups.after.count(cluster => cluster.size == size)
    for at, is_after in generator.labels(alike.size, quota) {
      if is_after { result.after.push(alike[at]) } else { result.before.push(alike[at]) }
    }
  }

  result
}

// The distance between the two means, as a numerator and a denominator.
fn distance(groups: Groups) -> (i128, i128) {
  (before, after) =
    (groups.before.flat_map(values => values), groups.after.flat_map(values => values))
  numerator = i128(after.sum()) * before.size - i128(before.sum()) * after.size
  (numerator.abs(), before.size * after.size)
}

pub fn count_extreme(groups: Groups, seed: u64, first: Int, end: Int) -> Int {
  (measured, measured_over) = distance(groups)
  var count = 0
  for trial in first..end {
    (by_chance, by_chance_over) = distance(relabel(groups, seed, trial))
    if by_chance * measured_over >= measured * by_chance_over { count += 1 }
  }

  count
}

// The smallest value with at least this many thousandths of a percent of them at or below it.
pub fn percentile(values: [Int], thousandths: Int) -> Int? {
  sorted = values.sorted()
  at = try sorted.find_where(
    value => 100_000 * sorted.partition_point(other => other <= value) >= thousandths * values.size
  )
  sorted[at]
}

// For a percentile, 64 trials share a random word for each cluster, and each has a bit of it.
pub fn shared_coins(size: Int, seed: u64, salt: u64, trial: Int) -> List<Bool> {
  key = scramble(scramble(seed +% salt *% golden_ratio) +% u64(trial / 64 + 1) *% golden_ratio)
  List.filled_by(
    size,
    at => (scramble(key +% u64(at + 1) *% golden_ratio) >> (trial % 64)) % 2 == 1,
  )
}

pub fn keep_shared_heads(clusters: [Cluster], seed: u64, salt: u64, trial: Int) -> List<Int> {
  var kept = List<Int>()
  for at, is_heads in shared_coins(clusters.size, seed, salt, trial) {
    if is_heads { kept.extend(clusters[at]) }
  }

  kept
}

// For a percentile, clusters are dealt in their own order. The last `after_count` were measured
// after, and true stands for that group.
pub fn Generator.labels_by_size(edit self, sizes: [Int], after_count: Int) -> List<Bool> {
  var labels = List<Bool>(), wanted = copy sizes[sizes.size - after_count..]
  for at, size in sizes {
    left = sizes[at..].count(other => other == size)
    is_picked = Int(@next() % (1 << 32)) * left / (1 << 32) < wanted.count(other => other == size)
    labels.push(is_picked)
    if is_picked {
      _ = wanted.remove(wanted.find(size) else panic("it was wanted"))
    }
  }

  labels
}

fn relabel_for_percentile(take groups: Groups, seed: u64, trial: Int) -> Groups {
  if groups.is_paired {
    for at, is_heads in shared_coins(groups.before.size, seed, 1, trial) {
      if is_heads { swap(edit groups.before[at], edit groups.after[at]) }
    }

    return groups
  }

  var generator = Generator(seed, 1, trial), result = Groups { before: [], after: [] }
  clusters = groups.before + groups.after
  labels = generator.labels_by_size(clusters.map(cluster => cluster.size), groups.after.size)
  for at, is_after in labels {
    if is_after { result.after.push(clusters[at]) } else { result.before.push(clusters[at]) }
  }

  result
}

fn percentile_gap(groups: Groups, thousandths: Int) -> Int {
  before = percentile(groups.before.flatten(), thousandths) else panic("a group has values")
  after = percentile(groups.after.flatten(), thousandths) else panic("a group has values")
  (after - before).abs()
}

pub fn count_extreme_percentiles(
  groups: Groups,
  thousandths: Int,
  seed: u64,
  first: Int,
  end: Int,
) -> Int {
  var count = 0
  measured = percentile_gap(groups, thousandths)
  for trial in first..end {
    by_chance = percentile_gap(relabel_for_percentile(groups, seed, trial), thousandths)
    if by_chance >= measured { count += 1 }
  }

  count
}

// Every way to relabel two groups in which each value moves alone.
fn all_relabelings(before: [Int], after: [Int], is_paired: Bool) -> List<Groups> {
  values = before + after
  var all = List<Groups>()
  for labels in 0..1 << values.size {
    are_apart = (labels ^ (labels >> before.size)) % (1 << before.size) == (1 << before.size) - 1
    if labels.count_ones() != after.size or (is_paired and not are_apart) { continue }

    var groups = Groups { before: [], after: [] }
    for at, value in values {
      if (labels >> at) % 2 == 1 { groups.after.push([value]) } else { groups.before.push([value]) }
    }

    all.push(groups)
  }

  all
}

// The share of them that are extreme. With no percentile, the means are compared.
pub fn exact_p_value(before: [Int], after: [Int], is_paired: Bool, thousandths: Int?) -> F64 {
  measured = gap(Groups.of_values(before, after), thousandths)
  all = all_relabelings(before, after, is_paired)
  F64(all.count(groups => gap(groups, thousandths) >= measured)) / F64(all.size)
}

fn gap(groups: Groups, thousandths: Int?) -> i128 {
  if thousandths is some(chosen) { percentile_gap(groups, chosen) } else { distance(groups).0 }
}
