// What the tests of both relabelers share: groups that often tie, and a check that rounding loses
// none of those ties.
import ./examples { clustered_study, paired_study }
import ./plain { Cluster, Groups }
import ./study { Study }

// With so few values, ties are common.
pub type Value = Int where -3 <= it <= 6
pub type Values = List<Value> where it.size > 0
pub type SmallCluster = List<Value> where 1 <= it.size <= 3
pub type Clusters = List<SmallCluster> where 1 <= it.size <= 9
pub type Pair = List<(Value, Value)> where 1 <= it.size <= 3
pub type Pairs = List<Pair> where it.size > 0

pub fn widen(values: [Value]) -> List<Int> { values.map(value => Int(value)) }

pub fn of_clusters(before: Clusters, after: Clusters) -> Groups {
  Groups { before: before.map(values => widen(values)), after: after.map(values => widen(values)) }
}

pub fn of_pairs(pairs: Pairs) -> Groups {
  Groups {
    before: pairs.map(pair => pair.map(values => Int(values.0))),
    after: pairs.map(pair => pair.map(values => Int(values.1))),
    is_paired: true,
  }
}

// Multiplying every value by one number changes no trial's answer. With this one, the values have
// too many digits to be kept.
const long_factor = 1_234_567_890_123_456_789

fn times(clusters: [Cluster], factor: Int) -> List<Cluster> {
  clusters.map(values => values.map(value => value * factor))
}

// Six times the mean of one, two or three values is a whole number.
fn whole_means(clusters: [Cluster]) -> List<Cluster> {
  clusters.map(values => List.filled(1, 6 * values.sum() / values.size))
}

// Whatever the program has to round, its count is compared with a plain one that rounds nothing.
pub fn expect_exact_count(groups: Groups, count: fn(Study) -> Int, plain_count: fn(Groups) -> Int) {
  Groups { before, after, is_paired } = groups
  means = Groups { before: whole_means(before), after: whole_means(after), is_paired }
  for is_averaged in [false, true] {
    expected = if is_averaged { plain_count(means) } else { plain_count(groups) }
    for factor in [1, long_factor] {
      written = Groups { before: times(before, factor), after: times(after, factor) }
      study = if is_paired {
        paired_study(written, is_averaged)
      } else {
        clustered_study(written, is_averaged)
      }

      expect count(study) == expected
    }
  }
}
