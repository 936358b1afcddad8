// Builds studies for tests, by way of the lines that a user would write.
import ./limit { Limit }
import ./percentile { Percentile }
import ./plain { Cluster, Groups }
import ./sample { Layout, Sample }
import ./study { Study }

pub const median = Percentile { thousandths: 50_000 }

pub fn sample_of(layout: Layout, lines: [Text], limit: Limit? = none) -> Sample {
  var sample = Sample(layout, limit)
  for line in lines { sample.add_line(line) }
  sample
}

pub fn study_of(before: [Int], after: [Int]) -> Study {
  Study(
    sample_of(:independent, before.map(value => "{value}")),
    sample_of(:independent, after.map(value => "{value}")),
  )
}

// The clusters' lines are interleaved: every first value, then every second one, and so on.
fn lines_with_ids(prefix: Str, clusters: [Cluster]) -> List<Text> {
  var lines = List<Text>()
  for round in 0..(clusters.map(cluster => cluster.size).max() else 0) {
    for at, cluster in clusters {
      if cluster.get(round) is some(value) { lines.push("{prefix}{at} {value}") }
    }
  }

  lines
}

pub fn clustered_study(groups: Groups, is_averaged: Bool = false) -> Study {
  Study(
    sample_of(:clusters, lines_with_ids("b", groups.before)),
    sample_of(:clusters, lines_with_ids("a", groups.after)),
    is_averaged,
    with_members: true,
  )
}

// The after file lists the pairs in the opposite order.
pub fn paired_study(groups: Groups, is_averaged: Bool = false) -> Study {
  Study(
    sample_of(:pairs, lines_with_ids("p", groups.before)),
    sample_of(:pairs, lines_with_ids("p", groups.after).reversed()),
    is_averaged,
    with_members: true,
  )
}
