import sim
import ./sample { Layout }

data Line { id: Int, value: Int }

fn limit_at(most: Int) -> Limit { Limit.read("{most}") else panic("that's a number") }

fn sample_of(layout: Layout, lines: [Line], limit: Limit? = none) -> Sample {
  var sample = Sample(layout, limit)
  for Line { id, value } in lines {
    sample.add_line(if layout is :independent { "{value}" } else { "id{id} {value}" })
  }

  sample
}

fn has_just(sample: Sample, lines: [Line]) -> Bool {
  wanted = sample_of(sample.layout, lines)
  sample.numbers == wanted.numbers
    and sample.owners == wanted.owners
    and sample.ids.entry_list() == wanted.ids.entry_list()
}

fn any_lines(count: Size, first_id: Int) -> List<Line> {
  List.filled_by(count, _ => Line { id: first_id + Sim.below(5), value: Sim.below(20) - 5 })
}

test "what remains is what the files would give with those lines deleted" (count: u8) {
  layout = sim.one_of([Layout.independent, Layout.clusters])
  (before_lines, after_lines) = (any_lines(1 + count % 16, 0), any_lines(1 + count / 16, 5))
  most = Sim.below(22) - 6
  limit = limit_at(most)
  var before = sample_of(layout, before_lines, limit), after = sample_of(layout, after_lines, limit)
  before_rest = before_lines.filter(line => line.value <= most)
  after_rest = after_lines.filter(line => line.value <= most)
  if before_rest.is_empty() or after_rest.is_empty() {
    side: Side = if before_rest.is_empty() { :before } else { :after }
    expect leave_out(edit before, edit after, limit) fails NothingLeft { side }
    return
  }

  above = Counts {
    before: before_lines.size - before_rest.size,
    after: after_lines.size - after_rest.size,
  }

  found = leave_out(edit before, edit after, limit)
  expect found == if above.before + above.after == 0 { none } else { LeftOut { limit, above } }
  expect has_just(before, before_rest) and has_just(after, after_rest)
}
