import sim
import ./analysis { Settings }
import ./examples { sample_of }
import ./percentile { Percentile }
import ./sample { Layout }
import ./study { Study }

data Line { id: Int, value: Int }

fn limit_at(most: Int) -> Limit { Limit.read("{most}") else panic("that's a number") }

fn written(layout: Layout, lines: [Line]) -> List<Text> {
  lines.map(line => if layout is :independent {
    "{line.value}"
  } else {
    "id{line.id} {line.value}"
  })
}

fn has_just(sample: Sample, lines: [Line]) -> Bool {
  wanted = sample_of(sample.layout, written(sample.layout, lines))
  sample.numbers == wanted.numbers
    and sample.owners == wanted.owners
    and sample.ids.entry_list() == wanted.ids.entry_list()
}

fn any_lines(count: Size, first_id: Int) -> List<Line> {
  List.filled_by(count, _ => Line { id: first_id + Sim.below(5), value: Sim.below(20) - 5 })
}

test "what remains is what the files would give with those lines deleted" (count: u8) {
  layout = sim.one_of([Layout.independent, Layout.clusters])
  (before_lines, after_lines) = (any_lines(1 + count % 16, 0), any_lines(1 + count / 16, 5))
  most = Sim.below(22) - 6
  limit = limit_at(most)
  var before = sample_of(layout, written(layout, before_lines), limit)
  var after = sample_of(layout, written(layout, after_lines), limit)
  before_rest = before_lines.filter(line => line.value <= most)
  after_rest = after_lines.filter(line => line.value <= most)
  if before_rest.is_empty() or after_rest.is_empty() {
    side: Side = if before_rest.is_empty() { :before } else { :after }
    expect leave_out(edit before, edit after, false) fails NothingLeft.in_group(side)
    return
  }

  above = Counts {
    before: before_lines.size - before_rest.size,
    after: after_lines.size - after_rest.size,
  }

  told = LeftOut { limit, above, unmatched: Counts { before: 0, after: 0 } }
  found = leave_out(edit before, edit after, sim.one_of([false, true]))
  expect found == if above.before + above.after == 0 { none } else { told }
  expect has_just(before, before_rest) and has_just(after, after_rest)
}

// The lines that aren't above the limit, and go with one in the other file that isn't either. For
// an average, that's any line with the same id.
fn matched(lines: [Line], others: [Line], most: Int, is_averaged: Bool) -> List<Line> {
  var kept = List<Line>()
  for at, line in lines {
    run = lines[..at].count(other => other.id == line.id)
    theirs = others.filter(other => other.id == line.id)
    partners = if is_averaged { theirs[..] } else { theirs[run..run + 1] }
    if line.value <= most and partners.any(other => other.value <= most) { kept.push(line) }
  }

  kept
}

test "pairs still match once values are left out, and every value is either kept or counted" (
  count: u8,
  is_averaged: Bool,
) {
  before_lines = any_lines(1 + count % 16, 0)
  var after_lines = before_lines.map(line => Line { id: line.id, value: Sim.below(20) - 5 })
  if is_averaged {
    after_lines.extend(before_lines[..Sim.below(before_lines.size)])
  }

  for at in 0..after_lines.size { after_lines.swap(at, Sim.below(at + 1)) }

  most = Sim.below(22) - 6
  limit = limit_at(most)
  var before = sample_of(:pairs, written(:pairs, before_lines), limit)
  var after = sample_of(:pairs, written(:pairs, after_lines), limit)
  before_rest = before_lines.filter(line => line.value <= most)
  after_rest = after_lines.filter(line => line.value <= most)
  before_kept = matched(before_lines, after_lines, most, is_averaged)
  after_kept = matched(after_lines, before_lines, most, is_averaged)
  if before_kept.is_empty() {
    reason: NothingLeft = if before_rest.is_empty() {
      :in_group(:before)
    } else if after_rest.is_empty() {
      :in_group(:after)
    } else {
      :in_pairs
    }

    _ = leave_out(edit before, edit after, is_averaged) catch NothingLeft(found) {
      expect found == reason
      return
    }

    panic("nothing was left, so it should have failed")
  }

  above = Counts {
    before: before_lines.size - before_rest.size,
    after: after_lines.size - after_rest.size,
  }

  unmatched = Counts {
    before: before_rest.size - before_kept.size,
    after: after_rest.size - after_kept.size,
  }

  told = LeftOut { limit, above, unmatched }
  found = leave_out(edit before, edit after, is_averaged)
  expect found == if above.before + above.after == 0 { none } else { told }
  expect has_just(before, before_kept) and has_just(after, after_kept)
  _ = Study(before, after, is_averaged)
}

// Another file with the same runs in the same order for each id, but with the ids mixed anew.
fn remixed(lines: [Line]) -> List<Line> {
  var ids = lines.map(line => line.id), waiting = copy lines, mixed = List<Line>()
  for at in 0..ids.size { ids.swap(at, Sim.below(at + 1)) }
  for id in ids {
    next = waiting.find_where(line => line.id == id) else panic("each id comes up as often")
    mixed.push(waiting.remove(next))
  }

  mixed
}

fn with_timeouts(lines: [Line], one_in: Int) -> List<Line> {
  lines.map(line => if Sim.below(one_in) == 0 { Line { ..line, value: 30_000 } } else { line })
}

test "files that only differ in which runs timed out never show a difference" (
  count: u8,
  percentile: Percentile,
  seed: u64,
) {
  // The last line never times out, so a pair is always left.
  (runs, last) = (any_lines(count % 32, 0), [Line { id: 5, value: 1 }])
  limit = limit_at(5000)
  before_lines = with_timeouts(runs, sim.one_of([3, 1000])) + last
  after_lines = with_timeouts(remixed(runs), sim.one_of([2, 8])) + last
  var before = sample_of(:pairs, written(:pairs, before_lines), limit)
  var after = sample_of(:pairs, written(:pairs, after_lines), limit)
  _ = leave_out(edit before, edit after, false)

  study = Study(before, after, with_members: true)
  for compared in [none, some(percentile)] {
    found =
      analysis.analyze(study, Settings { seed, alpha: 0.2, budget: 100, percentile: compared })
    expect found.difference().value == 0.0 and found.outcome.verdict is not :different
    if found.difference().bounds is :between(ends) { expect ends.low == 0.0 and ends.high == 0.0 }
  }
}
