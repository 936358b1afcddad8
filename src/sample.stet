// Reads one group's measurements, a line at a time.
import ./decimal
import ./limit { Limit }

// How the values belong together. `unit` is what a trial relabels or reweights as a whole.
pub table Layout | unit: Str {
  independent    | "value"
  clusters       | "cluster"
  pairs          | "pair"
}

// Where lines have ids, `ids` numbers them in order of first use, and `owners` has the number of
// each value's id. If there's a limit, `is_above` says whether each value was written above it.
pub type Sample {
  pub readonly layout: Layout,
  pub readonly limit: Limit? = none,
  pub readonly numbers: List<decimal.Number> = [],
  pub readonly ids: Map<List<u8>, Size> = Map(),
  pub readonly owners: List<Size> = [],
  pub readonly is_above: List<Bool> = [],
}
  claim @layout is :independent or @owners.size == @numbers.size

pub table BadLine | message: Str {
  not_a_number    | "expected a number, such as 12.5 or 1e-3, in the range of a 64-bit float"
  no_id           | "expected an id and then a number, with a space or a comma between them"
  hash_id         | "this could be a comment or a value: rename the id, or put a space after the #"
  decimal_comma   | "this has both a semicolon and a comma: use a decimal point, and a space after the id"
  run_on_comment  | "this comment has more text after a carriage return: end each line with a line feed"
}

const separators = ascii_set(" \t,")

pub fn Sample.new(layout: Layout, limit: Limit? = none) -> Sample { Sample { layout, limit } }

pub fn Sample.add_line(edit self, line: [u8]) {
  if @layout is :independent {
    text = content_of(line) else return
    @numbers.push(decimal.parse(text) else fail BadLine.not_a_number)
    if @limit is some(limit) { @is_above.push(limit.is_exceeded_by(text)) }
    return
  }

  (id, value) = id_and_value(line) else return
  @numbers.push(decimal.parse(value) else fail BadLine.not_a_number)
  @owners.push(@ids.get_or_insert(id, @ids.size))
  if @limit is some(limit) { @is_above.push(limit.is_exceeded_by(value)) }
}

// The numbers that aren't marked, in their order.
pub spec fn unmarked(numbers: [decimal.Number], marks: [Bool]) -> [decimal.Number] {
  require marks.size == numbers.size
  claim result.size == numbers.size - marks.count(is_marked => is_marked)
  claim every number in result {
    any at in 0..numbers.size { numbers[at] == number and not marks[at] }
  }

  last = numbers.size - 1
  if last < 0 { return [] }
  earlier = unmarked(numbers[..last], marks[..last])
  if marks[last] { earlier } else { earlier + [numbers[last]] }
}

// The sample that the other values' lines would have given by themselves, with no limit.
pub fn Sample.without(self, is_left_out: [Bool]) -> Sample {
  require is_left_out.size == @numbers.size
  claim result.numbers == unmarked(@numbers, is_left_out)

  var rest = Sample(@layout)
  for at, number in @numbers {
    if is_left_out[at] { continue }
    rest.numbers.push(number)
    if @layout is not :independent {
      rest.owners.push(rest.ids.get_or_insert(@ids.key_at(@owners[at]), rest.ids.size))
    }
  }

  rest
}

// Returns none for a blank line or a comment. A comment that runs on past a CR is refused, since
// what follows may be values.
pub fn content_of(line: [u8]) -> [u8]? {
  text = line.trim()
  if text.is_empty() { return none }
  if not text.starts_with("#") { return text }

  if text.has('\r') { fail BadLine.run_on_comment }
  none
}

// Returns none for a blank line or a comment. A comment such as `#2 5.1` is refused, since it may
// be a measurement.
pub fn id_and_value(line: [u8]) -> ([u8], [u8])? {
  if content_of(line) is some(text) {
    if may_have_decimal_comma(text) { fail BadLine.decimal_comma }
    return split_id(text) else fail BadLine.no_id
  }

  (id, value) = try split_id(line.trim())
  if id != "#" and decimal.parse(value) is not none { fail BadLine.hash_id }
  none
}

// A spreadsheet's `h3;109,4` would otherwise be read as the id `h3;109` and the value 4.
pub fn may_have_decimal_comma(text: [u8]) -> Bool {
  text.find(';') is not none and text.find(',') is not none
}

fn split_id(text: [u8]) -> ([u8], [u8])? {
  id_end = try text.find_in(separators)
  if id_end == 0 { return none }
  rest = text[id_end..].trim_start()
  (text[..id_end], (rest.strip_prefix(",") else rest).trim_start())
}
