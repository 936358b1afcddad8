// Reads one group's measurements, a line at a time.
import ./decimal

pub type Sample { pub readonly numbers: List<decimal.Number> = [] }

pub table BadLine | message: Str {
  not_a_number    | "expected a number, such as 12.5 or 1e-3, in the range of a 64-bit float"
}

pub fn Sample.new() -> Sample { Sample {} }

pub fn Sample.add_line(edit self, line: [u8]) {
  text = line.trim()
  if text.is_empty() or text.starts_with("#") { return }
  @numbers.push(decimal.parse(text) else fail BadLine.not_a_number)
}
