// Compares the quick reader with the plain one, which takes a line at a time.
import io
import sim
import system { FakeDisk }
import ./group { Group }
import ./input { max_overhang }
import ./names { max_id_size }
import ./sample { BadLine, Sample }

with Fs, Disk, FileInfo, FileControl = FakeDisk.new()

fn plain_sample(path: Path, layout: Layout) -> Sample {
  var sample = Sample(layout)
  io.open(path).each_line(line => sample.add_line(line))
  sample
}

fn is_same(quick: Group, plain: Group) -> Bool {
  quick.sums.matches(plain.sums)
    and quick.sizes.matches(plain.sizes)
    and quick.total() == plain.total()
    and quick.size() == plain.size()
}

// Returns whether the quick reader took the files. If it did, it has to agree with the plain one.
fn compare(
  before: [u8],
  after: [u8],
  layout: Layout,
  piece_size: Size,
  is_averaged: Bool = false,
) -> Bool {
  (Fs.files["a"], Fs.files["b"]) = (copy before, copy after)
  quick = read_study("a", "b", layout, is_averaged, piece_size) else return false
  plain = Study(plain_sample("a", layout), plain_sample("b", layout), is_averaged)
  expect quick.exponent == plain.exponent and quick.is_rounded == plain.is_rounded
  expect is_same(quick.before, plain.before) and is_same(quick.after, plain.after)
  true
}

fn any_digits(most: Int) -> Text {
  List.filled_by(Sim.below(most + 1), _ => Text(sim.one_of(["0", "0", "1", "5", "9"]))).join("")
}

// Its digits span so few places that no file of them needs rounding.
fn any_number() -> Text {
  whole = "{sim.one_of(["", "", "", "-", "+"])}{Sim.below(10)}{any_digits(4)}"
  match Sim.below(8) {
    0 => whole
    1 => "{whole}{sim.one_of(["e2", "E-1", "e+0"])}"
    2 => "{sim.one_of(["", "-"])}.{Sim.below(10)}{any_digits(6)}"
    else => "{whole}.{any_digits(4)}"
  }
}

fn any_file(lines: [Text], comment: Str) -> Text {
  var text: Text = sim.one_of(["", "", "\u{feff}"])
  ending = sim.one_of(["\n", "\n", "\r\n"])
  for line in lines {
    text.add(match Sim.below(24) {
      0 => "{sim.one_of(["", " ", "# 1", comment, "\r"])}{ending}{line}{ending}"
      1 => " {line}\t{ending}"
      else => "{line}{ending}"
    })
  }

  if Sim.below(3) == 0 { text.trim_end() } else { text }
}

fn any_values(count: Int) -> Text { any_file(List.filled_by(count, _ => any_number()), "#x 2.5") }

test "values of any form are read as the plain reader reads them" (count: u8, piece_size: u8) {
  (before, after) = (any_values(1 + Int(count)), any_values(1 + Sim.below(5)))
  expect compare(before, after, :independent, 1 + Int(piece_size))
}

// Changes a few bytes to ones that are easy to misread.
fn damaged(text: Str) -> List<u8> {
  var bytes = copy text.bytes
  for _ in 0..=Sim.below(2) {
    bytes[Sim.below(bytes.size)] =
      sim.one_of(concat(["\n\r\t ,;.-+#e/:0", [u8(0), 0x0b, 0xb0, 0xff]]))
  }

  bytes
}

test "a damaged file is never read in another way than the plain reader's" (piece_size: u8) {
  _ = compare(damaged(any_values(3)), "1", :independent, 1 + Int(piece_size))
}

test "no short line is read in another way than the plain reader's" {
  set_time_limit(120s)
  marks = ["", "0", "75", ".", "-", " ", "\r"]
  for first in marks {
    for second in marks {
      for third in marks {
        for lead in ["", "1234", "123456"] {
          _ = compare("2\n{first}{lead}{second}{third}\n", "1", :independent, 64)
        }
      }
    }
  }
}

test "the unit is the last place that any value uses, in any piece of either file" {
  ones = "1.000\n".repeat(4200)
  (before, after) = each(
    (ones + "0.25\n", "3"),
    ("0.25\n" + ones, "3"),
    (ones, "0.25"),
    ("0\n0.00\n1200\n", "0e5\n3e3"),
    ("0", "-0.0"),
    ("1e300", "25e299"),
    ("999999999999999999", "-1"),
  )
  expect compare(before, after, :independent, 1000)
}

test "what's unusual is left to the plain reader" {
  (before, after) = each(
    ("999999999999999999", "-2"),
    ("999999999999999999\n".repeat(20), "1"),
    ("1e300\n1e-300", "1"),
    ("0.1000000000000000005", "0"),
    ("1\n# {"x".repeat(2 * max_overhang)}\n", "1"),
    ("1\n1e309", "1"),
    ("1", "# none"),
    ("", "1"),
  )
  expect not compare(before, after, :independent, 500)
}

// Ids of many sizes, which differ early, late or only in size.
fn any_id(style: Int, number: Int) -> Text {
  match style {
    0 => "{number}"
    1 => "request-{number.zero_pad(3)}"
    2 => "{number}-of-a-rather-long-name"
    3 => "a-rather-long-name-{"x".repeat(number % 20)}{number / 20}"
    4 => "é#!\u{0}{number}"
    else => any_id(number % 5, number)
  }
}

// Each id has `sizes` lines, which are together or not.
fn any_lines_with_ids(names: [Text], sizes: [Int]) -> Text {
  var all = List<Text>()
  usual = sim.one_of([" ", ",", "\t"])
  for at, name in names {
    for _ in 0..sizes[at] {
      separator = if Sim.below(8) == 0 { sim.one_of([",", "  ", " , ", "\t"]) } else { usual }
      all.push("{name}{separator}{any_number()}")
    }
  }

  for _ in 0..sim.one_of([0, 2, all.size]) { all.swap(Sim.below(all.size), Sim.below(all.size)) }
  any_file(all, sim.one_of(["# x 2.5", "#id,value"]))
}

fn any_files(layout: Layout, count: Int, is_averaged: Bool) -> (Text, Text) {
  style = Sim.below(6)
  names = List.filled_by(2 * count, number => any_id(style, number))
  most = sim.one_of([1, 3])
  sizes = List.filled_by(2 * count, _ => 1 + Sim.below(most))
  (
    any_lines_with_ids(names[..count], sizes),
    any_lines_with_ids(
      if layout is :pairs { names[..count] } else { names[count..] },
      if layout is :pairs and not is_averaged { sizes[..count] } else { sizes[count..] },
    ),
  )
}

test "ids are read as the plain reader reads them" (
  count: u8,
  piece_size: u8,
  is_paired: Bool,
  is_averaged: Bool,
) {
  layout: Layout = if is_paired { :pairs } else { :clusters }
  (before, after) = any_files(layout, 1 + Int(count) % 64, is_averaged)
  expect compare(before, after, layout, 1 + Int(piece_size), is_averaged)
}

test "damaged files with ids are never read in another way than the plain reader's" (
  piece_size: u8,
  is_paired: Bool,
  is_averaged: Bool,
) {
  layout: Layout = if is_paired { :pairs } else { :clusters }
  (before, after) = any_files(layout, 2, is_averaged)
  _ = compare(damaged(before), after, layout, 1 + Int(piece_size), is_averaged)
  _ = compare(before, damaged(after), layout, 1 + Int(piece_size), is_averaged)
}

test "no short line after one with the same id is read in another way than the plain reader's" {
  set_time_limit(120s)
  marks = ["", "x", "5", " ", ",", "#", "-"]
  for first in marks {
    for second in marks {
      for third in marks {
        for last in ["", "7.5", "12345678"] {
          _ = compare("x 1\n{first}{second}{third}{last}\n", "z 1", :clusters, 64)
        }
      }
    }
  }
}

test "neither reader drops a value, whatever its id and wherever its line is" (
  count: u8,
  piece_size: u8,
  is_paired: Bool,
) {
  layout: Layout = if is_paired { :pairs } else { :clusters }
  id = sim.one_of(["#", "#", " #", "x#"]) + sim.one_of(["2", "#", "é", "x".repeat(max_id_size)])
  var before = List.filled_by(count, at => "b{at} {at}")
  var after = List.filled_by(count, at => "{if is_paired { "b" } else { "a" }}{at} {at}")
  line = "{id}{sim.one_of([" ", ",", "\t", " , "])}{any_number()}"
  before.insert(Sim.below(before.size + 1), line)
  after.insert(Sim.below(after.size + 1), if is_paired { line } else { "z 1" })
  ending = sim.one_of(["\n", "\r\n"])
  (Fs.files["a"], Fs.files["b"]) = (concat([before.join(ending)]), concat([after.join(ending)]))

  if read_study("a", "b", layout, false, 1 + Int(piece_size)) is some(study) {
    expect study.before.size() == before.size and study.after.size() == after.size
  }

  found = plain_sample("a", layout) catch BadLine(_) { return }
  expect found.numbers.size == before.size
}

// Files of ordinary lines, but for these, which are anywhere in one of them. With pairs, the other
// file has them too, since they'd be refused anyway if it didn't.
fn files_with(odd: Str, layout: Layout, count: Size) -> (Text, Text) {
  (separator, ending) = (sim.one_of([" ", ",", "\t"]), sim.one_of(["\n", "\r\n"]))
  files = ["b", if layout is :pairs { "b" } else { "a" }].map(prefix => {
    List.filled_by(1 + count, at => {
      if layout is :independent { "{at}" } else { "{prefix}{at}{separator}{at}" }
    })
  })

  var first = copy files[0], second = copy files[1]
  first.insert(Sim.below(first.size + 1), odd)
  if layout is :pairs { second.insert(Sim.below(second.size + 1), odd) }
  (one, other) = (first.join(ending) + sim.one_of(["", ending]), second.join(ending))
  if Sim.below(2) == 0 { (one, other) } else { (other, one) }
}

// What each reader makes of the files, unless it refuses them or gives up.
fn studies_of(before: Str, after: Str, layout: Layout, piece_size: Size) -> List<Study> {
  (Fs.files["a"], Fs.files["b"]) = (copy before.bytes, copy after.bytes)
  var studies = List<Study>()
  if read_study("a", "b", layout, false, piece_size) is some(study) { studies.push(study) }
  samples = (plain_sample("a", layout), plain_sample("b", layout)) catch BadLine(_) {
    return studies
  }

  studies.push(Study(samples.0, samples.1))
  studies
}

test "neither reader takes a spreadsheet's value for another, wherever its line is" (
  count: u8,
  piece_size: u16,
  is_paired: Bool,
  whole: u16,
  tenths: u8,
) {
  layout: Layout = if is_paired { :pairs } else { :clusters }
  (id, value) = ("x{any_id(Sim.below(6), Sim.below(99))}", "{Int(whole) + 1},{tenths % 10}")
  (before, after) = files_with("{id}{sim.one_of([";", "; ", ";1;"])}{value}", layout, count)
  written = F64(Int(count) * (Int(count) + 1))
    + (F64(whole) + 1.0 + F64(tenths % 10) / 10.0) * if is_paired { 2.0 } else { 1.0 }
  expect studies_of(before, after, layout, 1 + Int(piece_size)).all(study => {
    F64.from_decimal(study.before.total() + study.after.total(), study.exponent)
      .is_near(written, 1e-9)
  })
}

test "neither reader loses a value, whatever is before it and however that ends" (
  count: u8,
  piece_size: u8,
) {
  set_time_limit(120s)
  layout = sim.one_of(Layout.all)
  value: Str = if layout is :independent { "7" } else { "x 7" }
  for line in [value, "#", " # a note", ""] {
    for ending in ["\r", "\r\r \t", "\r# more\r", "\r \r\n", "\n\r"] {
      (before, after) = files_with("{line}{ending}{value}", layout, count % 16)
      added = (if line == value { 2 } else { 1 }) * if layout is :pairs { 2 } else { 1 }
      for study in studies_of(before, after, layout, 16 + Int(piece_size)) {
        expect study.before.size() + study.after.size() == 2 * (1 + count % 16) + added
      }
    }
  }
}

test "an id with a semicolon is read quickly, even among lines with commas" (
  count: u8,
  piece_size: u16,
) {
  (before, after) = files_with("web;1 12.5", :pairs, count)
  expect compare(before, after, :pairs, 1 + Int(piece_size))
}

test "ids that don't match up are left to the plain reader" {
  (layout, after, is_averaged): (Layout, Str, Bool) = each(
    (:clusters, "id3 1\nid2 1", false),
    (:clusters, "{"x".repeat(max_id_size + 1)} 1", false),
    (:pairs, "id1 1", false),
    (:pairs, "id1 1", true),
    (:pairs, "id1 1\nid1 1", false),
    (:pairs, "id1 1\nid2 1\nid1 1", false),
    (:pairs, "id1 1\nid2 1\nid3 1", false),
    (:pairs, "id1 1\nid3 1", false),
    (:pairs, "id1 1\nxd2 1", false),
    (:pairs, "id1 1\nid22 1", false),
    (:pairs, "id1 1\ni 1", false),
  )
  expect not compare("id1 1\nid2 2\n", after, layout, 64, is_averaged)
}

test "averages have as many places as fit, even for zeros" {
  expect compare(each("a 0\n", "a 1\na 0\na 0", "a 999999999999999999"), "b 0", :clusters, 64, true)
}

test "thousands of pairs are matched, when each comes up again later" {
  set_time_limit(120s)
  before = List.filled_by(2 * 4200, at => "r{at % 4200} {at * 7 % 1000 - 300}.5\n").join("")
  after =
    List.filled_by(2 * 4200, at => "r{at * 11 % 4200} {(at * 7919 % 9001 - 4500) * at}\n").join("")
  expect compare(before, after, :pairs, 20_000)
}

test "pairs of one line each are matched in the quicker way, and no others are" {
  (before, after, is_single) = each(
    ("x 1\ny 2\nz 3", "z 4\nx 5.5\ny 6", true),
    ("x 1\nx 2", "x 3\nx 4", false),
    ("x 1\ny 2\nx 3", "x 4\ny 5\nx 6", false),
    ("x 1\ny 2", "x 4\ny 5\nx 6", false),
    ("x 1\ny 2\nx 3", "x 4\ny 5", false),
  )
  piece_size: Size = each(4, 64)
  expect compare(before, after, :pairs, piece_size, true)
  found = single_pairs.read(Input("a", piece_size), Input("b", piece_size))
  expect (found is not none) == is_single
}

test "an id that's twice in one file doesn't stand in for one that's missing" {
  expect not compare("x 1\ny 2\nx 3", "x 4\ny 5\nz 6", :pairs, 64, each(true, false))
}

test "pairs are still right if matching one large value twice would pass the limit" {
  large = "600000000000000000"
  expect compare("x 1\ny 2\nx 3", "x {large}\ny 5\nx 6", :pairs, 64)
}
