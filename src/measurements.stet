// The tire tests, and how they're read from a CSV file.
import csv
import decimal
import ./plane { Angle, Load, Point, places, unit }

pub type Force = Int where -100_000_000 * unit <= it <= 100_000_000 * unit

// A name is one word of a reply, so it has no spaces or line breaks.
pub type Name = Text where 1 <= it.size <= 32 and it.bytes.all(byte => byte is '!'..='~')

pub data Test { name: Name, point: Point, force: Force }

pub type Problem =
  | missing_column(column: Text)
  | repeated_column(column: Text)
  | commented_out(line: Int)
  | bad_name(line: Int)
  | bad_number(line: Int, column: Text)
  | repeated_name(line: Int, name: Text)
  | repeated_point(line: Int, name: Text, earlier: Text)

pub Problem is Shown {
  fn text(self) -> LogLine {
    match self {
      :missing_column(column) => "there's no column named {column}"
      :repeated_column(column) => "there's more than one column named {column}"
      :commented_out(line) => "line {line}: a row can't begin with #. To drop it, delete it"
      :bad_name(line) =>
        "line {line}: a test's name must be 1 to 32 ASCII characters, with no spaces"
      :bad_number(line, column) =>
        "line {line}: the {column} must be a number in range, with at most {places} decimal places"
      :repeated_name(line, name) => "line {line}: there's already a test named {name}"
      :repeated_point(line, name, earlier) =>
        "line {line}: test {name} has the same load and angle as test {earlier}"
    }
  }
}

// Reads a table with the columns test, load, angle and force. Other columns are ignored.
pub fn parse(text: Str, may_repeat_points: Bool = false) -> List<Test> {
  claim if succeeds and not may_repeat_points { result.all_distinct(test => test.point) }

  // A reply cites tests by name, so a name means only one.
  claim if succeeds { result.all_distinct(test => test.name) }

  // Each row after the header becomes a test, and none is lost or replaced.
  claim after read_header returned _ {
    after csv.Reader.next returned true { parse_row called }
  }

  claim if succeeds { last csv.Reader.next returned false }
  claim if succeeds { result.size == parse_row.calls.size }

  // Only the header's read and the last one make no test, so no row is passed over.
  claim if succeeds { csv.Reader.next.calls.size <= result.size + 2 }
  claim if succeeds {
    every parse_row(_, _) returned test { result.has(test) }
  }

  // None comes from a row that begins with #, whichever column is first.
  claim every parse_row(_, source) returned _ { not is_commented_out(source.row) }

  claim before parse_row(used, _) { last read_header returned header and header == used }

  // csv.named_reader would refuse a name that's repeated among the other columns.
  var reader = csv.reader(text, ',')
  header = read_header(edit reader)

  var tests = List<Test>(), names = Set<Text>(), positions = Map<Point, Size>()
  while reader.next() {
    invariant csv.Reader.next.calls.size == tests.size + 1
    invariant every earlier in tests { names.has(earlier.name) }
    invariant if not may_repeat_points {
      tests.all_distinct(test => test.point)
        and every earlier in tests { positions.has(earlier.point) }
    }

    test = parse_row(header, reader)
    if not names.add(test.name) { fail Problem.repeated_name(reader.line, test.name) }
    if not may_repeat_points and positions.put(test.point, tests.size) is some(earlier) {
      fail Problem.repeated_point(reader.line, test.name, tests[earlier].name)
    }

    tests.push(test)
  }

  tests
}

fn read_header(edit reader: csv.Reader) -> List<Text> {
  claim csv.Reader.next.calls.size == 1

  if not reader.next() { return [] }
  reader.row.map(column => column.trim().lower_ascii())
}

fn parse_row(header: [Text], reader: csv.Reader) -> Test {
  claim if succeeds { not is_commented_out(reader.row) }
  claim if succeeds {
    reader.row.size == header.size
      and header.find("test") is some(at)
      and result.name == reader.row[at].trim()
      and has_number(header, reader.row, "load", result.point.load)
      and has_number(header, reader.row, "angle", result.point.angle)
      and has_number(header, reader.row, "force", result.force)
  }

  // The file can't say whether that's a comment or a name.
  if reader.row.first() is some(first) and first.trim().starts_with("#") {
    fail Problem.commented_out(reader.line)
  }

  if reader.row.size != header.size {
    fail csv.ParseError { line: reader.line, kind: :wrong_cell_count }
  }

  name = Name.of(cell(header, reader, "test")) else fail Problem.bad_name(reader.line)
  load = Load.of(number(header, reader, "load")) else fail Problem.bad_number(reader.line, "load")
  angle =
    Angle.of(number(header, reader, "angle")) else fail Problem.bad_number(reader.line, "angle")
  force =
    Force.of(number(header, reader, "force")) else fail Problem.bad_number(reader.line, "force")
  Test { name, point: Point { load, angle }, force }
}

spec fn is_commented_out(cells: [Text]) -> Bool {
  cells.size > 0 and any at, byte in cells[0].bytes {
    byte == '#' and every earlier in cells[0].bytes[..at] { earlier.is_space() }
  }
}

spec fn has_number(header: [Text], cells: [Text], column: Str, millionths: Int) -> Bool {
  header.count(name => name == column) == 1
    and header.find(column) is some(at)
    and at < cells.size
    and decimal.read(cells[at].trim(), 6) == millionths
}

fn cell(header: [Text], reader: csv.Reader, column: Str) -> Text {
  at = header.find(column) else fail Problem.missing_column(column)
  if header.count(name => name == column) > 1 { fail Problem.repeated_column(column) }
  reader.row[at].trim()
}

fn number(header: [Text], reader: csv.Reader, column: Str) -> Int {
  decimal.read(cell(header, reader, column), places)
    else fail Problem.bad_number(reader.line, column)
}
