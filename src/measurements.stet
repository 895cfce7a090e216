// The tire tests, and how they're read from a CSV file.
import csv
import decimal
import ./plane { Angle, Load, Point, places, unit }

pub type Force = Int where -100_000_000 * unit <= it <= 100_000_000 * unit

// A name is one word of a reply, so it has no spaces or line breaks.
pub type Name = Text where 1 <= it.size <= 32 and it.bytes.all(byte => byte is '!'..='~')

pub data Test { name: Name, point: Point, force: Force }

pub type Problem =
  | missing_column(column: Text)
  | bad_name(line: Int)
  | bad_number(line: Int, column: Text)
  | repeated_name(line: Int, name: Text)
  | repeated_point(line: Int, name: Text, earlier: Text)

pub Problem is Shown {
  fn text(self) -> LogLine {
    match self {
      :missing_column(column) => "there's no column named {column}"
      :bad_name(line) =>
        "line {line}: a test's name must be 1 to 32 ASCII characters, with no spaces"
      :bad_number(line, column) =>
        "line {line}: the {column} must be a number in range, with at most {places} decimal places"
      :repeated_name(line, name) => "line {line}: there's already a test named {name}"
      :repeated_point(line, name, earlier) =>
        "line {line}: test {name} has the same load and angle as test {earlier}"
    }
  }
}

// Reads a table with the columns test, load, angle and force. Other columns are ignored.
pub fn parse(text: Str) -> Map<Point, Test> {
  claim if succeeds {
    every point, test in result { test.point == point }
  }

  // Each row after the header becomes a test, and none is lost or replaced.
  claim after csv.named_reader returned _ {
    after csv.Reader.next returned true { parse_row called }
  }

  claim if succeeds { last csv.Reader.next returned false }
  claim if succeeds { result.size == parse_row.calls.size }

  // Only the header's read and the last one make no test, so no row is passed over.
  claim if succeeds { csv.Reader.next.calls.size <= result.size + 2 }
  claim if succeeds {
    every parse_row(_) returned test { result.get(test.point) == test }
  }

  var rows = csv.named_reader(text, ',')
  rows.rename_columns(column => column.trim().lower_ascii())

  var tests = Map<Point, Test>(), names = Set<Text>()
  while rows.next() {
    test = parse_row(rows)
    if not names.add(test.name) { fail Problem.repeated_name(rows.line, test.name) }
    if tests.get(test.point) is some(earlier) {
      fail Problem.repeated_point(rows.line, test.name, earlier.name)
    }

    tests[test.point] = test
  }

  tests
}

fn parse_row(row: csv.Reader) -> Test {
  claim if succeeds {
    row.get("test") is some(name)
      and result.name == name.trim()
      and has_number(row, "load", result.point.load)
      and has_number(row, "angle", result.point.angle)
      and has_number(row, "force", result.force)
  }

  name = Name.of(cell(row, "test")) else fail Problem.bad_name(row.line)
  load = Load.of(number(row, "load")) else fail Problem.bad_number(row.line, "load")
  angle = Angle.of(number(row, "angle")) else fail Problem.bad_number(row.line, "angle")
  force = Force.of(number(row, "force")) else fail Problem.bad_number(row.line, "force")
  Test { name, point: Point { load, angle }, force }
}

spec fn has_number(row: csv.Reader, column: Str, millionths: Int) -> Bool {
  row.get(column) is some(text) and decimal.read(text.trim(), 6) == millionths
}

fn cell(row: csv.Reader, column: Str) -> Text {
  (row.get(column) else fail Problem.missing_column(column)).trim()
}

fn number(row: csv.Reader, column: Str) -> Int {
  decimal.read(cell(row, column), places) else fail Problem.bad_number(row.line, column)
}
