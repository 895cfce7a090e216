import random

const header = "test,load,angle,force\n"

test "columns are found by name, and numbers are kept exactly" {
  tests = parse("Angle, rig, Force, Test, Load\r\n-2.5, north, 0.000001, run-7, 1.5e3\r\n")
  point = Point { load: 1_500_000_000, angle: -2_500_000 }
  expect tests == [Test { name: "run-7", point, force: 1 }]
}

test "the ends of each range are accepted" {
  expect parse("{header}a,1e8,360,1e8\n{"b".repeat(32)},-1e8,-360,-1e8\n").size == 2
}

fn complaint(text: Str) -> Text {
  _ = parse(text) catch e { return "{e}" }
  "accepted"
}

test "a number is never rounded or clamped" {
  for (row, column) in [
    ("a,1.0000001,0,0", "load"),
    ("a,100000000.000001,0,0", "load"),
    ("a,0,-360.000001,0", "angle"),
    ("a,0,,0", "angle"),
    ("a,0,0,nan", "force"),
    ("a,0,0,-100000001", "force"),
  ] {
    expect complaint("{header}{row}\n")
      == "line 2: the {column} must be a number in range, with at most 6 decimal places"
  }
}

test "a name has to fit in a reply as one word" {
  name = each("", "run 7", "\"a\nb\"", "é", "a".repeat(33))
  expect complaint("{header}{name},0,0,0\n")
    == "line 2: a test's name must be 1 to 32 ASCII characters, with no spaces"
}

test "an ambiguous or incomplete table is refused" {
  expect complaint("{header}a,1,2,3\na,4,5,6\n") == "line 3: there's already a test named a"
  expect complaint("{header}a,1,2,3\nb,1.0,2,4\n")
    == "line 3: test b has the same load and angle as test a"
  expect complaint("test,load,force\na,1,2\n") == "there's no column named angle"
  expect parse("{header}a,1,2\n") fails csv.ParseError { line: 2, kind: :wrong_cell_count }

  // A decimal comma would otherwise move each number after it into the wrong column.
  expect parse("{header}a,1,2,5,3\n") fails csv.ParseError { line: 2, kind: :wrong_cell_count }
}

test "a name can't be repeated, even if a point may be" {
  expect parse("{header}a,1,2,3\na,1,2,3\n", may_repeat_points: true) fails Problem.repeated_name(
    3,
    "a",
  )
}

test "a column that's used can't be there twice" {
  column = each("test", "load", "angle", "force")
  expect complaint("test,load,angle,force, {column.upper_ascii()}\na,1,2,3,4\n")
    == "there's more than one column named {column}"
}

test "a table reads back as the tests that it was written from" (rows: List<(Point, Force)>) {
  tests = List.filled_by(rows.size, i => Test { name: "T{i}", point: rows[i].0, force: rows[i].1 })
  lines = tests.map(test => {
    numbers = [test.point.load, test.point.angle, test.force].map(n => decimal.text(n, places))
    "{test.name},{numbers.join(",")}\n"
  })

  text = "{header}{lines.join("")}"
  expect parse(text, may_repeat_points: true) == tests
  if Set.of(tests.map(test => test.point)).size == tests.size {
    expect parse(text) == tests
  } else {
    expect parse(text) fails Problem.repeated_point(_, _, _)
  }
}

test "other columns may share a name" {
  expect parse("test,load,unit,angle,unit,force,Unit\na,1,kN,2,deg,3,kN\n")
    == parse("{header}a,1,2,3\n")
}

test "a file may have a line break inside a cell, and none at its end" {
  expect parse("test,load,angle,force,note\na,1,2,3,\"wet\nrig\"\nb,4,5,6,dry")
    == parse("{header}a,1,2,3\nb,4,5,6\n")
}

test "a remark on a line of its own is refused too, by its line in the file" {
  remark = each("#", "# wet rig", "#b,1,2", "#b,1,2,3,4", "#b,1,2,\"3\n\"")
  expect complaint("{header}a,1,2,3\n\n{remark}\n")
    == "line 4: a row can't begin with #. To drop it, delete it"
}

test "a row that's commented out is refused by its line, even if that spoils its quotes" {
  row = each("#\"b\",4,5,6", " \"#b\",4,5,6")
  expect parse("{header}a,1,2,3\n{row}\n") fails csv.ParseError { line: 3, .. }
}

type Padding = List<Bool> where it.size <= 3

test "a # refuses a row just if it begins the first cell, in any order of columns" (
  seed: u32,
  padding: Padding,
  is_quoted: Bool,
) {
  var rng = random.new(seed), order = [0, 1, 2, 3, 4]
  rng.shuffle(edit order)
  var rows: List<List<Text>> = [["test", "load", "angle", "force", "#"]]
  for i in 0..3 { rows.push(["T#{i}", "{i}", "0", "0", "run #{i}"]) }

  (row, column) = (1 + rng.below(3), each(0..5))
  spaces = padding.map(is_tab => Text(if is_tab { "\t" } else { " " })).join("")
  cell = "{spaces}#{rows[row][column]}"
  rows[row][column] = if is_quoted { "\"{cell}\"" } else { cell }

  said = complaint(rows.map(cells => order[..].map(at => cells[at]).join(",")).join("\n"))
  if column == order[0] {
    expect said.starts_with("line {row + 1}: ") and said.contains("#")
  } else if column == 0 or column == 4 {
    expect said == "accepted"
  } else {
    expect said.starts_with("line {row + 1}: the {rows[0][column]} must be a number")
  }
}
