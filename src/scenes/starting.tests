// What the server refuses to start with, and the odd files that it accepts.
import server/scenarios { run_command }
import ../main { arguments_with, send, spans, with_server, without_server }
import ./tables { l_shaped_table, one_negative_table, repeats_table, small_table }

with scenarios

// Starts a server on the machine that's already running, which should give up at once.
fn expect_start_refused(arguments: Str, complaint: Str) {
  began = Clock.monotonic()
  outcome = run_command(arguments)
  expect Clock.monotonic() - began <= 1s
  expect outcome.exit_code == 2 and outcome.stdout == ""
  expect outcome.stderr.lines()[0].contains(complaint)
}

fn expect_refused(contents: [u8], flags: [Text], complaint: Str) {
  without_server(contents, () => { expect_start_refused(arguments_with(flags), complaint) })
}

test "the server doesn't start without both limits, and names one that's missing" {
  (flags, missing) = each(
    ("--max-load-span 15000", "--max-angle-span"),
    ("--max-angle-span 5", "--max-load-span"),
    ("", "--max-load-span"),
  )
  expect_refused(l_shaped_table, [flags], missing)
}

test "the server doesn't start with a limit of 0" {
  (limits, flag) =
    each((spans("0", "6"), "--max-load-span"), (spans("15", "0"), "--max-angle-span"))
  expect_refused(small_table, [limits], flag)
}

test "pooling takes both steps, each above 0, and without them a repeat is refused" {
  (flags, complaint) = each(
    ("--load-step 1000", "--angle-step"),
    ("--angle-step 2", "--load-step"),
    ("--load-step 0 --angle-step 2", "--load-step"),
    ("--load-step 1000 --angle-step 0", "--angle-step"),
    ("--load-step -1000 --angle-step 2", "--load-step"),
    ("--load-step 1000 --angle-step 2.0000001", "--angle-step"),
    ("", "line 3: test A2 has the same load and angle as test A1"),
  )
  expect_refused(repeats_table, [spans("1040", "3"), flags], complaint)
}

test "a second server on a port that's in use doesn't start, and the first goes on" {
  flags = [spans("15", "6")]
  with_server(small_table, flags, () => {
    expect_start_refused(arguments_with(flags), "already in use")
    expect send("simulator", "ask 1\n") == "answers 1\n"
  })
}

test "the server doesn't start without its file" {
  without_server(small_table, () => {
    expect_start_refused("--tests missing.csv --port 8090 {spans("15", "6")}", "missing.csv")
  })
}

test "the server doesn't start with a repeated point, or with tests that are all on one line" {
  (contents, complaint): (Text, Str) = each(
    ("{small_table}\nd,10,0,1", "line 5: test d has the same load and angle as test a"),
    (
      "test,load,angle,force\na,1,0,0\nb,1,1,0\nc,1,2,0",
      "there must be at least three tests that aren't on one line",
    ),
  )
  expect_refused(contents, [spans("15", "6")], complaint)
}

const plain_table = "test,load,angle,force\nA,1000,0,0\nB,2000,0,0\nC,1000,4,800\n"

test "a spreadsheet's file loads, with its byte order mark and CR LF" {
  contents = concat([[0xef, 0xbb, 0xbf], plain_table.replace("\n", "\r\n")])
  with_server(contents, [spans("1500", "5")], () => {
    expect send("simulator", "ask 7\n1250 1\n") == "answers 7\nblended 200 0 200 A B C\n"
  })
}

test "the server doesn't start with a file in UTF-16" {
  // The zero byte between a CR and its LF stops the CSV reader before it looks for a column.
  (ending, complaint) =
    each(("\n", "no column named test"), ("\r\n", "a CR isn't followed by an LF"))
  var contents: List<u8> = [0xff, 0xfe]
  for byte in plain_table.replace("\n", ending).bytes { contents.put_le16(byte) }
  expect_refused(contents, [spans("1500", "5")], complaint)
}

test "the server doesn't start with a row of empty cells, or with only a header" {
  (contents, complaint): (Text, Str) =
    each(("{plain_table},,,\n", "line 5"), ("test,load,angle,force\n", "at least three tests"))
  expect_refused(contents, [spans("1500", "5")], complaint)
}

// `one_negative_table`, with a first column that the server has no use for.
const numbered_table = """
  #,test,load,angle,force
  1,A,1000,0,0
  2,B,2000,0,0
  3,C,1000,8,1000
  4,P,1000,-2,-300
  """

test "the server doesn't start with a row that's commented out" {
  contents = each(
    one_negative_table.replace("C,", "#C,"),
    one_negative_table.replace("C,", " #C,"),
    one_negative_table.replace("C,", "\"#C\","),
    numbered_table.replace("3,C,", "#3,C,"),
  )
  expect_refused(contents, [spans("1500", "10")], "line 4:")
}

test "a # in the header, or later in a row, means nothing" {
  with_server(numbered_table.replace("3,C,", "3,#C,"), [spans("1500", "10")], () => {
    expect send("simulator", "ask 7\n1000 8\n") == "answers 7\nmeasured 1000 0 125 #C A B\n"
  })
}

fn expect_same_as_small_table(contents: [u8]) {
  with_server(contents, [spans("15", "6")], () => {
    expect send("simulator", "ask 1\n12 1\n") == "answers 1\nblended 35 5 25 a b c\n"
  })
}

test "a table loads though another column isn't UTF-8" {
  // Excel on Windows saves a degree sign as this one byte.
  table_bytes = concat(["test,load,angle,force,", [0xb0], "C\na,10,0,0,\nb,20,0,50,\nc,10,4,100,"])
  expect_same_as_small_table(table_bytes)
}

// A column that the server has no use for, which the table has at each of these places.
data OtherColumn { name: List<u8>, cell: List<u8>, places: List<u8> }
  where not ["test", "load", "angle", "force"].any(used => name.trim().equals_no_case_ascii(used))

fn quoted(cell: [u8]) -> List<u8> { concat(["\"", cell.replace("\"", "\"\""), "\""]) }

fn rows_with(others: [OtherColumn]) -> List<List<List<u8>>> {
  var rows = small_table.lines().map(line => line.split(',').map(cell => copy cell.bytes))
  for other in others {
    for place in other.places {
      for i, edit row in rows {
        row.insert(place % (row.size + 1), quoted(if i == 0 { other.name } else { other.cell }))
      }
    }
  }

  rows
}

fn as_csv(rows: [List<List<u8>>]) -> List<u8> { rows.map(row => row.join(",")).join("\n") }

test "other columns change nothing, wherever they are, unless one begins a row with #" (
  others: List<OtherColumn>,
) {
  rows = rows_with(others)
  is_commented_out = rows[1][0].strip_prefix("\"") is some(first) and first.trim().starts_with("#")
  if is_commented_out {
    breaks_in_header = rows[0].join(",").count(byte => byte == '\n')
    expect_refused(as_csv(rows), [spans("15", "6")], "line {2 + breaks_in_header}:")
  } else {
    expect_same_as_small_table(as_csv(rows))
  }
}

test "a refused row's line counts the line breaks in the header" {
  (name, line) = each(("rig\nnote", 3), ("rig\r\nnote", 3), ("rig\rnote", 2))
  rows = rows_with([OtherColumn { name: name.bytes, cell: "\n #wet".bytes, places: [0] }])
  expect_refused(as_csv(rows), [spans("15", "6")], "line {line}:")
}
