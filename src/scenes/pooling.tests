// Answers between pools, and requests for a pool's tests.
import server/scenarios { server_log }
import ../main { send, spans, steps, with_server }
import ./tables { grid_cell_table, repeats_table }

with scenarios

// Tests at the very edges of their pools, and two at one point.
const pool_edges_table = """
  test,load,angle,force
  D,500,-1,10
  E,1499.999999,-2.999999,10.000001
  F,499.999999,0.999999,5
  G,2000,1,9
  H,2000,1,7
  """

// With steps of 1000 and 2, the pools' triangles reach into a gap between the tests.
const pools_over_gap_table = """
  test,load,angle,force
  J,3100,0.5,500
  K,2100,1.5,100
  L,3100,4,700
  M,2400,3.5,200
  N,2000,4,700
  """

test "the log counts the pools and their usable triangles" {
  with_server(repeats_table, [spans("1040", "3"), steps("1000", "2")], () => {
    log = server_log(0).join("\n")
    expect log.contains("tests: 7,") and log.contains("pools: 3, usable triangles: 1")
  })
}

test "with pooling, the middle test stands for its point, and the log counts every row" {
  with_server(pool_edges_table, [spans("5000", "10"), steps("1000", "2")], () => {
    expect server_log(0).join("\n").contains("tests: 5,")
    expect send("simulator", "ask 7\n2000 1\n")
      == "answers 7\nmeasured 7 -0.00119999936 -0.60000048 H D E\n"
  })
}

test "without the steps there are no pools" {
  with_server(pools_over_gap_table, [spans("1500", "3")], () => {
    expect not server_log(0).join("\n").contains("pools")
    expect send("engineer", "pool 7 3000@0 0") == "error 7 no such pool\n"
  })
}

test "pooling replaces a blend between the pools' means, and no other answer" {
  with_server(repeats_table, [spans("1040", "3"), steps("1000", "2")], () => {
    request = "ask 7\n1250 0.5\n2000 0\n1000 0\n1960 0\n2020 0\n3000 0\n"
    expect send("simulator", request).lines() == [
      "answers 7",
      "pooled 235 0.1 200 1000@0 1000@2 2000@0",
      "pooled 210 0.1 200 1000@0 1000@2 2000@0",
      "measured 100 0.104166667 211.111111 A2 B1 C1",
      "measured 200 0.104166667 211.111111 B1 A2 C1",
      "blended 215 0.25 263.636364 B1 B2 C2",
      "outside 2040 0",
    ]
  })
}

test "a triangle of pools is only used if all of its tests are within the limits" {
  blended = "blended 231.597222 0.104166667 211.111111 A2 B1 C1"
  (limits, pooling, counts, line) = each(
    (spans("1039.999999", "3"), steps("1000", "2"), (3, 0), blended),
    (spans("1040", "2.199999"), steps("1000", "2"), (3, 0), blended),
    (spans("1040", "2.2"), steps("1000", "2"), (3, 1), "pooled 235 0.1 200 1000@0 1000@2 2000@0"),
    (
      spans("20000.000001", "3"),
      steps("1000", "2"),
      (3, 1),
      "pooled 235 - 200 1000@0 1000@2 2000@0",
    ),
    (spans("1040", "3"), steps("1000", "100"), (2, 0), blended),
    (spans("1040", "3"), steps("9000", "100"), (1, 0), blended),
  )
  with_server(repeats_table, [limits, pooling], () => {
    expect server_log(0).join("\n").contains("pools: {counts.0}, usable triangles: {counts.1}")
    expect send("simulator", "ask 7\n1250 0.5\n") == "answers 7\n{line}\n"
  })
}

test "a gap in the tests stays one, though a usable triangle of pools covers it" {
  pooling: Text = each(steps("1000", "2"), "")
  with_server(pools_over_gap_table, [spans("1500", "3"), pooling], () => {
    expect send("simulator", "ask 7\n2700 3\n") == "answers 7\noutside 2569.509804 2.773529\n"
  })
}

test "pools are named in the order of their multiples, and not of their means or their text" {
  misleading_means_table = "test,load,angle,force\nP,9100,-2,0\nQ,8900,-1,0\nR,10000,-2,0"
  with_server(misleading_means_table, [spans("2000", "2"), steps("1000", "1")], () => {
    expect send("simulator", "ask 7\n9300 -1.8\n")
      == "answers 7\npooled 0 0 0 9000@-2 9000@-1 10000@-2\n"
  })
}

test "a tie between triangles of pools goes as it does between their tests" {
  contents = grid_cell_table(is_reversed: each(false, true))
  with_server(contents, [spans("1500", "5"), steps("1000", "4")], () => {
    expect send("simulator", "ask 7\n1500 2\n")
      == "answers 7\npooled 700 0.6 200 1000@0 1000@4 2000@4\n"
  })
}

test "pools whose means are on one slanting line have no triangles, but can be listed" {
  slanting_table = "test,load,angle,force\nA,1000,0,0\nB,2000,2,300\nC,2900,4,800\nD,3100,4,1000"
  with_server(slanting_table, [spans("2500", "5"), steps("1000", "2")], () => {
    expect server_log(0).join("\n").contains("pools: 3, usable triangles: 0")
    expect send("simulator", "ask 7\n2750 3.5\n") == "answers 7\nblended 750 1 -200 B C D\n"
    expect send("engineer", "pool 7 3000@4 0")
      == "tests 7 2 3000 4 900 800 1000\nC 2900 4 800\nD 3100 4 1000\n"
  })
}

test "a pool whose name is beyond the range of an angle is cited and listed" {
  full_turn_table = "test,load,angle,force\nA,0,0,0\nB,100,0,0\nC,0,360,720"
  with_server(full_turn_table, [spans("200", "360"), steps("100", "400")], () => {
    expect send("simulator", "ask 7\n25 90\n") == "answers 7\npooled 180 0 2 0@0 0@400 100@0\n"
    expect send("engineer", "pool 7 0@400 0") == "tests 7 1 0 360 720 720 720\nC 0 360 720\n"
  })
}

test "a pool's tests are listed, but for those that are skipped" {
  header = "tests 7 3 1000 0 110 90 140\n"
  with_server(repeats_table, [spans("1040", "3"), steps("1000", "2")], () => {
    expect send("engineer", "pool 7 1000@0 0\n")
      == "{header}A1 1000 0 90\nA2 1000 0 100\nA3 1000 0 140\n"
    expect send("engineer", "pool 7 1000@0 2") == "{header}A3 1000 0 140\n"
    expect send("engineer", " pool  7\t1000@0 000000002\r\n") == "{header}A3 1000 0 140\n"
    expect send("engineer", "pool 7 1000@0 3") == header
    expect send("engineer", "pool 7 1000@0 999999999") == header
  })
}

test "a pool's name has to be spelled exactly" {
  with_server(repeats_table, [spans("1040", "3"), steps("1000", "2")], () => {
    for name in ["3000@0", "1000.0@0", "1e3@0", "1000@-0", "A1", "é", "9".repeat(1000)] {
      expect send("engineer", "pool 7 {name} 0") == "error 7 no such pool\n"
    }
  })
}

test "a malformed request for a pool gets no reply" {
  with_server(repeats_table, [spans("1040", "3"), steps("1000", "2")], () => {
    expect send("engineer", "pool {"t".repeat(64)} 1000@0 0") != ""
    for request in [
      "pool 7 1000@0",
      "pool 7 1000@0 -1",
      "pool 7 1000@0 +1",
      "pool 7 1000@0 0000000000",
      "pool 7 1000@0 0 0",
      "pool 7 1000@0 0\n1250 0.5\n",
      "pool 7 1000@0 0\n\n",
      "pool 7 3000@0 x",
      "pool é 1000@0 0",
      "pool {"t".repeat(65)} 1000@0 0",
    ] {
      expect send("engineer", request) == ""
    }
  })
}

test "set points round away from zero, and means round to even" {
  with_server(pool_edges_table, [spans("5000", "10"), steps("1000", "2")], () => {
    expect send("engineer", "pool 7 1000@-2 0")
      == "tests 7 2 1000 -2 10 10 10.000001\nD 500 -1 10\nE 1499.999999 -2.999999 10.000001\n"
    expect send("engineer", "pool 7 0@0 0")
      == "tests 7 1 499.999999 0.999999 5 5 5\nF 499.999999 0.999999 5\n"
    expect send("engineer", "pool 7 2000@2 0") == "tests 7 2 2000 1 8 7 9\nG 2000 1 9\nH 2000 1 7\n"
  })
}

test "a large pool is given 256 tests at a time" {
  rows = List.filled_by(300, i => "S{(i + 1).zero_pad(3)},3000,0,300\n")
  lines = rows.map(row => row.replace(",", " "))
  header = "tests 7 300 3000 0 300 300 300\n"
  with_server(
    "{repeats_table}\n{rows.reversed().join("")}",
    [spans("1040", "3"), steps("1000", "2")],
    () => {
      expect send("engineer", "pool 7 3000@0 0") == header + lines[..256].join("")
      expect send("engineer", "pool 7 3000@0 256") == header + lines[256..].join("")
      expect send("simulator", "ask 7\n3000 0") == "answers 7\nmeasured 300 - - S150\n"
    },
  )
}
