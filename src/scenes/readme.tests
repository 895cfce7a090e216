// README.md's examples, as it shows them.
import server/scenarios { server_log }
import ../main { send, spans, steps, with_server }

with scenarios

const demo_table: [u8] = embed "../../demo/tires.csv"

const demo_repeats: [u8] = embed "../../demo/repeats.csv"

test "the demo gives README.md's answers" {
  with_server(demo_table, [spans("15000", "5")], () => {
    expect send("simulator", "ask 1\n30100 2\n35000 5\n80000 2\n").lines() == [
      "answers 1",
      "measured 9610 0.279561316 4791.02193 T09 T02 T08",
      "blended 20590.956353 0.550727449 1743.87003 T10 T11 T18",
      "outside 99790 2",
    ]
  })
}

test "three tests at almost the same load give no slope by load" {
  with_server(demo_table, [spans("15000", "5")], () => {
    expect send("simulator", "ask 1\n20000 3\n")
      == "answers 1\nblended 8531.4 - 2377.8 T01 T02 T03\n"
  })
}

test "the pooling demo gives README.md's answers" {
  with_server(demo_repeats, [spans("15000", "3"), steps("10000", "2")], () => {
    expect server_log(0).join("\n").contains("pools: 6, usable triangles: 4")
    expect send("simulator", "ask 1\n30000 3\n19900 2.03\n25000 4.03\n").lines() == [
      "answers 1",
      "pooled 12621.584243 0.266402525 3567.24411 20000@2 30000@2 30000@4",
      "measured 6437 - 2430.1069 R02 R04 R05",
      "blended 13793.731046 0.474377421 - R05 R06 R10",
    ]
    expect send("simulator", "pool 2 20000@2 0\n").lines() == [
      "tests 2 3 19976.666667 2.023333 6467.333333 6437 6494",
      "R01 19900 2.03 6471",
      "R02 19900 2.03 6437",
      "R03 20130 2.01 6494",
    ]
  })
}

test "the mirroring demo gives README.md's answers" {
  with_server(demo_table, [spans("15000", "5"), "--mirror"], () => {
    expect send("simulator", "ask 1\n35000 5\n35000 -5\n80000 -2\n").lines() == [
      "answers 1",
      "blended 20590.956353 0.550727449 1743.87003 T10 T11 T18",
      "mirrored blended -20590.956353 -0.550727449 1743.87003 T10 T11 T18",
      "outside 99790 -2",
    ]
  })
}
