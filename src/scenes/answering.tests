// Gaps, slopes and offered points, without pooling or mirroring.
import server/scenarios { server_log }
import ../main { send, spans, with_server }
import ./tables { grid_cell_table, l_shaped_table, small_table }

with scenarios

test "a flag decides what counts as a gap" {
  (limits, reply) = each(
    (spans("10", "4"), "blended 35 5 25 a b c"),
    (spans("9.999999", "4"), "outside 10 0"),
    (spans("10", "3.999999"), "outside 10 0"),
  )
  with_server(small_table, [limits], () => {
    expect send("simulator", "ask 1\n12 1\n") == "answers 1\n{reply}\n"
  })
}

test "the log says how many triangles are gaps, and by what limits" {
  with_server(small_table, [spans("2.5", "12")], () => {
    log = server_log(0).join("\n")
    expect log.contains("tests: 3, triangles: 0, gaps: 1")
    expect log.contains("a gap spans more than 2.5 in load or 12 in angle")
  })
}

test "nothing is blended between a sweep in load and a sweep in angle" {
  with_server(l_shaped_table, [spans("15000", "5")], () => {
    expect send("simulator", "ask 1\n24000 5\n12000 1\n40000 0\n")
      == "answers 1\noutside 14262.295082 2.295081\nblended 1500 0 1500 A B E\nmeasured 0 - - D\n"
  })
}

// Two sweeps from 0 to 20 degrees, whose loads wobble by up to 150.
fn wobbling_sweeps_table() -> Text {
  var text = "test,load,angle,force\n"
  for (name, load) in [("A", 20_000), ("B", 30_000)] {
    for i in 0..=200 {
      text.add("{name}{i},{load + 10 * (37 * i % 31 - 15)},{i / 10}.{i % 10},{100 * i}\n")
    }
  }

  text
}

test "nothing is refused between two whole sweeps, with the limits that README.md advises" {
  with_server(wobbling_sweeps_table(), [spans("15000", "1")], () => {
    expect send("simulator", "ask 7\n25000 5\n").starts_with("answers 7\nblended 5000 ")
    expect send("simulator", "ask 7\n25000 5.05\n")
      == "answers 7\nblended 5050 0 1000 A50 A51 B50\n"
    expect server_log(0).join("\n").contains("tests: 402, triangles: 716, gaps: 61")
    for load in 20_200..=29_800 by 800 {
      questions = List.filled_by(251, i => "{load} {8 * i}e-2\n")
      lines = send("simulator", "ask 7\n{questions.join("")}").lines().map(line => Text(line))
      expect lines.count(line => line.starts_with("blended ")) == questions.size
    }
  })
}

const short_sweeps_table = """
  test,load,angle,force
  A,1000,0,0
  B,1020,1,200
  C,1000,2,400
  D,2000,0,0
  E,2020,1,400
  F,2000,2,800
  """

test "one far test doesn't spoil an answer elsewhere" {
  far_row = each("", "G,2000,20,1000")
  with_server("{short_sweeps_table}\n{far_row}", [spans("1500", "1.5")], () => {
    expect send("simulator", "ask 7\n1500 0.8\n") == "answers 7\nblended 216.8 0.2 396 B D E\n"
  })
}

test "a run of a twentieth of the limit is just enough, and each slope is judged alone" {
  // The runs are 100 in load and 4 in angle.
  right_angled_table = "test,load,angle,force\nP,1000,0,100\nQ,1100,0,120\nR,1000,4,500"
  (limits, slopes) = each(
    (spans("2000", "80"), "0.2 100"),
    (spans("2000.000001", "80"), "- 100"),
    (spans("2000", "80.000001"), "0.2 -"),
    (spans("9223372036854.775807", "9223372036854.775807"), "- -"),
  )
  with_server(right_angled_table, [limits], () => {
    expect send("simulator", "ask 1\n1025 1\n1100 0\n")
      == "answers 1\nblended 205 {slopes} P Q R\nmeasured 120 {slopes} Q P R\n"
  })
}

test "a slanting sliver gives its force and its tests, but neither slope" {
  // The spreads are 1000 in load and 4 in angle, but the runs are only 25 and 0.1.
  sliver_table = "test,load,angle,force\nP,1000,0,100\nQ,2000,4,900\nR,1500,2.1,520"
  with_server(sliver_table, [spans("1000", "4")], () => {
    expect send("simulator", "ask 1\n1500 2.05\n1500 2.1\n")
      == "answers 1\nblended 510 - - P Q R\nmeasured 520 - - R P Q\n"
  })
}

test "the offer weighs each axis by its limit, or by its tested range if that's smaller" {
  far_angle_table = "test,load,angle,force\nA,1000,0,0\nB,2000,0,0\nC,1000,4,400\nG,1000,40,900"
  (limits, offer) = each(
    (spans("1000", "4"), "1500 2"),
    (spans("5000", "4"), "1500 2"),
    (spans("5000", "8"), "1800 0.8"),
  )
  with_server(far_angle_table, [limits], () => {
    expect send("simulator", "ask 7\n2000 4\n") == "answers 7\noutside {offer}\n"
  })
}

test "a tie between diagonals, or between triangles, goes one way in either order of rows" {
  with_server(grid_cell_table(is_reversed: each(false, true)), [spans("1500", "5")], () => {
    expect send("simulator", "ask 7\n1750 1\n1250 3\n1500 2\n").lines() == [
      "answers 7",
      "blended 350 0 350 A B D",
      "blended 750 0.6 200 A C D",
      "blended 700 0.6 200 A C D",
    ]
  })
}
