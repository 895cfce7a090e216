// A scene runs the real main on a simulated network and clock. This file has the helpers for all of
// them, and the scenes about the socket. The rest are in scenes/, by subject.
import server/scenarios { checkpoint, send_sigterm, server_log, udp_connect_to, write_bytes }
import ./scenes/tables { l_shaped_table, one_negative_table, repeats_table, small_table }

with scenarios

pub fn spans(load: Str, angle: Str) -> Text { "--max-load-span {load} --max-angle-span {angle}" }

pub fn steps(load: Str, angle: Str) -> Text { "--load-step {load} --angle-step {angle}" }

pub fn arguments_with(flags: [Text]) -> Text { "--tests tires.csv --port 8090 {flags.join(" ")}" }

pub fn with_server(contents: [u8], flags: [Text], scenario: fn()) {
  arguments = arguments_with(flags)
  scenarios.run(
    main,
    settings: arguments.words().list(),
    files: [("tires.csv", contents)],
    scenario,
  )
}

fn with_small_server(scenario: fn()) { with_server(small_table, [spans("15", "6")], scenario) }

// The file is there, but the scene has to start any server itself.
pub fn without_server(contents: [u8], scenario: fn()) {
  scenarios.run(main, autostart: false, files: [("tires.csv", contents)], scenario)
}

// Sends one datagram from the named client, and returns the reply, which is empty if none comes.
pub fn send(client: Str, datagram: Str) -> Text {
  udp_connect_to(client, 8090)
  write_bytes(client, datagram, 1s).bytes().utf8_lossy()
}

test "a request is answered, and a stray datagram isn't" {
  with_small_server(() => {
    expect send("stranger", "hello\n") == ""
    expect send("simulator", "ask 1\n20 0\n30 0\n")
      == "answers 1\nmeasured 50 5 25 b a c\noutside 20 0\n"
  })
}

test "a flag decides what counts as a gap" {
  (limits, reply) = each(
    (spans("10", "4"), "blended 35 5 25 a b c"),
    (spans("9.999999", "4"), "outside 10 0"),
    (spans("10", "3.999999"), "outside 10 0"),
  )
  with_server(small_table, [limits], () => {
    expect send("simulator", "ask 1\n12 1\n") == "answers 1\n{reply}\n"
  })
}

test "the log says how many triangles are gaps, and by what limits" {
  with_server(small_table, [spans("2.5", "12")], () => {
    log = server_log(0).join("\n")
    expect log.contains("tests: 3, triangles: 0, gaps: 1")
    expect log.contains("a gap spans more than 2.5 in load or 12 in angle")
  })
}

test "nothing is blended between a sweep in load and a sweep in angle" {
  with_server(l_shaped_table, [spans("15000", "5")], () => {
    expect send("simulator", "ask 1\n24000 5\n12000 1\n40000 0\n")
      == "answers 1\noutside 14262.295082 2.295081\nblended 1500 0 1500 A B E\nmeasured 0 - - D\n"
  })
}

test "a run of a twentieth of the limit is just enough, and each slope is judged alone" {
  // The runs are 100 in load and 4 in angle.
  right_angled_table = "test,load,angle,force\nP,1000,0,100\nQ,1100,0,120\nR,1000,4,500"
  (limits, slopes) = each(
    (spans("2000", "80"), "0.2 100"),
    (spans("2000.000001", "80"), "- 100"),
    (spans("2000", "80.000001"), "0.2 -"),
    (spans("9223372036854.775807", "9223372036854.775807"), "- -"),
  )
  with_server(right_angled_table, [limits], () => {
    expect send("simulator", "ask 1\n1025 1\n1100 0\n")
      == "answers 1\nblended 205 {slopes} P Q R\nmeasured 120 {slopes} Q P R\n"
  })
}

test "a slanting sliver gives its force and its tests, but neither slope" {
  // The spreads are 1000 in load and 4 in angle, but the runs are only 25 and 0.1.
  sliver_table = "test,load,angle,force\nP,1000,0,100\nQ,2000,4,900\nR,1500,2.1,520"
  with_server(sliver_table, [spans("1000", "4")], () => {
    expect send("simulator", "ask 1\n1500 2.05\n1500 2.1\n")
      == "answers 1\nblended 510 - - P Q R\nmeasured 520 - - R P Q\n"
  })
}

test "a full batch of long answers arrives whole" {
  names = ["a", "b", "c"].map(letter => letter.repeat(32))
  long_table = """
    test,load,angle,force
    {names[0]},-99999999,-359,-99999999.999992
    {names[1]},99999999,-359,-99999999.999999
    {names[2]},0,359,-99999999.999998
    """

  tag = "t".repeat(64)
  line = "measured -99999999.999992 -3.50000004e-14 -3.48189415e-09 {names.join(" ")}\n"
  with_server(long_table, [spans("200000000", "720")], () => {
    expect send("simulator", "ask {tag}\n{"-99999999 -359\n".repeat(256)}")
      == "answers {tag}\n{line.repeat(256)}"
  })
}

test "clients that ask at once each get their own answers" {
  with_small_server(() => {
    replies = simulate(only: [], () => {
      tasks.map_index(3, i => send("client-{i}", "ask {i}\n{"x\n".repeat(i)}"))
    })

    expect replies == ["answers 0\n", "answers 1\ninvalid\n", "answers 2\ninvalid\ninvalid\n"]
  })
}

test "a reply that the system refuses is logged, and the next request is answered" {
  with_small_server(() => {
    since = checkpoint()
    Udp.reply.answer_next(:refused)
    expect send("simulator", "ask 1\n") == ""
    expect send("simulator", "ask 2\n") == "answers 2\n"
    expect since.log_lines() is [line]
      and line.starts_with("couldn't send a reply to 127.0.0.1:")
      and line.ends_with(": refused")
  })
}

test "however replies fail, each client is either answered or has one line in the log" {
  with_small_server(() => {
    since = checkpoint()
    Udp.reply.answer_next(each(:refused, :closed, :timed_out, :canceled, :malformed))
    Udp.reply.answer_next(:refused)
    replies = simulate(only: [], () => tasks.map_index(4, i => send("client-{i}", "ask x\n")))
    expect replies.sorted() == ["", "", "answers x\n", "answers x\n"]
    expect since.log_lines().map(line => line.contains("couldn't send a reply")) == [true, true]
  })
}

test "the server stops when it's told to" {
  with_small_server(() => {
    since = checkpoint()
    send_sigterm()
    expect since.exit_codes() == [0]
  })
}

// Tests at the very edges of their pools, and two at one point.
const pool_edges_table = """
  test,load,angle,force
  D,500,-1,10
  E,1499.999999,-2.999999,10.000001
  F,499.999999,0.999999,5
  G,2000,1,9
  H,2000,1,7
  """

test "with pooling, the middle test stands for its point, and the log counts every row" {
  with_server(pool_edges_table, [spans("5000", "10"), steps("1000", "2")], () => {
    expect server_log(0).join("\n").contains("tests: 5,")
    expect send("simulator", "ask 7\n2000 1\n")
      == "answers 7\nmeasured 7 -0.00119999936 -0.60000048 H D E\n"
  })
}

test "the log counts the pools and their usable triangles" {
  with_server(repeats_table, [spans("1040", "3"), steps("1000", "2")], () => {
    log = server_log(0).join("\n")
    expect log.contains("tests: 7,") and log.contains("pools: 3, usable triangles: 1")
  })
}

test "a pool is traced to its tests, but for those that are skipped" {
  header = "tests 7 3 1000 0 110 90 140\n"
  with_server(repeats_table, [spans("1040", "3"), steps("1000", "2")], () => {
    expect send("engineer", "pool 7 1000@0 0\n")
      == "{header}A1 1000 0 90\nA2 1000 0 100\nA3 1000 0 140\n"
    expect send("engineer", "pool 7 1000@0 2") == "{header}A3 1000 0 140\n"
    expect send("engineer", " pool  7\t1000@0 000000002\r\n") == "{header}A3 1000 0 140\n"
    expect send("engineer", "pool 7 1000@0 3") == header
    expect send("engineer", "pool 7 1000@0 999999999") == header
  })
}

test "a pool's name has to be spelled exactly" {
  with_server(repeats_table, [spans("1040", "3"), steps("1000", "2")], () => {
    for name in ["3000@0", "1000.0@0", "1e3@0", "1000@-0", "A1", "é", "9".repeat(1000)] {
      expect send("engineer", "pool 7 {name} 0") == "error 7 no such pool\n"
    }
  })
}

test "a malformed request for a pool gets no reply" {
  with_server(repeats_table, [spans("1040", "3"), steps("1000", "2")], () => {
    expect send("engineer", "pool {"t".repeat(64)} 1000@0 0") != ""
    for request in [
      "pool 7 1000@0",
      "pool 7 1000@0 -1",
      "pool 7 1000@0 +1",
      "pool 7 1000@0 0000000000",
      "pool 7 1000@0 0 0",
      "pool 7 1000@0 0\n1250 0.5\n",
      "pool 7 1000@0 0\n\n",
      "pool 7 3000@0 x",
      "pool é 1000@0 0",
      "pool {"t".repeat(65)} 1000@0 0",
    ] {
      expect send("engineer", request) == ""
    }
  })
}

test "set points round away from zero, and means round to even" {
  with_server(pool_edges_table, [spans("5000", "10"), steps("1000", "2")], () => {
    expect send("engineer", "pool 7 1000@-2 0")
      == "tests 7 2 1000 -2 10 10 10.000001\nD 500 -1 10\nE 1499.999999 -2.999999 10.000001\n"
    expect send("engineer", "pool 7 0@0 0")
      == "tests 7 1 499.999999 0.999999 5 5 5\nF 499.999999 0.999999 5\n"
    expect send("engineer", "pool 7 2000@2 0") == "tests 7 2 2000 1 8 7 9\nG 2000 1 9\nH 2000 1 7\n"
  })
}

test "a large pool is given 256 tests at a time" {
  rows = List.filled_by(300, i => "S{(i + 1).zero_pad(3)},3000,0,300\n")
  lines = rows.map(row => row.replace(",", " "))
  header = "tests 7 300 3000 0 300 300 300\n"
  with_server(
    "{repeats_table}\n{rows.reversed().join("")}",
    [spans("1040", "3"), steps("1000", "2")],
    () => {
      expect send("engineer", "pool 7 3000@0 0") == header + lines[..256].join("")
      expect send("engineer", "pool 7 3000@0 256") == header + lines[256..].join("")
      expect send("simulator", "ask 7\n3000 0") == "answers 7\nmeasured 300 - - S150\n"
    },
  )
}

// With steps of 1000 and 2, the pools' triangles reach into a gap between the tests.
const pools_over_gap_table = """
  test,load,angle,force
  J,3100,0.5,500
  K,2100,1.5,100
  L,3100,4,700
  M,2400,3.5,200
  N,2000,4,700
  """

test "without the steps there are no pools" {
  with_server(pools_over_gap_table, [spans("1500", "3")], () => {
    expect not server_log(0).join("\n").contains("pools")
    expect send("engineer", "pool 7 3000@0 0") == "error 7 no such pool\n"
  })
}

test "pooling replaces a blend between the pools' means, and no other answer" {
  with_server(repeats_table, [spans("1040", "3"), steps("1000", "2")], () => {
    request = "ask 7\n1250 0.5\n2000 0\n1000 0\n1960 0\n2020 0\n3000 0\n"
    expect send("simulator", request).lines() == [
      "answers 7",
      "pooled 235 0.1 200 1000@0 1000@2 2000@0",
      "pooled 210 0.1 200 1000@0 1000@2 2000@0",
      "measured 100 0.104166667 211.111111 A2 B1 C1",
      "measured 200 0.104166667 211.111111 B1 A2 C1",
      "blended 215 0.25 263.636364 B1 B2 C2",
      "outside 2040 0",
    ]
  })
}

test "a triangle of pools is only used if all of its tests are within the limits" {
  blended = "blended 231.597222 0.104166667 211.111111 A2 B1 C1"
  (limits, pooling, counts, line) = each(
    (spans("1039.999999", "3"), steps("1000", "2"), (3, 0), blended),
    (spans("1040", "2.199999"), steps("1000", "2"), (3, 0), blended),
    (spans("1040", "2.2"), steps("1000", "2"), (3, 1), "pooled 235 0.1 200 1000@0 1000@2 2000@0"),
    (
      spans("20000.000001", "3"),
      steps("1000", "2"),
      (3, 1),
      "pooled 235 - 200 1000@0 1000@2 2000@0",
    ),
    (spans("1040", "3"), steps("1000", "100"), (2, 0), blended),
    (spans("1040", "3"), steps("9000", "100"), (1, 0), blended),
  )
  with_server(repeats_table, [limits, pooling], () => {
    expect server_log(0).join("\n").contains("pools: {counts.0}, usable triangles: {counts.1}")
    expect send("simulator", "ask 7\n1250 0.5\n") == "answers 7\n{line}\n"
  })
}

test "a gap in the tests stays one, though a usable triangle of pools covers it" {
  pooling: Text = each(steps("1000", "2"), "")
  with_server(pools_over_gap_table, [spans("1500", "3"), pooling], () => {
    expect send("simulator", "ask 7\n2700 3\n") == "answers 7\noutside 2569.509804 2.773529\n"
  })
}

test "pools are named in the order of their multiples, and not of their means or their text" {
  misleading_means_table = "test,load,angle,force\nP,9100,-2,0\nQ,8900,-1,0\nR,10000,-2,0"
  with_server(misleading_means_table, [spans("2000", "2"), steps("1000", "1")], () => {
    expect send("simulator", "ask 7\n9300 -1.8\n")
      == "answers 7\npooled 0 0 0 9000@-2 9000@-1 10000@-2\n"
  })
}

// A campaign that steers one way, with a stray test at 9 degrees.
const one_way_table = """
  test,load,angle,force
  A,1000,0,0
  B,2000,0,0
  C,1000,2,400
  D,2000,3,900
  E,1500,9,1000
  """

test "a negative angle gets its twin's answer turned over, in its place in the batch" {
  with_server(one_way_table, [spans("1500", "4"), "--mirror"], () => {
    expect server_log(0).join("\n").contains("tests: 5, triangles: 2, gaps: 1")
    expect send("simulator", "ask 7\n1500 -2\n1500 2\n1500 -x\n1250 -0.5\n1250 -0\n").lines() == [
      "answers 7",
      "mirrored blended -500 -0.2 300 B C D",
      "blended 500 0.2 300 B C D",
      "invalid",
      "mirrored blended -100 0 200 A B C",
      "blended 0 0 200 A B C",
    ]
  })
}

test "a measurement is mirrored, with or without slopes" {
  with_server(one_way_table, [spans("1500", "4"), "--mirror"], () => {
    expect send("simulator", "ask 7\n1000 -2\n1500 -9\n")
      == "answers 7\nmirrored measured -400 -0.2 300 C B D\nmirrored measured -1000 - - E\n"
  })
}

test "where the twin is outside, its nearest point is offered, turned over" {
  with_server(one_way_table, [spans("1500", "4"), "--mirror"], () => {
    expect send("simulator", "ask 7\n900 -1\n1500 -8\n1500 -3\n")
      == "answers 7\noutside 1000 -1\noutside 1500 -9\noutside 1529.411764 -2.529411\n"
  })
}

test "a withheld slope is still a dash when it's mirrored" {
  with_server(one_way_table, [spans("30000", "4"), "--mirror"], () => {
    expect send("simulator", "ask 7\n1500 -2\n") == "answers 7\nmirrored blended -500 - 300 B C D\n"
  })
}

test "nothing is blended between a test and a mirror image" {
  from_two_degrees_table = "test,load,angle,force\nF,1000,2,400\nG,2000,2,300\nH,1000,4,700"
  with_server(from_two_degrees_table, [spans("1500", "10"), "--mirror"], () => {
    expect send("simulator", "ask 7\n1250 -2.5\n1250 -1\n1250 0\n")
      == "answers 7\nmirrored blended -450 0.1 150 F G H\noutside 1250 -2\noutside 1250 2\n"
  })
}

test "a pooled answer is mirrored under its pools' own names, and no pool is added" {
  with_server(repeats_table, [spans("1040", "3"), steps("1000", "2"), "--mirror"], () => {
    expect send("simulator", "ask 7\n1250 0\n1250 -0.000001\n3000 -0.000001\n").lines() == [
      "answers 7",
      "pooled 135 0.1 200 1000@0 1000@2 2000@0",
      "mirrored pooled -135.0002 -0.1 200 1000@0 1000@2 2000@0",
      "outside 2040 0",
    ]
    expect send("engineer", "pool 7 1000@-2 0") == "error 7 no such pool\n"
  })
}

test "without the flag, nothing is mirrored" {
  with_server(one_way_table, [spans("1500", "4")], () => {
    expect send("simulator", "ask 7\n1500 -2\n") == "answers 7\noutside 1500 0\n"
  })
}

// Most of these were steered to negative angles, and the tire isn't symmetric.
const two_way_table = """
  test,load,angle,force
  A,1000,1,100
  B,2000,1,100
  C,1000,-1,-300
  D,2000,-1,-300
  E,1000,-4,-900
  F,3000,-4,-900
  """

test "a test at a negative angle is returned, whether or not its twin has a force" {
  with_server(two_way_table, [spans("2000", "3"), "--mirror"], () => {
    expect send("simulator", "ask 7\n1000 -1\n1000 -4\n")
      == "answers 7\nmeasured -300 0 200 C D E\nmeasured -900 0 200 E D F\n"
  })
}

test "between tests at negative angles, a point gets their blend, whatever its twin gets" {
  with_server(two_way_table, [spans("2000", "3"), "--mirror"], () => {
    expect send("simulator", "ask 7\n1100 -0.9\n1100 -2\n")
      == "answers 7\nblended -280 0 200 B C D\nblended -500 0 200 C D E\n"
  })
}

test "a nearest point isn't turned over to where there's no answer" {
  // The twin's nearest point is near F, and nothing was tested opposite that.
  with_server(two_way_table, [spans("2000", "3"), "--mirror"], () => {
    expect send("simulator", "ask 7\n90000 -4\n9000 -4\n3000 -4\n")
      == "answers 7\noutside 3000 -4\noutside 3000 -4\nmeasured -900 0 200 F D E\n"
  })
}

test "real tests come before symmetry, which still answers beyond them" {
  with_server(one_negative_table, [spans("1500", "10"), "--mirror"], () => {
    expect send("simulator", "ask 7\n1000 -2\n1000 -1.999999\n1250 -4\n1000 -9\n").lines() == [
      "answers 7",
      "measured -300 0 150 P A B",
      "blended -299.99985 0 150 A B P",
      "mirrored blended -500 0 125 A B C",
      "outside 1000 -8",
    ]
  })
}

test "real pools come before symmetry" {
  with_server(one_negative_table, [spans("1500", "10"), steps("1000", "2"), "--mirror"], () => {
    expect send("simulator", "ask 7\n1250 -1\n")
      == "answers 7\npooled -150 0 150 1000@-2 1000@0 2000@0\n"
  })
}

test "just past the last test at a negative angle, that edge is offered" {
  all_negative_table =
    "test,load,angle,force\nA,1000,0,0\nB,2000,0,0\nC,1000,-4,-800\nD,2000,-4,-1400"
  with_server(all_negative_table, [spans("1500", "5"), "--mirror"], () => {
    expect send("simulator", "ask 7\n1500 -4.1\n1500 2\n")
      == "answers 7\noutside 1500 -4\noutside 1500 0\n"
  })
}

// Nothing is answered between the image of C, at -3 degrees, and P.
const two_patches_table = """
  test,load,angle,force
  A,1000,2,0
  B,2000,2,0
  C,1000,3,400
  P,1000,-6,-1200
  Q,2000,-6,-1200
  R,1000,-7,-1400
  """

test "the nearer of the two offers is made, and on a tie the twin's" {
  with_server(two_patches_table, [spans("1500", "2"), "--mirror"], () => {
    request = "ask 7\n1000 -4.4\n1000 -4.5\n1000 -4.6\n1000 -7.1\n1250 -2.5\n"
    expect send("simulator", request).lines() == [
      "answers 7",
      "outside 1000 -3",
      "outside 1000 -3",
      "outside 1000 -6",
      "outside 1000 -7",
      "mirrored blended -200 0 400 A B C",
    ]
  })
}

// Two sweeps from 0 to 20 degrees, whose loads wobble by up to 150.
fn wobbling_sweeps_table() -> Text {
  var text = "test,load,angle,force\n"
  for (name, load) in [("A", 20_000), ("B", 30_000)] {
    for i in 0..=200 {
      text.add("{name}{i},{load + 10 * (37 * i % 31 - 15)},{i / 10}.{i % 10},{100 * i}\n")
    }
  }

  text
}

test "nothing is refused between two whole sweeps, with the limits that README.md advises" {
  with_server(wobbling_sweeps_table(), [spans("15000", "1")], () => {
    expect send("simulator", "ask 7\n25000 5\n").starts_with("answers 7\nblended 5000 ")
    expect send("simulator", "ask 7\n25000 5.05\n")
      == "answers 7\nblended 5050 0 1000 A50 A51 B50\n"
    expect server_log(0).join("\n").contains("tests: 402, triangles: 716, gaps: 61")
    for load in 20_200..=29_800 by 800 {
      questions = List.filled_by(251, i => "{load} {8 * i}e-2\n")
      lines = send("simulator", "ask 7\n{questions.join("")}").lines().map(line => Text(line))
      expect lines.count(line => line.starts_with("blended ")) == questions.size
    }
  })
}

const short_sweeps_table = """
  test,load,angle,force
  A,1000,0,0
  B,1020,1,200
  C,1000,2,400
  D,2000,0,0
  E,2020,1,400
  F,2000,2,800
  """

test "one far test doesn't spoil an answer elsewhere" {
  far_row = each("", "G,2000,20,1000")
  with_server("{short_sweeps_table}\n{far_row}", [spans("1500", "1.5")], () => {
    expect send("simulator", "ask 7\n1500 0.8\n") == "answers 7\nblended 216.8 0.2 396 B D E\n"
  })
}

test "the offer weighs each axis by its limit, or by its tested range if that's smaller" {
  far_angle_table = "test,load,angle,force\nA,1000,0,0\nB,2000,0,0\nC,1000,4,400\nG,1000,40,900"
  (limits, offer) = each(
    (spans("1000", "4"), "1500 2"),
    (spans("5000", "4"), "1500 2"),
    (spans("5000", "8"), "1800 0.8"),
  )
  with_server(far_angle_table, [limits], () => {
    expect send("simulator", "ask 7\n2000 4\n") == "answers 7\noutside {offer}\n"
  })
}
