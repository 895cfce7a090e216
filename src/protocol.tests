import ./gaps { Limits }
import ./measurements
import ./plane { unit }
import ./samples { Small, at, test_at }

const table_text = """
  test,load,angle,force
  a,10,0,0
  b,20,0,-0.5
  c,10,4,100.000004
  """

fn ask(datagram: [u8]) -> Text? {
  limits = Limits { load: 15 * unit, angle: 6 * unit }
  reply_to(Envelope(measurements.parse(table_text), limits), datagram)
}

test "answers come in the order of their questions, under the request's tag" {
  expect ask("ask 7\n10 4\n99 0\n2e1 -0.0\n")
    == "answers 7\nmeasured 100.000004 -0.05 25.000001 c a b\noutside 20 0\nmeasured -0.5 -0.05 25.000001 b a c\n"
}

test "a blend has its force, its slopes and the tests that it used" {
  expect ask("ask 7\n12 1\n") == "answers 7\nblended 24.900001 -0.05 25.000001 a b c\n"
}

test "a question that can't be read keeps its place" {
  bad = each("", "10", "10 0 0", "ten 0", "nan 0", "10 inf", "9.9999999 0", "1e9 0", "10 361")
  expect ask("ask 7\n{bad}\n99 0\n") == "answers 7\ninvalid\noutside 20 0\n"
}

test "invalid UTF-8 spoils only its own line" {
  expect ask(concat(["ask 7\n", [0xff], "\n99 0"])) == "answers 7\ninvalid\noutside 20 0\n"
}

test "spacing and line endings are free" {
  expect ask("ask  x\r\n 99\t0 \r\n99 0") == "answers x\noutside 20 0\noutside 20 0\n"
  expect ask("ask ping") == "answers ping\n"
}

test "a batch is answered whole or not at all" {
  expect ask("ask 7\n{"x\n".repeat(256)}") == "answers 7\n{"invalid\n".repeat(256)}"
  expect ask("ask 7\n{"x\n".repeat(257)}") == "error 7 more than 256 questions\n"
}

test "anything but a request is ignored" {
  expect ask("ask {"t".repeat(64)}\n") is not none
  datagram =
    each("", "ask", "ask a b", "ask é", "ask {"t".repeat(65)}", "answers 7\n", "error 7 no")
  expect ask(datagram) is none
}

test "a test with only gaps around it has dashes for slopes" {
  envelope = Envelope(measurements.parse(table_text), Limits { load: 1, angle: 6 * unit })
  expect reply_to(envelope, "ask 7\n20 0\n") == "answers 7\nmeasured -0.5 - - b\n"
}

test "a batch says what its questions would be told one by one" (pairs: List<(Small, Small)>) {
  questions = pairs.first_items(max_questions).map(((load, angle)) => "{10 + 3 * load} {angle}\n")
  singles = questions.map(question => {
    reply = ask("ask 7\n{question}") else panic("that's a request")
    Text(reply.trim_prefix("answers 7\n"))
  })

  expect ask("ask 7\n{questions.join("")}") == "answers 7\n{singles.join("")}"
}

// A model that measures the lines themselves, and knows nothing of areas. Each corner is given as
// its place along the run and across it. The longest line that fits goes from the corner that's in
// the middle, across, to the opposite side.
fn is_run_long_enough(corners: [(Int, Int)], limit: Int) -> Bool {
  [low, middle, high] = corners.sorted_by(corner => corner.1)[..] else panic("there are three")
  parts = high.1 - low.1
  opposite = low.0 * (high.1 - middle.1) + high.0 * (middle.1 - low.1)
  20 * (middle.0 * parts - opposite).abs() >= limit * parts
}

// No triangle of `Small` points is too long for these, and its runs fall on both sides of a
// twentieth.
type WideSpan = Int where 8 <= it <= 170

test "a slope is given just where the cited tests have the run for it" (
  pairs: List<(Small, Small)>,
  load_span: WideSpan,
  angle_span: WideSpan,
) {
  tests = pairs.map(((load, angle)) => test_at(load, angle, 3 * load - 7 * angle))
  limits = Limits { load: load_span, angle: angle_span }
  envelope = Envelope(tests, limits) catch _ { return }
  for load in -4..=4 {
    for angle in -4..=4 {
      line = answer_line(envelope, at(load, angle))
      words = line.words().list()
      if words[0] == "outside" { continue }

      cited = words[4..].map(name => {
        (tests.first_where(test => test.name == name) else panic("it's a real test")).point
      })

      by_load = is_run_long_enough(cited.map(point => (point.load, point.angle)), load_span)
      by_angle = is_run_long_enough(cited.map(point => (point.angle, point.load)), angle_span)
      expect words[2] == if by_load { "3" } else { "-" }
      expect words[3] == if by_angle { "-7" } else { "-" }
    }
  }
}
