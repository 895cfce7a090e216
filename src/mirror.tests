// A slow model of README.md's rules for --mirror. It edits the words of the lines that a server
// without the flag gives, and knows nothing of triangles.
import decimal
import ./gaps { Limits }
import ./plane { places }
import ./pool { Steps }
import ./protocol
import ./samples { FewRows, Small, Span, Step, at, evened, model_scale, request_for, rows_of }

// None is at a negative angle, so they can begin a campaign that steers one way.
const fixed_rows: [(Small, Small, Small); 3] = [(-4, 0, 1), (3, 1, 0), (1, 4, -2)]

fn without_and_with_flag(rows: [Test], step: Step?, span: (Span, Span)) -> (Envelope, Envelope) {
  steps = step.map(size => Steps { load: size, angle: size })
  limits = Limits { load: span.0, angle: span.1 }
  (Envelope(rows, limits, steps), Envelope(rows, limits, steps, may_mirror: true))
}

fn ask(envelope: Envelope, point: Point) -> List<Text> {
  reply = protocol.reply_to(envelope, request_for(point)) else panic("that's a request")
  reply.lines()[1].words().map(word => Text(word))
}

fn opposite(word: Str) -> Text {
  if word == "0" or word == "-" { return word }
  if word.strip_prefix("-") is some(digits) { digits } else { "-{word}" }
}

// The line if symmetry always won: at a negative angle, the twin's line, turned over.
fn symmetric_line(plain: Envelope, point: Point) -> List<Text> {
  if point.angle >= 0 { return ask(plain, point) }

  twin = ask(plain, at(point.load, -point.angle))
  if twin[0] == "outside" { return ["outside", twin[1], opposite(twin[2])] }
  ["mirrored", twin[0], opposite(twin[1]), opposite(twin[2])] + twin[3..]
}

fn offer_in(line: [Text]) -> Point {
  [load, angle] = line[1..].map(word => decimal.read(word, places) else panic("it's a number"))[..]
    else panic("it's a point")
  at(load, angle)
}

// The squared distance, by README.md's rule.
fn distance(envelope: Envelope, from: Point, to: Point) -> Int {
  scale = model_scale(envelope.tests.keys(), envelope.limits) else panic("it has a triangle")
  (a, b) = (evened(from, scale), evened(to, scale))
  (a.load - b.load).pow(2) + (a.angle - b.angle).pow(2)
}

test "if a campaign steers one way, each negative angle gets its twin's line, turned over" (
  drawn: FewRows,
  step: Step?,
  span: (Span, Span),
) {
  rows = rows_of(fixed_rows, drawn)
    .map(row => Test { ..row, point: at(row.point.load, row.point.angle.abs()) })
  (plain, mirroring) = without_and_with_flag(rows, step, span)
  for load in -5..=5 {
    for angle in -5..=5 {
      expect ask(mirroring, at(load, angle)) == symmetric_line(plain, at(load, angle))
    }
  }
}

test "with tests on both sides, the twin's line gives way to a real force or a better offer" (
  drawn: FewRows,
  step: Step?,
  span: (Span, Span),
) {
  (plain, mirroring) = without_and_with_flag(rows_of(fixed_rows, drawn), step, span)
  for load in -5..=5 {
    for angle in -5..=5 {
      point = at(load, angle)
      own = ask(plain, point)
      wanted = symmetric_line(plain, point)
      gives_way = if own[0] == "outside" and wanted[0] == "outside" {
        ask(mirroring, offer_in(wanted))[0] == "outside"
          or distance(plain, point, offer_in(own)) < distance(plain, point, offer_in(wanted))
      } else {
        own[0] != "outside"
      }

      line = ask(mirroring, point)
      expect line == if gives_way { own } else { wanted }
      if line[0] == "outside" { expect ask(mirroring, offer_in(line))[0] != "outside" }
    }
  }
}

test "the flag never changes a line that has a force without it" (
  drawn: FewRows,
  step: Step?,
  span: (Span, Span),
) {
  (plain, mirroring) = without_and_with_flag(rows_of(fixed_rows, drawn), step, span)
  for load in -4..=4 {
    for angle in -4..=4 {
      own = ask(plain, at(load, angle))
      if own[0] != "outside" { expect ask(mirroring, at(load, angle)) == own }
    }
  }
}

test "the flag never makes an offer further off, and the offer is answered" (
  drawn: FewRows,
  step: Step?,
  span: (Span, Span),
) {
  (plain, mirroring) = without_and_with_flag(rows_of(fixed_rows, drawn), step, span)
  for load in -5..=5 {
    for angle in -5..=5 {
      point = at(load, angle)
      line = ask(mirroring, point)
      if line[0] != "outside" { continue }
      own = offer_in(ask(plain, point))
      expect distance(plain, point, offer_in(line)) <= distance(plain, point, own)
      expect ask(mirroring, offer_in(line))[0] != "outside"
    }
  }
}
