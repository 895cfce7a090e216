// A slow model of mirroring, written from the ticket. It edits the words of the lines that a server
// without the flag gives, and knows nothing of triangles.
import decimal
import ./gaps { Limits }
import ./plane { places }
import ./pool { Steps }
import ./protocol
import ./samples { Small, at, evened, model_scale }
import ./wording { quantity }

type Step = Int where 1 <= it <= 3
type Span = Int where 2 <= it <= 9
type FewRows = List<(Small, Small, Small)> where it.size <= 16

// Three fixed rows keep the tests off one line.
fn rows_of(drawn: FewRows) -> List<Test> {
  numbers = [(-4, 0, 1), (3, 1, 0), (1, 4, -2)] + drawn
  List.filled_by(numbers.size, i => {
    (load, angle, force) = numbers[i]
    Test { name: "T{i}", point: at(load, angle), force }
  })
}

fn without_and_with_flag(rows: [Test], step: Step?, span: (Span, Span)) -> (Envelope, Envelope) {
  steps = step.map(size => Steps { load: size, angle: size })
  limits = Limits { load: span.0, angle: span.1 }
  (Envelope(rows, limits, steps), Envelope(rows, limits, steps, may_mirror: true))
}

fn ask(envelope: Envelope, point: Point) -> List<Text> {
  request = "ask t\n{quantity(point.load)} {quantity(point.angle)}"
  reply = protocol.reply_to(envelope, request) else panic("that's a request")
  reply.lines()[1].words().map(word => Text(word))
}

fn opposite(word: Str) -> Text {
  if word == "0" or word == "-" { return word }
  if word.strip_prefix("-") is some(digits) { digits } else { "-{word}" }
}

fn ticket_line(plain: Envelope, point: Point) -> List<Text> {
  if point.angle >= 0 { return ask(plain, point) }

  twin = ask(plain, at(point.load, -point.angle))
  if twin[0] == "outside" { return ["outside", twin[1], opposite(twin[2])] }
  ["mirrored", twin[0], opposite(twin[1]), opposite(twin[2])] + twin[3..]
}

fn offer_in(line: [Text]) -> Point {
  [load, angle] = line[1..].map(word => decimal.read(word, places) else panic("it's a number"))[..]
    else panic("it's a point")
  at(load, angle)
}

// The squared distance, by README.md's rule.
fn distance(envelope: Envelope, from: Point, to: Point) -> Int {
  scale = model_scale(envelope.tests.keys(), envelope.limits) else panic("it has a triangle")
  (a, b) = (evened(from, scale), evened(to, scale))
  (a.load - b.load).pow(2) + (a.angle - b.angle).pow(2)
}

test "a campaign that steers one way gets just the ticket's lines" (
  drawn: FewRows,
  step: Step?,
  span: (Span, Span),
) {
  rows = rows_of(drawn).map(row => Test { ..row, point: at(row.point.load, row.point.angle.abs()) })
  (plain, mirroring) = without_and_with_flag(rows, step, span)
  for load in -5..=5 {
    for angle in -5..=5 {
      expect ask(mirroring, at(load, angle)) == ticket_line(plain, at(load, angle))
    }
  }
}

test "with tests on both sides, the twin's line gives way to a real force or a better offer" (
  drawn: FewRows,
  step: Step?,
  span: (Span, Span),
) {
  (plain, mirroring) = without_and_with_flag(rows_of(drawn), step, span)
  for load in -5..=5 {
    for angle in -5..=5 {
      point = at(load, angle)
      own = ask(plain, point)
      wanted = ticket_line(plain, point)
      gives_way = if own[0] == "outside" and wanted[0] == "outside" {
        ask(mirroring, offer_in(wanted))[0] == "outside"
          or distance(plain, point, offer_in(own)) < distance(plain, point, offer_in(wanted))
      } else {
        own[0] != "outside"
      }

      line = ask(mirroring, point)
      expect line == if gives_way { own } else { wanted }
      if line[0] == "outside" { expect ask(mirroring, offer_in(line))[0] != "outside" }
    }
  }
}

test "the flag never changes a line that has a force without it" (
  drawn: FewRows,
  step: Step?,
  span: (Span, Span),
) {
  (plain, mirroring) = without_and_with_flag(rows_of(drawn), step, span)
  for load in -4..=4 {
    for angle in -4..=4 {
      own = ask(plain, at(load, angle))
      if own[0] != "outside" { expect ask(mirroring, at(load, angle)) == own }
    }
  }
}

test "the flag never makes an offer further off, and the offer is answered" (
  drawn: FewRows,
  step: Step?,
  span: (Span, Span),
) {
  (plain, mirroring) = without_and_with_flag(rows_of(drawn), step, span)
  for load in -5..=5 {
    for angle in -5..=5 {
      point = at(load, angle)
      line = ask(mirroring, point)
      if line[0] != "outside" { continue }
      own = offer_in(ask(plain, point))
      expect distance(plain, point, offer_in(line)) <= distance(plain, point, own)
      expect ask(mirroring, offer_in(line))[0] != "outside"
    }
  }
}
