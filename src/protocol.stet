// The datagrams, which are lines of text. README.md describes them.
import decimal
import printf
import ./envelope { Answer, Envelope }
import ./plane { Angle, Load, Point, places }
import ./triangle { Triangle }

// The most that one UDP datagram can carry.
pub const max_datagram_size = 65_507

// This many of the longest answers still fit in one datagram.
const max_questions = 256
const max_tag_size = 64

// A question that can't be read is none, and keeps its place.
data Request { tag: Text, questions: List<Point?> }

// Returns none for a datagram that isn't a request. Those get no reply, since two servers that
// answered each other's errors would never stop.
pub fn reply_to(envelope: Envelope, datagram: [u8]) -> Text? {
  request = try parse_request(datagram)
  if request.questions.size > max_questions {
    return "error {request.tag} more than {max_questions} questions\n"
  }

  lines = answer_all(envelope, request.questions).map(answer => "{describe(answer)}\n")
  "answers {request.tag}\n{lines.join("")}"
}

fn parse_request(datagram: [u8]) -> Request? {
  // Invalid UTF-8 spoils only the line that it's in.
  text = datagram.utf8_lossy()
  lines = text.lines()
  ["ask", tag] = (try lines.first()).words().list()[..] else return none
  if tag.size > max_tag_size or not tag.bytes.all(byte => byte is '!'..='~') { return none }
  Request { tag, questions: lines[1..].map(parse_question) }
}

// Extra decimal places are refused, since rounding could move a point into the tested region.
fn parse_question(line: Str) -> Point? {
  [load, angle] = line.words().list()[..] else return none
  Point {
    load: try Load.of(try decimal.read(load, places)),
    angle: try Angle.of(try decimal.read(angle, places)),
  }
}

fn answer_all(envelope: Envelope, questions: [Point?]) -> List<Answer?> {
  // Each question gets its own answer, in its own place, whatever else is in the batch.
  claim result.size == questions.size
  claim every at, question in questions {
    if question is some(point) { result[at] == envelope.answer(point) } else { result[at] is none }
  }

  questions.map(question => envelope.answer(try question))
}

fn describe(answer: Answer?) -> Text {
  known = answer else return "invalid"
  match known {
    :measured(test, none) => "measured {quantity(test.force)} - - {test.name}"
    :measured(test, some(triangle)) => {
      others = names(triangle).filter(name => name != test.name).join(" ")
      "measured {quantity(test.force)} {slopes(triangle)} {test.name} {others}"
    }
    :blended(force, triangle) =>
      "blended {quantity(force)} {slopes(triangle)} {names(triangle).join(" ")}"
    :outside(nearest) => "outside {quantity(nearest.load)} {quantity(nearest.angle)}"
  }
}

fn names(triangle: Triangle) -> List<Text> {
  triangle.tests().map(test => Text(test.name)).sorted()
}

// A slope may be very large or very small, so it has nine significant digits and not fixed places.
fn slopes(triangle: Triangle) -> Text {
  both = triangle.slopes()
  "{printf.format_double(both.per_load, 'g', 9)} {printf.format_double(both.per_angle, 'g', 9)}"
}

pub fn quantity(millionths: Int) -> Text {
  decimal.text(millionths, places).without_trailing_zeros()
}
