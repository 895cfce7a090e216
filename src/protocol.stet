// The datagrams, which are lines of text. README.md describes them.
import decimal
import ./envelope { Answer, Envelope }
import ./plane { Angle, Load, Point, places }
import ./wording { says }

// The most that one UDP datagram can carry.
pub const max_datagram_size = 65_507

// This many of the longest answers still fit in one datagram.
const max_questions = 256
const max_tag_size = 64

// A question that can't be read is none, and keeps its place.
data Request { tag: Text, questions: List<Point?> }

// Returns none for a datagram that isn't a request. Those get no reply, since two servers that
// answered each other's errors would never stop.
pub fn reply_to(envelope: Envelope, datagram: [u8]) -> Text? {
  request = try parse_request(datagram)
  if request.questions.size > max_questions {
    return "error {request.tag} more than {max_questions} questions\n"
  }

  lines = answer_all(envelope, request.questions).map(line => "{line}\n")
  "answers {request.tag}\n{lines.join("")}"
}

fn parse_request(datagram: [u8]) -> Request? {
  // Invalid UTF-8 spoils only the line that it's in.
  text = datagram.utf8_lossy()
  lines = text.lines()
  ["ask", tag] = (try lines.first()).words().list()[..] else return none
  if tag.size > max_tag_size or not tag.bytes.all(byte => byte is '!'..='~') { return none }
  Request { tag, questions: lines[1..].map(parse_question) }
}

// Extra decimal places are refused, since rounding could move a point into the tested region.
fn parse_question(line: Str) -> Point? {
  [load, angle] = line.words().list()[..] else return none
  Point {
    load: try Load.of(try decimal.read(load, places)),
    angle: try Angle.of(try decimal.read(angle, places)),
  }
}

fn answer_all(envelope: Envelope, questions: [Point?]) -> List<Text> {
  // Each question gets its own answer, in its own place, whatever else is in the batch.
  claim result.size == questions.size
  claim every at, question in questions { is_answer(result[at], envelope, question) }

  questions.map(question => answer_line(envelope, question))
}

spec fn is_answer(line: [u8], envelope: Envelope, question: Point?) -> Bool {
  match question {
    some(point) => says(line.parts(' '), envelope.answer(point))
    none => line == "invalid"
  }
}

fn answer_line(envelope: Envelope, question: Point?) -> Text {
  claim is_answer(result, envelope, question)

  point = question else return "invalid"
  wording.line(envelope.answer(point))
}
