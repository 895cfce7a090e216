// The datagrams, which are lines of text. README.md describes them.
import decimal
import ./envelope { Envelope }
import ./joins { join_splits_back }
import ./plane { Angle, Load, Point, places }
import ./wording { is_line, max_line_size, says }

// The most that one UDP datagram can carry.
pub const max_datagram_size = 65_507

const max_questions = 256
const max_tag_size = 64

// Returns none for a datagram that isn't a request. Those get no reply, since two servers that
// answered each other's errors would never stop.
pub fn reply_to(envelope: Envelope, datagram: [u8]) -> Text? {
  spec asked = datagram.utf8_lossy().lines()

  // Every request gets a reply, and nothing else does.
  claim (result is not none) == (asked.size > 0 and parse_tag(asked[0]) is not none)

  // Each question gets its own answer, in its own place, whatever else is in the batch.
  claim if result is some(reply) and asked.size <= 1 + 256 {
    lines = reply.parts('\n')
    lines.size == asked.size + 1
      and parse_tag(asked[0]) is some(tag)
      and lines[0] == "answers {tag}"
      and (every at in 1..asked.size { is_answer(lines[at], envelope, parse_question(asked[at])) })
      and lines[asked.size] == ""
  }

  claim if result is some(reply) and asked.size > 1 + 256 {
    parse_tag(asked[0]) is some(tag) and reply == "error {tag} more than 256 questions\n"
  }

  // The longest reply fits in one datagram.
  claim if result is some(reply) { reply.size < 48_000 <= max_datagram_size }
  claim never panics except [wording.slope, "deep recursion"]
  claim terminates

  // Invalid UTF-8 spoils only the line that it's in.
  text = datagram.utf8_lossy()
  lines = text.lines()
  tag = try parse_tag(try lines.first())
  questions = lines[1..]
  if questions.size > max_questions { return "error {tag} more than {max_questions} questions\n" }

  as_lines("answers {tag}", answer_all(envelope, questions))
}

fn parse_tag(line: Str) -> Text? {
  spec words = line.word_list()

  claim if words.size == 2
      and words[0] == "ask"
      and words[1].size <= 64
      and (every byte in words[1] { byte is '!'..='~' }) {
    result is some(tag) and tag == words[1]
  } else {
    result is none
  }

  ["ask", tag] = line.words().list()[..] else return none
  if tag.size > max_tag_size or not tag.bytes.all(byte => byte is '!'..='~') { return none }
  Text(tag)
}

// Extra decimal places are refused, since rounding could move a point into the tested region.
fn parse_question(line: Str) -> Point? {
  claim every point: Point { (result == point) == asks(line, point) }

  [load, angle] = line.words().list()[..] else return none
  Point {
    load: try Load.of(try decimal.read(load, places)),
    angle: try Angle.of(try decimal.read(angle, places)),
  }
}

spec fn asks(line: Str, point: Point) -> Bool {
  words = line.words().list()
  words.size == 2
    and decimal.read(words[0], 6) == point.load
    and decimal.read(words[1], 6) == point.angle
}

fn answer_all(envelope: Envelope, questions: [Str]) -> List<Text> {
  claim result.size == questions.size
  claim every at, question in questions {
    is_answer(result[at], envelope, parse_question(question))
  }

  claim every line in result { is_line(line) }

  questions.map(question => answer_line(envelope, parse_question(question)))
}

fn as_lines(header: Str, answers: [Text]) -> Text {
  proved require is_line(header), every answer in answers { is_line(answer) }
  claim result.parts('\n') == [header] + answers + [""]
  claim result.size <= (1 + answers.size) * (max_line_size + 1)

  var lines: List<Text> = [header]
  lines.extend(answers)
  lines.push("")
  proof join_splits_back(lines, '\n')
  lines.join("\n")
}

spec fn is_answer(line: [u8], envelope: Envelope, question: Point?) -> Bool {
  match question {
    some(point) => says(line.parts(' '), envelope.answer(point), envelope.limits)
    none => line == "invalid"
  }
}

fn answer_line(envelope: Envelope, question: Point?) -> Text {
  claim is_answer(result, envelope, question)
  claim is_line(result)

  point = question else return "invalid"
  wording.line(envelope.answer(point), envelope.limits)
}
