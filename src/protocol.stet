// The datagrams, which are lines of text. README.md describes them.
import decimal
import ./envelope { Envelope }
import ./measurements { Test }
import ./mirror
import ./plane { Angle, Load, Point, places }
import ./pool { Pool }
import ./wording { is_line, max_line_size, says, shows_test, sums_up }

part proofs/protocol

// The most that one UDP datagram can carry.
pub const max_datagram_size = 65_507

const max_questions = 256
const max_tag_size = 64
const max_skip_digits = 9
const max_listed_tests = 256

// Returns none for a datagram that isn't a request. Those get no reply, since two servers that
// answered each other's errors would never stop.
pub fn reply_to(envelope: Envelope, datagram: [u8]) -> Text? {
  spec asked = datagram.utf8_lossy().lines()
  spec is_batch = asked.size > 0 and parse_ask_line(asked[0]) is not none
  spec is_pool_request = asked.size == 1 and parse_pool_request(asked[0]) is not none

  // Every request gets a reply, and nothing else does.
  claim (result is not none) == (is_batch or is_pool_request)

  // Each question gets its own answer, in its own place, whatever else is in the batch.
  claim if result is some(reply) and is_batch and asked.size <= 1 + 256 {
    lines = reply.parts('\n')
    lines.size == asked.size + 1
      and parse_ask_line(asked[0]) is some(tag)
      and lines[0] == "answers {tag}"
      and (every at in 1..asked.size { is_answer(lines[at], envelope, parse_question(asked[at])) })
      and lines[asked.size] == ""
  }

  claim if result is some(reply) and asked.size > 1 + 256 {
    parse_ask_line(asked[0]) is some(tag) and reply == "error {tag} more than 256 questions\n"
  }

  claim if result is some(reply) and is_pool_request {
    parse_pool_request(asked[0]) is some(request) and is_listing(reply, envelope, request)
  }

  // The longest reply fits in one datagram.
  claim if result is some(reply) { reply.size < 48_000 <= max_datagram_size }
  claim never panics except [wording.slope, "deep recursion"]
  claim terminates

  // Invalid UTF-8 spoils only the line that it's in.
  text = datagram.utf8_lossy()
  lines = text.lines()
  if lines[..] is [line] and parse_pool_request(line) is some(request) {
    return list_pool(envelope, request)
  }

  tag = try parse_ask_line(try lines.first())
  questions = lines[1..]
  if questions.size > max_questions { return "error {tag} more than {max_questions} questions\n" }

  as_lines("answers {tag}", answer_all(envelope, questions))
}

// Returns the tag of the line that begins a batch.
fn parse_ask_line(line: Str) -> Text? {
  spec words = line.word_list()

  claim if words.size == 2
      and words[0] == "ask"
      and words[1].size <= 64
      and (every byte in words[1] { byte is '!'..='~' }) {
    result is some(tag) and tag == words[1]
  } else {
    result is none
  }

  ["ask", tag] = line.words().list()[..] else return none
  if is_tag(tag) { Text(tag) } else { none }
}

fn is_tag(word: Str) -> Bool {
  word.size <= max_tag_size and word.bytes.all(byte => byte is '!'..='~')
}

// Extra decimal places are refused, since rounding could move a point into the tested region.
fn parse_question(line: Str) -> Point? {
  claim every point: Point { (result == point) == asks(line, point) }

  [load, angle] = line.words().list()[..] else return none
  Point {
    load: try Load.of(try decimal.read(load, places)),
    angle: try Angle.of(try decimal.read(angle, places)),
  }
}

spec fn asks(line: Str, point: Point) -> Bool {
  words = line.words().list()
  words.size == 2
    and decimal.read(words[0], 6) == point.load
    and decimal.read(words[1], 6) == point.angle
}

fn answer_all(envelope: Envelope, questions: [Str]) -> List<Text> {
  claim result.size == questions.size
  claim every at, question in questions {
    is_answer(result[at], envelope, parse_question(question))
  }

  claim every line in result { is_line(line) }

  questions.map(question => answer_line(envelope, parse_question(question)))
}

fn as_lines(header: Str, answers: [Text]) -> Text {
  proved require not header.has('\n'), every answer in answers { is_line(answer) }
  claim result.parts('\n') == [header] + answers + [""]
  claim result.size <= header.size + 1 + answers.size * (max_line_size + 1)

  var lines: List<Text> = [header]
  lines.extend(answers)
  lines.push("")
  proof join_splits_back(lines, '\n')
  lines.join("\n")
}

spec fn is_answer(line: [u8], envelope: Envelope, question: Point?) -> Bool {
  opaque  // A batch only passes this on, and its proofs get lost if they look inside.

  match question {
    some(point) => says(line.parts(' '), mirror.find(envelope, point), envelope.limits)
    none => line == "invalid"
  }
}

fn answer_line(envelope: Envelope, question: Point?) -> Text {
  claim is_answer(result, envelope, question)
  claim is_line(result)

  point = question else return "invalid"
  wording.line(mirror.find(envelope, point), envelope.limits)
}

// A request for the tests in a pool, but for the first `skip`.
data PoolRequest { tag: Text, name: Text, skip: Int } where is_tag(tag), skip >= 0

fn parse_pool_request(line: Str) -> PoolRequest? {
  spec words = line.word_list()

  claim if words.size == 4
      and words[0] == "pool"
      and words[1].size <= 64
      and (every byte in words[1] { byte is '!'..='~' })
      and 1 <= words[3].size <= 9
      and (every byte in words[3] { byte is '0'..='9' }) {
    result is some(request)
      and request.tag == words[1]
      and request.name == words[2]
      and request.skip == value_of_digits(words[3], 10)
  } else {
    result is none
  }

  ["pool", tag, name, skip] = line.words().list()[..] else return none
  if not is_tag(tag) or skip.size > max_skip_digits { return none }
  PoolRequest { tag, name, skip: try skip.parse_digits(10) }
}

spec fn is_listing(reply: [u8], envelope: Envelope, request: PoolRequest) -> Bool {
  pool = envelope.pool_named(request.name) else return reply == "error {request.tag} no such pool\n"
  lines = reply.parts('\n')
  count = min(max(pool.tests.size - request.skip, 0), 256)
  lines.size == count + 2
    and sums_up(lines[0].parts(' '), request.tag, pool)
    and (every at in 0..count {
      shows_test(lines[1 + at].parts(' '), pool.tests[request.skip + at])
    })
    and lines[count + 1] == ""
}

fn list_pool(envelope: Envelope, request: PoolRequest) -> Text {
  claim is_listing(result, envelope, request)
  claim result.size < 48_000

  pool = envelope.pool_named(request.name) else return "error {request.tag} no such pool\n"
  as_lines(wording.pool_line(request.tag, pool), page(pool, request.skip).map(wording.test_line))
}

fn page(pool: Pool, skip: Int) -> [Test] {
  if skip >= pool.tests.size { [] } else { pool.tests[skip..].first_items(max_listed_tests) }
}
