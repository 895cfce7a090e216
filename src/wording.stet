// How an answer, a pool or a test is written, as one line of words.
import printf
import ./envelope { Answer }
import ./gaps { Limits }
import ./measurements { Force, Name, Test }
import ./mirror { Finding }
import ./pool { Pool }
import ./slopes { has_run_in_angle, has_run_in_load, sound_slopes }
import ./spelling { quantity, spells }
import ./triangle { Triangle }

part proofs/wording

// The longest line is "mirrored measured", a force, two slopes and three names.
pub const max_line_size = 169

// "tests", a tag, a count as long as any Int and five quantities, with a space before each word but
// the first.
const max_pool_line_size = "tests".size + (1 + 64) + (1 + 20) + 5 * (1 + 17)

// The longest that C's "%.9g" writes is like "-1.23456789e-308". printf has no claim that says so,
// and so each slope is checked as it's written.
type SlopeWord = Text where it.size <= 16 and is_word(it)

fn is_word(text: [u8]) -> Bool { not text.has(' ') and not text.has('\n') }

pub spec fn is_line(text: [u8]) -> Bool { text.size <= max_line_size and not text.has('\n') }

pub spec fn says(words: [[u8]], finding: Finding, limits: Limits) -> Bool {
  if finding.is_mirrored {
    words.size > 0 and words[0] == "mirrored" and gives(words[1..], finding.answer, limits)
  } else {
    gives(words, finding.answer, limits)
  }
}

// README.md's table of lines.
spec fn gives(words: [[u8]], answer: Answer, limits: Limits) -> Bool {
  match answer {
    :measured(test, none) => words.size == 5
      and has_force(words, "measured", test.force)
      and words[2] == "-"
      and words[3] == "-"
      and words[4] == test.name
    :measured(test, some(triangle)) => cites(words, triangle, limits)
      and has_force(words, "measured", test.force)
      and words[4] == test.name
    :blended(force, triangle) =>
      cites(words, triangle, limits) and has_force(words, "blended", force)
    :pooled(force, triangle, pools) => cites(words, triangle, limits)
      and has_force(words, "pooled", force)
      and every at in 0..3 { words[4 + at] == pools[at] }
    :outside(nearest) => words.size == 3
      and words[0] == "outside"
      and spells(words[1], nearest.load)
      and spells(words[2], nearest.angle)
  }
}

spec fn has_force(words: [[u8]], kind: [u8], force: Int) -> Bool {
  words.size >= 2 and words[0] == kind and spells(words[1], force)
}

spec fn cites(words: [[u8]], triangle: Triangle, limits: Limits) -> Bool {
  words.size == 7
    and shows_slope(words[2], triangle.slopes().per_load, has_run_in_load(triangle, limits))
    and shows_slope(words[3], triangle.slopes().per_angle, has_run_in_angle(triangle, limits))
    and every test in triangle.tests() {
      words[4] == test.name or words[5] == test.name or words[6] == test.name
    }
}

spec fn shows_slope(word: [u8], value: F64, has_run: Bool) -> Bool {
  if has_run { word == printf.format_double(value, 'g', 9) } else { word == "-" }
}

pub fn line(finding: Finding, limits: Limits) -> Text {
  proved require is_citable(finding.answer)
  claim says(result.parts(' '), finding, limits)
  claim is_line(result)

  var words = words_of(finding.answer, limits)
  if finding.is_mirrored { words.insert(0, "mirrored") }
  proof join_lacks(words, ' ', '\n')
  words.join(" ")
}

spec fn is_citable(answer: Answer) -> Bool {
  match answer {
    :measured(test, some(triangle)) => triangle.tests().has(test)
    :pooled(_, triangle, pools) => every mean in triangle.tests() { pools.has(mean.name) }
    :measured(_, none) | :blended(_, _) | :outside(_) => true
  }
}

fn words_of(answer: Answer, limits: Limits) -> List<Text> {
  proved require is_citable(answer)
  claim gives(result, answer, limits)
  claim every word in result { is_word(word) }
  claim result.sum(word => word.size + 1) <= max_line_size - "mirrored ".size

  match answer {
    :measured(test, none) => ["measured", quantity(test.force), "-", "-", test.name]
    :measured(test, some(triangle)) =>
      cite("measured", test.force, triangle, names(triangle, test), limits)
    :blended(force, triangle) => cite("blended", force, triangle, names(triangle, none), limits)
    :pooled(force, triangle, pools) => cite("pooled", force, triangle, pools, limits)
    :outside(nearest) => ["outside", quantity(nearest.load), quantity(nearest.angle)]
  }
}

inline fn cite(
  kind: Str,
  force: Force,
  triangle: Triangle,
  cited: [Name; 3],
  limits: Limits,
) -> List<Text> {
  (per_load, per_angle) = sound_slopes(triangle, limits)
  [kind, quantity(force), slope(per_load), slope(per_angle), cited[0], cited[1], cited[2]]
}

// The names are in order, but for the `first` test's.
fn names(triangle: Triangle, first: Test?) -> [Name; 3] {
  claim every test in triangle.tests() { result.has(test.name) }
  claim if first is some(test) and triangle.tests().has(test) { result[0] == test.name }

  tests = triangle.tests().sorted_by(test => (test != first, test.name[..]))
  [tests[0].name, tests[1].name, tests[2].name]
}

// The first line of the reply to a `pool` request.
pub fn pool_line(tag: Str, pool: Pool) -> Text {
  proved require is_word(tag), tag.size <= 64
  claim sums_up(result.parts(' '), tag, pool)
  claim result.size <= max_pool_line_size and not result.has('\n')

  words: List<Text> = [
    "tests",
    tag,
    "{pool.tests.size}",
    quantity(pool.mean.point.load),
    quantity(pool.mean.point.angle),
    quantity(pool.mean.force),
    quantity(pool.lowest),
    quantity(pool.highest),
  ]

  proof join_lacks(words, ' ', '\n')
  words.join(" ")
}

pub spec fn sums_up(words: [[u8]], tag: [u8], pool: Pool) -> Bool {
  words.size == 8
    and words[0] == "tests"
    and words[1] == tag
    and words[2] == signed_decimal(pool.tests.size)
    and spells(words[3], pool.mean.point.load)
    and spells(words[4], pool.mean.point.angle)
    and spells(words[5], pool.mean.force)
    and spells(words[6], pool.lowest)
    and spells(words[7], pool.highest)
}

pub fn test_line(test: Test) -> Text {
  claim shows_test(result.parts(' '), test)
  claim is_line(result)

  words: List<Text> = [
    test.name,
    quantity(test.point.load),
    quantity(test.point.angle),
    quantity(test.force),
  ]
  proof join_lacks(words, ' ', '\n')
  words.join(" ")
}

pub spec fn shows_test(words: [[u8]], test: Test) -> Bool {
  words.size == 4
    and words[0] == test.name
    and spells(words[1], test.point.load)
    and spells(words[2], test.point.angle)
    and spells(words[3], test.force)
}

// A slope may be very large or very small, so it has nine significant digits and not fixed places.
fn slope(value: F64?) -> SlopeWord {
  given = value else return "-"
  SlopeWord(printf.format_double(given, 'g', 9))
}
