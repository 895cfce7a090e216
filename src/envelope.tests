import ./plane { unit }
import ./samples { Small, at, circle_depth, evened, model_scale, test_at }

// No two points are further apart than this.
const no_gaps = Limits { load: 200_000_000 * unit, angle: 720 * unit }

fn envelope_of(tests: [Test], limits: Limits = no_gaps) -> Envelope { Envelope(tests, limits) }

// Among `Small` points, limits like these leave anything from no gaps to nothing but gaps.
type Span = Int where 1 <= it <= 8

// Tests at each of these loads and angles, whose force is far from linear.
fn grid(loads: [Int], angles: [Int]) -> List<Test> {
  loads.flat_map(load => angles.map(angle => test_at(load, angle, load * angle * angle)))
}

test "tests that are all on one line are refused" {
  expect envelope_of([]) fails NoTriangles {}
  expect envelope_of(grid([5], [1, 2, 3])) fails NoTriangles {}
  expect envelope_of([test_at(0, 0), test_at(1, 1), test_at(2, 2)]) fails NoTriangles {}
}

test "a full grid answers up to its edges, and not a millionth beyond" {
  envelope = envelope_of(grid([10, 20, 30], [0, 4, 8]))
  for load in 9..=31 {
    for angle in -1..=9 {
      is_inside = 10 <= load <= 30 and 0 <= angle <= 8
      match envelope.answer(at(load, angle)) {
        :measured(test, _) => expect test == test_at(load, angle, load * angle * angle)
        :blended(_, _) => expect is_inside and (load % 10 != 0 or angle % 4 != 0)
        :pooled(_, _, _) => panic("pooling is off")
        :outside(nearest) => {
          expect not is_inside
          expect nearest == at(load.clamp(10, 30), angle.clamp(0, 8))
        }
      }
    }
  }
}

test "a measured point takes its slopes from a triangle that it's a corner of" (
  pairs: List<(Small, Small)>,
  load_span: Span,
  angle_span: Span,
) {
  tests = pairs.map(((load, angle)) => test_at(load, angle))
  envelope = envelope_of(tests, Limits { load: load_span, angle: angle_span }) catch _ { return }
  for test in tests {
    :measured(found, triangle) = envelope.answer(test.point) else panic("it was measured")
    expect found == test
    if triangle is some(around) { expect around.tests().has(test) }

    // Asking for a corner loses nothing, since no other triangle holds a test.
    expect triangle == envelope.surface.region.triangle_at(test.point)
  }
}

test "a stretch that's over the limit is a gap, but its edges aren't" {
  limits = Limits { load: 30, angle: 6 }
  expect envelope_of(grid([0, 10, 20, 50], [0, 4]), limits).surface.dropped_count == 0

  by_load = envelope_of(grid([0, 10, 20, 51], [0, 4]), limits)
  expect by_load.surface.dropped_count == 2
  expect by_load.answer(at(20, 2)) is :blended(_, _)
  expect by_load.answer(at(21, 2)) == :outside(at(20, 2))
  expect by_load.answer(at(50, 3)) == :outside(at(51, 4))

  by_angle = envelope_of(grid([0, 10], [0, 2, 9, 11]), limits)
  expect by_angle.answer(at(5, 3)) == :outside(at(5, 2))
  expect by_angle.answer(at(5, 9)) is :blended(_, _)
}

test "each limit is for its own axis" {
  tests = grid([0, 10, 20, 51], [0, 4])
  expect envelope_of(tests, Limits { load: 31, angle: 4 }).surface.dropped_count == 0
  expect envelope_of(tests, Limits { load: 30, angle: 4 }).surface.dropped_count == 2
  expect envelope_of(tests, Limits { load: 31, angle: 3 }).surface.dropped_count == 6
}

test "a test with only gaps around it is still returned, with no slopes" {
  stray = test_at(500, 2, 77)
  envelope = envelope_of(grid([0, 10, 20], [0, 4]) + [stray], Limits { load: 30, angle: 12 })
  expect envelope.answer(stray.point) == :measured(stray, none)
  expect envelope.answer(at(499, 2)) == :outside(stray.point)
}

test "under wide limits, nearness weighs each axis by its tested range" {
  envelope = envelope_of([test_at(0, 0), test_at(100_000, 0), test_at(0, 10)])
  expect envelope.answer(at(100_000, 10)) == :outside(at(50_000, 5))
}

test "the nearest point is right even from very far away" {
  envelope = envelope_of(grid([10, 20, 30], [0, 4, 8]))
  angle = each(0..=8)
  expect envelope.answer(at(100_000_000 * unit, angle)) == :outside(at(30, angle))
  expect envelope.answer(at(11 + angle, -360 * unit)) == :outside(at(11 + angle, 0))
}

test "the server answers at the nearest point, even where rounding is coarse" (
  pairs: List<(Small, Small)>,
  load: Small,
  angle: Small,
  load_span: Span,
  angle_span: Span,
) {
  limits = Limits { load: 3 * load_span, angle: 2 * angle_span }
  envelope = envelope_of(pairs.map(((x, y)) => test_at(3 * x, 2 * y)), limits) catch _ { return }
  if envelope.answer(at(4 * load, 3 * angle)) is :outside(nearest) {
    expect envelope.answer(nearest) is not :outside(_)
  }
}

test "the order of the tests changes no answer" (
  pairs: List<(Small, Small)>,
  load: Small,
  angle: Small,
  load_span: Span,
  angle_span: Span,
) {
  tests = pairs.map(((x, y)) => test_at(x, y, x * x * y))
  limits = Limits { load: load_span, angle: angle_span }
  forward = envelope_of(tests, limits) catch _ { return }
  backward = envelope_of(tests.reversed(), limits)
  expect forward.answer(at(load, angle)) == backward.answer(at(load, angle))
}

// A model that knows nothing of triangles: a point is beyond the tests if a line through it has
// them all strictly on one side. On a grid this small, one of these directions will do.
fn is_beyond(tests: [Test], point: Point) -> Bool {
  for x in -8..=8 {
    for y in -8..=8 {
      if tests.all(test => {
        x * (test.point.load - point.load) + y * (test.point.angle - point.angle) > 0
      }) {
        return true
      }
    }
  }

  false
}

test "with no gaps, just the points beyond all the tests are flagged" (
  pairs: List<(Small, Small)>,
) {
  tests = pairs.map(((load, angle)) => test_at(load, angle))
  envelope = envelope_of(tests, Limits { load: 8, angle: 8 }) catch _ { return }
  for load in -5..=5 {
    for angle in -5..=5 {
      point = at(load, angle)
      expect (envelope.answer(point) is :outside(_)) == is_beyond(tests, point)
    }
  }
}

// A model that tries every three tests. A triangle whose circle has no other test in it or on it is
// in every Delaunay triangulation, and one whose circle has a test inside is in none.
data Candidate { corners: [Point; 3], is_certain: Bool }

fn short_candidates(points: [Point], limits: Limits) -> List<Candidate> {
  scale = model_scale(points, limits) else return []
  even_points = points.map(p => evened(p, scale))
  var candidates = List<Candidate>()
  for i, a in points {
    for b in points[i + 1..] {
      for c in points[i + 1..] {
        corners = [a, b, c]
        is_short = corners.all(p => {
          corners.all(q => p.load - q.load <= limits.load and p.angle - q.angle <= limits.angle)
        })

        if turn(a, b, c) <= 0 or not is_short { continue }
        depths = even_points.map(p => {
          circle_depth(evened(a, scale), evened(b, scale), evened(c, scale), p)
        })

        if depths.all(depth => depth <= 0) {
          candidates.push(Candidate { corners, is_certain: depths.count(depth => depth == 0) == 3 })
        }
      }
    }
  }

  candidates
}

fn turn(a: Point, b: Point, c: Point) -> Int {
  a.load * (b.angle - c.angle) + b.load * (c.angle - a.angle) + c.load * (a.angle - b.angle)
}

fn Candidate.surrounds(self, point: Point) -> Bool {
  [0, 1, 2].all(i => turn(@corners[i], @corners[(i + 1) % 3], point) >= 0)
}

type FewPairs = List<(Small, Small)> where it.size <= 14

test "with gaps, a point is answered just where three neighboring tests are close enough" (
  pairs: FewPairs,
  load_span: Small,
  angle_span: Small,
) {
  // Opposite corners make both ranges 8, and each limit falls on either side of that.
  tests = ([(-4, -4), (4, 4)] + pairs).map(((load, angle)) => test_at(load, angle))
  limits = Limits { load: 6 + load_span, angle: 6 + angle_span }
  envelope = envelope_of(tests, limits) catch _ { return }
  candidates = short_candidates(envelope.tests.keys(), limits)
  for load in -5..=5 {
    for angle in -5..=5 {
      point = at(load, angle)
      around = candidates.filter(candidate => candidate.surrounds(point))
      match envelope.answer(point) {
        :measured(_, none) | :outside(_) => expect not around.any(candidate => candidate.is_certain)
        :measured(_, some(cited)) | :blended(_, cited) =>
          expect around.any(candidate => candidate.corners.all(p => cited.has_corner(p)))
        :pooled(_, _, _) => panic("pooling is off")
      }
    }
  }
}

// Points on a coarse grid over the whole range, each moved by a few millionths, are all but on one
// line or one circle, and floats can't tell which side they're on.
test "tests that are nearly in line, over the whole range, leave no hole" (
  rows: List<(Small, Small, Small, Small)>,
) {
  tests = ([(0, 0, 0, 0), (1, 0, 0, 0), (0, 1, 0, 0)] + rows).map(((x, y, nudge_x, nudge_y)) => {
    Test { ..test_at(x, y), point: at(x * 24_999_999 * unit + nudge_x, y * 89 * unit + nudge_y) }
  })

  envelope = envelope_of(tests)
  for test in tests { expect envelope.answer(test.point) is :measured(_, some(_)) }
}

// The demo's heaviest tests. The last three were meant to share a load, so they make a sliver.
fn heavy_tests() -> List<Test> {
  [
    test_at(100_100, 0, 0),
    test_at(99_790, 20, 19_087),
    test_at(100_250, 40, 34_821),
    test_at(110_290, 0, 0),
    test_at(110_030, 20, 19_167),
    test_at(109_940, 40, 35_312),
  ]
}

test "a sliver doesn't give the slopes at a corner or a side that it shares" {
  envelope = envelope_of(heavy_tests())
  for point in [at(109_940, 40), at(109_985, 30)] {
    (:measured(_, some(triangle)) | :blended(_, triangle)) =
      envelope.answer(point) else panic("it's in a triangle")

    // From one load to the next the force gains 491, where the sliver's slope is -17.8.
    expect 0.04 < triangle.slopes().per_load < 0.06
  }
}

// The force rises by 2 for each unit of load, and curves with the angle.
test "when the rig misses its loads a little, each test still has the tire's slope by load" (
  misses: [Small; 20],
) {
  tests = List.filled_by(misses.size, i => {
    (load, angle) = (1000 * (i / 5) + 5 * misses[i], 2 * (i % 5))
    test_at(load, angle, 2 * load + 100 * angle * (16 - angle))
  })

  envelope = envelope_of(tests, Limits { load: 3000, angle: 6 })
  for test in tests {
    :measured(_, some(triangle)) = envelope.answer(test.point) else panic("the grid has no gaps")
    expect triangle.slopes().per_load == 2.0
  }
}
