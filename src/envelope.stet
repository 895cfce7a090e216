// The tested region, and what the data says about any one point.
import ./delaunay
import ./gaps { Limits, Overrides }
import ./measurements { Force, Test }
import ./plane { Point }
import ./region { Piece, Region }
import ./scale { Scale }
import ./triangle { Triangle }

// The triangle gives an answer its slopes. A test that has only gaps around it has none.
pub type Answer =
  | measured(test: Test, triangle: Triangle?)
  | blended(force: Force, triangle: Triangle)
  | outside(nearest: Point)

pub type Envelope {
  pub readonly tests: Map<Point, Test>,
  pub readonly triangle_count: Size,  // without the gaps
  pub readonly gap_count: Size,
  pub readonly limits: Limits,
  scale: Scale,
  region: Region,
}
  claim every point, test in @tests { test.point == point }
  claim every point: Point {
    if @region.has(:point(point)) { @tests.has(point) }
  }
  claim every triangle: Triangle {
    if @region.has(:triangle(triangle)) { is_evidence(triangle, @tests, @limits) }
  }

// The triangle's corners are real tests, and it isn't a gap.
spec fn is_evidence(triangle: Triangle, tests: Map<Point, Test>, limits: Limits) -> Bool {
  limits.allow(triangle) and has_real_corners(triangle, tests)
}

spec fn has_real_corners(triangle: Triangle, tests: Map<Point, Test>) -> Bool {
  every test in triangle.tests() { tests.get(test.point) == test }
}

// The tested region is the tests' own points, and the triangles that aren't gaps.
pub spec fn Envelope.is_tested(self, point: Point) -> Bool {
  @tests.has(point)
    or any triangle: Triangle { @region.has(:triangle(triangle)) and triangle.holds(point) }
}

pub data NoTriangles {}

pub NoTriangles is Shown {
  fn text(self) -> LogLine { "there must be at least three tests that aren't on one line" }
}

pub fn Envelope.new(take tests: Map<Point, Test>, overrides: Overrides = Overrides {}) -> Envelope {
  proved require every point, test in tests { test.point == point }
  claim if succeeds { identical(result.tests, old tests) }
  claim if succeeds and overrides.load is some(load) { result.limits.load == load }
  claim if succeeds and overrides.angle is some(angle) { result.limits.angle == angle }

  // Sorted, so that the order of the file's rows changes no answer.
  points = tests.keys().sorted_by(point => (point.load, point.angle))
  scale = Scale.of_points(points) else fail NoTriangles {}
  triangles = join(tests, scale)
  if triangles.is_empty() { fail NoTriangles {} }

  limits = Limits.choose(triangles, overrides)
  kept = triangles.filter(triangle => limits.allow(triangle))
  pieces = kept.map(triangle => Piece.triangle(triangle)) + points.map(point => Piece.point(point))
  Envelope {
    tests,
    triangle_count: kept.size,
    gap_count: triangles.size - kept.size,
    limits,
    scale,
    region: Region(pieces, scale),
  }
}

fn join(tests: Map<Point, Test>, scale: Scale) -> List<Triangle> {
  proved require every point, test in tests { test.point == point }
  claim every triangle in result { has_real_corners(triangle, tests) }

  var triangles = List<Triangle>()
  for (a, b, c) in delaunay.triangulate(Set.of(tests.keys()), scale) {
    triangles.push(Triangle { a: tests[a], b: tests[b], c: tests[c] })
  }

  triangles
}

pub fn Envelope.answer(self, point: Point) -> Answer {
  // A measured point returns exactly that measurement, and no other point passes for one.
  claim every _, test in @tests {
    if test.point == point { result is :measured(found, _) and found == test }
  }

  claim if result is :measured(test, _) { test.point == point and @tests.get(point) == test }
  claim if result is :measured(_, some(triangle)) {
    is_evidence(triangle, @tests, @limits) and triangle.holds(point)
  }

  // A blend comes from real tests that surround the point, and stays within their forces.
  claim if result is :blended(force, triangle) {
    is_evidence(triangle, @tests, @limits)
      and triangle.holds(point)
      and triangle.is_blend(point, force)
      and triangle.is_within_forces(force)
  }

  // Just the points outside the tested region are flagged, and they're offered one that's inside.
  claim (result is :outside(_)) == not @is_tested(point)
  claim if result is :outside(nearest) { @is_tested(nearest) }

  around = @region.triangle_at(point)
  if @tests.get(point) is some(test) { return :measured(test, around) }
  triangle = around else return :outside(@region.nearest(point, @scale))
  :blended(triangle.blend(point), triangle)
}
