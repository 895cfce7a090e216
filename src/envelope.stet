// The tested region, and what the data says about any one point.
import ./delaunay
import ./gaps { Limits, Overrides }
import ./measurements { Force, Test }
import ./plane { Point }
import ./scale { Scale }
import ./triangle { Triangle }

// The triangle gives an answer its slopes. A test that has only gaps around it has none.
pub type Answer =
  | measured(test: Test, triangle: Triangle?)
  | blended(force: Force, triangle: Triangle)
  | outside(nearest: Point)

pub type Envelope {
  pub readonly tests: Map<Point, Test>,
  pub readonly triangles: List<Triangle>,  // without the gaps
  pub readonly gap_count: Size,
  pub readonly limits: Limits,
  scale: Scale,
}

pub data NoTriangles {}

pub NoTriangles is Shown {
  fn text(self) -> LogLine { "there must be at least three tests that aren't on one line" }
}

pub fn Envelope.new(take tests: Map<Point, Test>, overrides: Overrides = Overrides {}) -> Envelope {
  points = tests.keys()
  scale = Scale.of_points(points) else fail NoTriangles {}
  triangles = delaunay.triangulate(Set.of(points), scale)
    .map(((a, b, c)) => { Triangle { a: tests[a], b: tests[b], c: tests[c] } })
  if triangles.is_empty() { fail NoTriangles {} }

  limits = Limits.choose(triangles, overrides)
  kept = triangles.filter(triangle => limits.allow(triangle))
  Envelope { tests, triangles: kept, gap_count: triangles.size - kept.size, limits, scale }
}

pub fn Envelope.answer(self, point: Point) -> Answer {
  around = @triangles.first_where(triangle => triangle.holds(point))
  if @tests.get(point) is some(test) { return :measured(test, around) }
  triangle = around else return :outside(@nearest(point))
  :blended(triangle.blend(point), triangle)
}

fn Envelope.nearest(self, target: Point) -> Point {
  candidates = @tests.keys() + @triangles.map(triangle => triangle.nearest(target, @scale))
  var best = candidates[0]
  for candidate in candidates {
    if @scale.is_nearer(target, candidate, best) { best = candidate }
  }

  best
}
