// The tested region, and what the data says about any one point.
import ./delaunay
import ./gaps { Limits, Overrides }
import ./measurements { Force, Test }
import ./plane { Point }
import ./region { Piece, Region }
import ./scale { Scale }
import ./triangle { Triangle }

// The triangle gives an answer its slopes. A test that has only gaps around it has none.
pub type Answer =
  | measured(test: Test, triangle: Triangle?)
  | blended(force: Force, triangle: Triangle)
  | outside(nearest: Point)

pub type Envelope {
  pub readonly tests: Map<Point, Test>,
  pub readonly triangle_count: Size,  // without the gaps
  pub readonly gap_count: Size,
  pub readonly limits: Limits,
  scale: Scale,
  region: Region,
}

pub data NoTriangles {}

pub NoTriangles is Shown {
  fn text(self) -> LogLine { "there must be at least three tests that aren't on one line" }
}

pub fn Envelope.new(take tests: Map<Point, Test>, overrides: Overrides = Overrides {}) -> Envelope {
  // Sorted, so that the order of the file's rows changes no answer.
  points = tests.keys().sorted_by(point => (point.load, point.angle))
  scale = Scale.of_points(points) else fail NoTriangles {}
  triangles = delaunay.triangulate(Set.of(points), scale)
    .map(((a, b, c)) => { Triangle { a: tests[a], b: tests[b], c: tests[c] } })
  if triangles.is_empty() { fail NoTriangles {} }

  limits = Limits.choose(triangles, overrides)
  kept = triangles.filter(triangle => limits.allow(triangle))
  pieces = kept.map(triangle => Piece.triangle(triangle)) + points.map(point => Piece.point(point))
  Envelope {
    tests,
    triangle_count: kept.size,
    gap_count: triangles.size - kept.size,
    limits,
    scale,
    region: Region(pieces, scale),
  }
}

pub fn Envelope.answer(self, point: Point) -> Answer {
  around = @region.triangle_at(point)
  if @tests.get(point) is some(test) { return :measured(test, around) }
  triangle = around else return :outside(@region.nearest(point, @scale))
  :blended(triangle.blend(point), triangle)
}
