// The triangles between a set of tests, or of pools' means, and a search among those that are kept.
import ./coverage { covers }
import ./delaunay
import ./gaps { Limits }
import ./measurements { Test }
import ./plane { Point }
import ./region { Piece, Region }
import ./scale { Scale }
import ./triangle { Triangle }

pub type Surface {
  pub readonly scale: Scale,
  pub readonly triangles: ProofOnly<List<Triangle>>,  // kept or not
  pub readonly kept_count: Size,
  pub readonly dropped_count: Size,
  pub readonly region: Region,
}

// Returns none if the tests are all on one line.
pub fn Surface.between(
  tests: Map<Point, Test>,
  limits: Limits,
  is_kept: fn(Triangle) -> Bool,
) -> Surface? {
  proved require every point, test in tests { test.point == point }
  claim are_delaunay(triangles_in(result), tests, limits)
  claim if result is some(surface) {
    Scale.of_points(tests.keys(), limits) == surface.scale
      and (every triangle in surface.triangles { has_real_corners(triangle, tests) })
      and covers(surface.triangles, tests.keys())
  }

  // The region has every test's point and every triangle that's kept, and nothing else.
  claim if result is some(surface) {
    (every point: Point { surface.region.has(:point(point)) == tests.has(point) })
      and every triangle: Triangle {
        surface.region.has(:triangle(triangle))
          == (surface.triangles.has(triangle) and is_kept(triangle))
      }
  }

  scale = try Scale.of_points(tests.keys(), limits)
  triangles = triangles_between(tests, scale)
  if triangles.is_empty() { return none }

  kept = triangles.filter(is_kept)
  Surface {
    scale,
    kept_count: kept.size,
    dropped_count: triangles.size - kept.size,
    region: Region(pieces_of(kept, tests), scale),
    triangles: proof_only(triangles),
  }
}

pub fn Surface.nearest(self, target: Point) -> Point {
  claim @region.supports(result)

  @region.nearest(target, @scale)
}

pub spec fn triangles_in(surface: Surface?) -> [Triangle] {
  if surface is some(found) { found.triangles } else { [] }
}

// They're all the triangles that `delaunay` finds among the tests, and no others.
pub spec fn are_delaunay(triangles: [Triangle], tests: Map<Point, Test>, limits: Limits) -> Bool {
  scale = Scale.of_points(tests.keys(), limits) else return triangles.is_empty()
  if Set.of(tests.keys()) returns points and delaunay.triangulate(points, scale) returns corners {
    corners_of(triangles) == corners
  }
}

spec fn corners_of(triangles: [Triangle]) -> [(Point, Point, Point)] {
  triangles.map(triangle => (triangle.a.point, triangle.b.point, triangle.c.point))
}

pub spec fn has_real_corners(triangle: Triangle, tests: Map<Point, Test>) -> Bool {
  every test in triangle.tests() { tests.get(test.point) == test }
}

pub fn triangles_between(tests: Map<Point, Test>, scale: Scale) -> List<Triangle> {
  proved require every point, test in tests { test.point == point }
  claim every triangle in result { has_real_corners(triangle, tests) }
  claim if Set.of(tests.keys()) returns points
      and delaunay.triangulate(points, scale) returns corners {
    corners_of(result) == corners
  }

  claim result.is_empty() or covers(result, tests.keys())

  points = Set.of(tests.keys())
  corners = delaunay.triangulate(points, scale)
  triangles = corners.map(((a, b, c)) => Triangle { a: tests[a], b: tests[b], c: tests[c] })
  if not triangles.is_empty() and not coverage.is_whole(triangles, points) {
    panic("the triangles have a hole")
  }

  triangles
}

// Nothing searches for a pool's mean, but its point is a piece all the same. That leaves a region
// where no triangle is kept. The pieces also shape the tree, which settles a tie between triangles
// of one size, so pools of one test each are cited just as their tests would be.
fn pieces_of(take triangles: [Triangle], tests: Map<Point, Test>) -> List<Piece> {
  claim every triangle: Triangle {
    result.has(:triangle(triangle)) == (old triangles).has(triangle)
  }

  claim every point: Point { result.has(:point(point)) == tests.has(point) }

  // Sorted, so that the order of the file's rows changes no answer.
  points = tests.keys().sorted_by(point => (point.load, point.angle))
  triangles.map(triangle => Piece.triangle(triangle)) + points.map(point => Piece.point(point))
}
