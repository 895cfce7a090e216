// Joins tests into triangles, and makes the pieces of a region from those that are kept.
import ./coverage { covers }
import ./delaunay
import ./measurements { Test }
import ./plane { Point }
import ./region { Piece }
import ./scale { Scale }
import ./triangle { Triangle }

pub spec fn corners_of(triangles: [Triangle]) -> [(Point, Point, Point)] {
  triangles.map(triangle => (triangle.a.point, triangle.b.point, triangle.c.point))
}

pub spec fn has_real_corners(triangle: Triangle, tests: Map<Point, Test>) -> Bool {
  every test in triangle.tests() { tests.get(test.point) == test }
}

// Tests that are all on one line make no triangles.
pub fn join(tests: Map<Point, Test>, scale: Scale) -> List<Triangle> {
  proved require every point, test in tests { test.point == point }
  claim every triangle in result { has_real_corners(triangle, tests) }
  claim if triangulate(tests, scale) returns corners { corners_of(result) == corners }
  claim result.is_empty() or covers(result, tests.keys())

  corners = triangulate(tests, scale)
  triangles = corners.map(((a, b, c)) => Triangle { a: tests[a], b: tests[b], c: tests[c] })
  if not triangles.is_empty() and not coverage.is_whole(triangles, Set.of(tests.keys())) {
    panic("the triangles have a hole")
  }

  triangles
}

pub fn triangulate(tests: Map<Point, Test>, scale: Scale) -> List<(Point, Point, Point)> {
  delaunay.triangulate(Set.of(tests.keys()), scale)
}

pub fn pieces_of(take triangles: [Triangle], tests: Map<Point, Test>) -> List<Piece> {
  claim every triangle: Triangle {
    result.has(:triangle(triangle)) == (old triangles).has(triangle)
  }

  claim every point: Point { result.has(:point(point)) == tests.has(point) }

  // Sorted, so that the order of the file's rows changes no answer.
  points = tests.keys().sorted_by(point => (point.load, point.angle))
  triangles.map(triangle => Piece.triangle(triangle)) + points.map(point => Piece.point(point))
}
