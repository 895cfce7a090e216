import ./delaunay
import ./samples { Small, at, test_at }
import ./scale { Scale }

fn triangle_of(a: Point, b: Point, c: Point) -> Triangle {
  Triangle { a: test_at(a.load, a.angle), b: test_at(b.load, b.angle), c: test_at(c.load, c.angle) }
}

test "the Delaunay triangles pass, and they don't with any one missing" (
  pairs: List<(Small, Small)>,
) {
  points = Set.of([at(0, 0), at(1, 0), at(0, 1)] + pairs.map(((load, angle)) => at(load, angle)))
  triangles = delaunay.triangulate(points, Scale { load: 1, angle: 1 })
    .map(((a, b, c)) => triangle_of(a, b, c))
  expect is_whole(triangles, points)
  for missing in triangles {
    expect not is_whole(triangles.filter(triangle => triangle != missing), points)
  }
}

test "triangles that stop short of a test don't pass" {
  (a, b, c) = (at(0, 0), at(4, 0), at(0, 4))
  expect is_whole([triangle_of(a, b, c)], Set.of([a, b, c]))
  expect not is_whole([triangle_of(a, b, c)], Set.of([
    a,
    b,
    c,
    each(at(3, 3), at(5, 0), at(-1, -1)),
  ]))
}
