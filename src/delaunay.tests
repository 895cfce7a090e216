import random
import ./samples { Small, at, circle_depth, outline_of }

const equal_scales = Scale { load: 1, angle: 1 }

// If the triangles all go counterclockwise, and their sides cancel in pairs to leave just the
// outline, then they cover what's inside it exactly once.
fn expect_delaunay(points: Set<Point>) {
  var sides = Set<(Point, Point)>()
  for (a, b, c) in triangulate(points, equal_scales) {
    expect signed_area(a, b, c) > 0
    expect not points.any(point => circle_depth(a, b, c, point) > 0)
    for side in [(a, b), (b, c), (c, a)] { expect sides.add(side) }
  }

  unpaired = Set.of(sides.keys().filter(((a, b)) => not sides.has((b, a))))
  expect unpaired == outline_of(points.keys())
}

test "every choice of points from a three by three grid is triangulated" {
  for choice in 0..512 {
    var points = Set<Point>()
    for bit in 0..9 {
      if ((choice >> bit) & 1) == 1 { points.add(at(bit / 3, bit % 3)) }
    }

    expect_delaunay(points)
  }
}

test "crowded points are triangulated" (pairs: List<(Small, Small)>) {
  expect_delaunay(Set.of(pairs.map(((load, angle)) => at(load, angle))))
}

test "scattered points and sweeps are triangulated" {
  var rng = random.new(each(1, 2, 3)), points = Set<Point>()
  load_count = each(2, 5, 1000)
  for _ in 0..100 {
    points.add(at(rng.below(load_count) * (1000 / load_count), rng.below(1000)))
  }

  expect_delaunay(points)
}

test "the order of the points and their units make no difference" (pairs: List<(Small, Small)>) {
  points = pairs.map(((load, angle)) => at(load, angle))
  stretched = Set.of(points.reversed().map(stretch))
  expect triangulate(stretched, Scale { load: 4448, angle: 1 })
    == triangulate(Set.of(points), equal_scales)
      .map(((a, b, c)) => (stretch(a), stretch(b), stretch(c)))
}

fn stretch(point: Point) -> Point { at(point.load * 4448, point.angle) }
