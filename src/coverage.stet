// A check that triangles leave no hole among the tests. The triangulation is too intricate to
// prove, so the server runs this on it as it starts.
import ./outline { Side }
import ./plane { Point, signed_area }
import ./triangle { Triangle }

part proofs/coverage

// The point is in the convex hull: no line has it on one side, and all of the points on the other.
pub spec fn is_among(point: Point, points: [Point]) -> Bool {
  every side: Side {
    if side.encloses(points) { signed_area(side.from, side.to, point) >= 0 }
  }
}

// So any point that's between three of the points is among them.
pub proof fn between_is_among(point: Point, triangle: Triangle, points: [Point]) {
  require triangle.holds(point), every test in triangle.tests() { points.has(test.point) }
  claim is_among(point, points)

  prove every side: Side {
    if side.encloses(points) { signed_area(side.from, side.to, point) >= 0 }
  } by {
    stays_on_left(point, triangle, side)
  }
}

pub spec fn covers(triangles: [Triangle], points: [Point]) -> Bool {
  every point: Point {
    if is_among(point, points) {
      any triangle in triangles { triangle.holds(point) }
    }
  }
}

// Whether each side of each triangle has another triangle across it, or is part of the outline.
pub fn is_whole(triangles: [Triangle], points: Set<Point>) -> Bool {
  claim if result { covers(triangles, points.keys()) }

  outer = Set.of(outline.sides_around(points))
  if triangles.is_empty() or not outer.has_all(unshared_sides(triangles)) { return false }
  proof closed_triangles_cover(triangles, points.keys())
  true
}

// Sides cancel in pairs as they're met, so the set stays small.
fn unshared_sides(triangles: [Triangle]) -> Set<Side> {
  claim every triangle in triangles { are_paired_or_in(result, sides_of(triangle), triangles) }

  var unshared = Set<Side>()
  for at, triangle in triangles {
    invariant every done in triangles[..at] {
      are_paired_or_in(unshared, sides_of(done), triangles)
    }

    invariant every side in unshared { has_side(triangles, side) }

    sides = sides_of(triangle)
    for i, side in sides {
      invariant every done in triangles[..at] {
        are_paired_or_in(unshared, sides_of(done), triangles)
      }

      invariant every other in unshared { has_side(triangles, other) }
      invariant are_paired_or_in(unshared, sides[..i], triangles)

      prove has_side(triangles, side)
      if not unshared.swap_remove(reversed(side)) { _ = unshared.add(side) }
    }
  }

  unshared
}

spec fn are_paired_or_in(unshared: Set<Side>, sides: [Side], triangles: [Triangle]) -> Bool {
  every side in sides { unshared.has(side) or has_side(triangles, reversed(side)) }
}

spec fn has_side(triangles: [Triangle], side: Side) -> Bool {
  any triangle in triangles { sides_of(triangle).has(side) }
}

fn sides_of(triangle: Triangle) -> [Side; 3] {
  (a, b, c) = (triangle.a.point, triangle.b.point, triangle.c.point)
  [Side { from: a, to: b }, Side { from: b, to: c }, Side { from: c, to: a }]
}

fn reversed(side: Side) -> Side { Side { from: side.to, to: side.from } }
