// A load and an angle have no common unit, so a distance measures each as a share of its tested
// range. The triangles are then the same in newtons and degrees as in pounds and radians.
import big { Integer }
import ./plane { Point, signed_area }

// The width of each range.
pub data Scale { load: Int, angle: Int } where load > 0, angle > 0

// Returns none if the points have fewer than two different loads or angles.
pub fn Scale.of_points(points: [Point]) -> Scale? {
  loads = points.map(point => point.load)
  angles = points.map(point => point.angle)
  load = (try loads.max()) - (try loads.min())
  angle = (try angles.max()) - (try angles.min())
  if load > 0 and angle > 0 { Scale { load, angle } } else { none }
}

// Whether `point` is strictly inside the circle through a, b and c, which go counterclockwise. The
// answer has to be exact, since every cell of a regular test grid has four points on one circle.
pub fn Scale.is_in_circle(self, a: Point, b: Point, c: Point, point: Point) -> Bool {
  if point == a or point == b or point == c { return false }

  // The determinant is the sum of each corner's squared distance from `point`, times this area.
  terms = [
    (a, signed_area(point, b, c)),
    (b, signed_area(a, point, c)),
    (c, signed_area(a, b, point)),
  ]

  var estimate = 0.0, magnitude = 0.0
  for (corner, area) in terms {
    term = @squared_distance(corner, point) * F64(area)
    estimate += term
    magnitude += term.abs()
  }

  // Rounding moves the estimate by less than a hundredth of this margin.
  if estimate.abs() > magnitude * 1e-12 { return estimate > 0.0 }

  var exact = Integer.from_int(0)
  for (corner, area) in terms {
    across = Integer.from_i128(i128(corner.load - point.load) * @angle)
    up = Integer.from_i128(i128(corner.angle - point.angle) * @load)
    exact = exact.add(across.mul(across).add(up.mul(up)).mul(Integer.from_i128(area)))
  }

  exact.sign() > 0
}

fn Scale.squared_distance(self, a: Point, b: Point) -> F64 {
  across = F64(a.load - b.load) / F64(@load)
  up = F64(a.angle - b.angle) / F64(@angle)
  across * across + up * up
}
