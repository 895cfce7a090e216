// Why a triangle holds just the averages of its corners, and what follows for blends and slopes.
part of triangle

// The weights are the point's recipe: averaging the corners by them gives the point itself. So a
// point that `holds` accepts really is between the three tests.
pub proof fn weights_make_the_point(triangle: Triangle, point: Point) {
  claim triangle.is_average(triangle.weights(point), point)
}

// The converse: `holds` accepts every average of the corners that has no negative weight.
pub proof fn every_average_is_held(triangle: Triangle, weights: Weights, point: Point) {
  require triangle.is_average(weights, point), weights.a >= 0, weights.b >= 0, weights.c >= 0
  claim triangle.holds(point)

  spec a = triangle.a.point
  spec b = triangle.b.point
  spec c = triangle.c.point
  same_side(a, b, c, weights.a, weights.b, weights.c, point)
  same_side(b, c, a, weights.b, weights.c, weights.a, point)
  same_side(c, a, b, weights.c, weights.a, weights.b, point)
}

// An average of a, b and c is on a's side of the line from b to c.
proof fn same_side(a: Point, b: Point, c: Point, of_a: Int, of_b: Int, of_c: Int, point: Point) {
  spec whole = of_a + of_b + of_c

  require of_a >= 0, whole > 0, signed_area(a, b, c) > 0
  require of_a * a.load + of_b * b.load + of_c * c.load == whole * point.load
  require of_a * a.angle + of_b * b.angle + of_c * c.angle == whole * point.angle

  claim signed_area(point, b, c) >= 0

  prove whole * signed_area(point, b, c) == of_a * signed_area(a, b, c)
}

pub spec fn Triangle.is_average(self, weights: Weights, point: Point) -> Bool {
  whole = weights.a + weights.b + weights.c
  whole > 0
    and weights.a * @a.point.load + weights.b * @b.point.load + weights.c * @c.point.load
      == whole * point.load
    and weights.a * @a.point.angle + weights.b * @b.point.angle + weights.c * @c.point.angle
      == whole * point.angle
}

pub proof fn stays_in_bounds(triangle: Triangle, point: Point) {
  claim if triangle.holds(point) { triangle.bounds().holds(point) }

  // The point is an average of the corners, in load and in angle alike.
  if triangle.holds(point) {
    weights_make_the_point(triangle, point)
    spec weights = triangle.weights(point)
    average_is_between(
      weights, triangle.a.point.load, triangle.b.point.load, triangle.c.point.load, point.load,
    )
    average_is_between(
      weights, triangle.a.point.angle, triangle.b.point.angle, triangle.c.point.angle, point.angle,
    )
  }
}

// A whole number that's within a half of a weighted average is in the range of what was averaged.
proof fn average_is_between(weights: Weights, a: Int, b: Int, c: Int, average: Int) {
  spec whole = weights.a + weights.b + weights.c

  require weights.a >= 0, weights.b >= 0, weights.c >= 0, whole > 0
  require -whole <= 2 * (average * whole - (weights.a * a + weights.b * b + weights.c * c)) <= whole

  claim min(a, min(b, c)) <= average <= max(a, max(b, c))

  // Otherwise all three would be at least 1 away on the same side, and so would their average.
  if average < min(a, min(b, c)) {
    mul_monotonic(average + 1, a, weights.a)
    mul_monotonic(average + 1, b, weights.b)
    mul_monotonic(average + 1, c, weights.c)
  } else if average > max(a, max(b, c)) {
    mul_monotonic(a, average - 1, weights.a)
    mul_monotonic(b, average - 1, weights.b)
    mul_monotonic(c, average - 1, weights.c)
  }
}

// A simulator that steps along the slopes from one blend gets the next, to within a millionth.
pub proof fn slopes_predict_blends(triangle: Triangle, from: Point, to: Point) {
  spec gradient = triangle.gradient()

  require triangle.holds(from), triangle.holds(to)

  claim -gradient.divisor
    <= (triangle.blend(to) - triangle.blend(from)) * gradient.divisor - gradient.rise(from, to)
    <= gradient.divisor
}
