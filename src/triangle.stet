// Three tests, and the flat surface of force between them.
import ./measurements { Force, Test }
import ./plane { Bounds, Point, signed_area }
import ./scale { Scale }

part proofs/triangle

// The tests go counterclockwise, and aren't on one line.
pub data Triangle { a: Test, b: Test, c: Test } where signed_area(a.point, b.point, c.point) > 0

// How fast the force changes with each of the two, while the other is held still.
pub data Slopes { per_load: F64, per_angle: F64 }

// Each test's share in a point, which is the area that the point makes with the other two.
pub data Weights { a: i128, b: i128, c: i128 }

pub fn Triangle.tests(self) -> [Test; 3] { [@a, @b, @c] }

pub fn Triangle.bounds(self) -> Bounds {
  Bounds.of_point(@a.point).including(@b.point).including(@c.point)
}

// Doubled, as in `signed_area`. The slopes are divided by it, so a sliver magnifies any noise or
// curve in the force.
pub fn Triangle.area(self) -> i128 { signed_area(@a.point, @b.point, @c.point) }

pub fn Triangle.weights(self, point: Point) -> Weights {
  Weights {
    a: signed_area(point, @b.point, @c.point),
    b: signed_area(@a.point, point, @c.point),
    c: signed_area(@a.point, @b.point, point),
  }
}

// A triangle holds its sides and corners too.
pub fn Triangle.holds(self, point: Point) -> Bool {
  weights = @weights(point)
  weights.a >= 0 and weights.b >= 0 and weights.c >= 0
}

pub fn Triangle.has_corner(self, point: Point) -> Bool {
  claim result == any test in @tests() { test.point == point }
  claim if result { @holds(point) }

  @a.point == point or @b.point == point or @c.point == point
}

// Whether `force` is within half a millionth of the exact weighted average.
pub spec fn Triangle.is_blend(self, point: Point, force: Int) -> Bool {
  weights = @weights(point)
  whole = weights.a + weights.b + weights.c
  total = weights.a * @a.force + weights.b * @b.force + weights.c * @c.force
  -whole <= 2 * (force * whole - total) <= whole
}

pub spec fn Triangle.is_within_forces(self, force: Int) -> Bool {
  min(@a.force, min(@b.force, @c.force)) <= force <= max(@a.force, max(@b.force, @c.force))
}

// The weighted average of the three forces, to the nearest millionth.
pub fn Triangle.blend(self, point: Point) -> Force {
  proved require @holds(point)
  claim @is_blend(point, result)
  claim @is_within_forces(result)

  weights = @weights(point)
  total = weights.a * @a.force + weights.b * @b.force + weights.c * @c.force
  average = total.div_round(weights.a + weights.b + weights.c, :half_even)
    else panic("the weights add up to the triangle's area")
  proof average_is_between(weights, @a.force, @b.force, @c.force, average)
  Force(average)
}

// The slopes as exact fractions, which share one divisor.
pub data Gradient { per_load: i128, per_angle: i128, divisor: i128 }

// Following these slopes from one test leads exactly to each of the others.
pub spec fn Triangle.has_gradient(self, gradient: Gradient) -> Bool {
  gradient.divisor > 0 and every test in [@b, @c] {
    (test.force - @a.force) * gradient.divisor == gradient.rise(@a.point, test.point)
  }
}

// How much the force changes between two points, times the divisor.
pub spec fn Gradient.rise(self, from: Point, to: Point) -> Int {
  @per_load * (to.load - from.load) + @per_angle * (to.angle - from.angle)
}

pub fn Triangle.gradient(self) -> Gradient {
  claim @has_gradient(result)

  a = @a.point
  b = @b.point
  c = @c.point
  rise_to_b = i128(@b.force - @a.force)
  rise_to_c = i128(@c.force - @a.force)
  Gradient {
    per_load: rise_to_b * (c.angle - a.angle) - rise_to_c * (b.angle - a.angle),
    per_angle: rise_to_c * (b.load - a.load) - rise_to_b * (c.load - a.load),
    divisor: @area(),
  }
}

// The gradient's fractions, divided out in floating point.
pub fn Triangle.slopes(self) -> Slopes {
  spec exact = @gradient()

  claim identical(result.per_load, F64(exact.per_load) / F64(exact.divisor))
  claim identical(result.per_angle, F64(exact.per_angle) / F64(exact.divisor))

  gradient = @gradient()
  divisor = F64(gradient.divisor)
  Slopes {
    per_load: F64(gradient.per_load) / divisor,
    per_angle: F64(gradient.per_angle) / divisor,
  }
}

// The nearest point on the triangle's outline. It's rounded inward, so that a client who asks there
// isn't refused again. A side along which the triangle is thinner than a millionth may offer only
// its ends.
pub fn Triangle.nearest(self, target: Point, scale: Scale) -> Point {
  claim @holds(result)

  var best = @a.point
  for (from, to) in [(@a.point, @b.point), (@b.point, @c.point), (@c.point, @a.point)] {
    best = @better(target, scale, best, to)
    for point in scale.around_nearest(target, from, to) else continue {
      best = @better(target, scale, best, point)
    }
  }

  best
}

fn Triangle.better(self, target: Point, scale: Scale, best: Point, candidate: Point) -> Point {
  claim result == best or @holds(result)

  if scale.is_nearer(target, candidate, best) and @holds(candidate) { candidate } else { best }
}
