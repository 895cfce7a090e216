// A load and an angle have no common unit, so a distance measures each as a share of its span
// limit, or of its tested range if that's smaller. The triangles then tend to fit within both
// limits, and are the same in newtons and degrees as in pounds and radians.
import big { Integer }
import ./gaps { Limits }
import ./plane { Angle, Bounds, Load, Point, signed_area }

// A load and an angle that count as equally far.
pub data Scale { load: Int, angle: Int } where load > 0, angle > 0

// Returns none if the points have fewer than two different loads or angles.
pub fn Scale.of_points(points: [Point], limits: Limits) -> Scale? {
  loads = points.map(point => point.load)
  angles = points.map(point => point.angle)
  load = min(limits.load, (try loads.max()) - (try loads.min()))
  angle = min(limits.angle, (try angles.max()) - (try angles.min()))
  if load > 0 and angle > 0 { Scale { load, angle } } else { none }
}

// Whether `point` is strictly inside the circle through a, b and c, which go counterclockwise. The
// answer has to be exact, since every cell of a regular test grid has four points on one circle.
pub fn Scale.is_in_circle(self, a: Point, b: Point, c: Point, point: Point) -> Bool {
  if point == a or point == b or point == c { return false }

  // The determinant is the sum of each corner's squared distance from `point`, times this area.
  terms = [
    (a, signed_area(point, b, c)),
    (b, signed_area(a, point, c)),
    (c, signed_area(a, b, point)),
  ]

  var estimate = 0.0, magnitude = 0.0
  for (corner, area) in terms {
    term = @rough_squared_distance(corner, point) * F64(area)
    estimate += term
    magnitude += term.abs()
  }

  // Rounding moves the estimate by less than a hundredth of this margin.
  if estimate.abs() > magnitude * 1e-12 { return estimate > 0.0 }

  var exact = Integer.from_int(0)
  for (corner, area) in terms {
    exact = exact.add(@big_squared_distance(corner, point).mul(Integer.from_i128(area)))
  }

  exact.sign() > 0
}

// The squared distance, times a constant that makes it a whole number.
pub spec fn Scale.exact_squared_distance(self, a: Point, b: Point) -> Int {
  across = (a.load - b.load) * @angle
  up = (a.angle - b.angle) * @load
  across * across + up * up
}

// Whether `a` is the nearer of the two to `target`. The difference of squares is factored, so that
// it keeps its precision when the target is far from both.
pub fn Scale.is_nearer(self, target: Point, a: Point, than: Point) -> Bool {
  across = F64(a.load - than.load) * F64(a.load + than.load - 2 * target.load)
  up = F64(a.angle - than.angle) * F64(a.angle + than.angle - 2 * target.angle)
  across / F64(@load).powi(2) + up / F64(@angle).powi(2) < 0.0
}

// Floats can break a tie either way, so this is for where a tie has a rule. It's too slow for a
// search.
pub fn Scale.is_exactly_nearer(self, target: Point, a: Point, than: Point) -> Bool {
  claim result == (@exact_squared_distance(target, a) < @exact_squared_distance(target, than))

  @big_squared_distance(target, a).sub(@big_squared_distance(target, than)).sign() < 0
}

// A tie goes to `first`.
pub fn Scale.nearer(self, target: Point, first: Point, second: Point) -> Point {
  if @is_nearer(target, second, first) { second } else { first }
}

pub fn Scale.is_wider_in_load(self, bounds: Bounds) -> Bool {
  i128(bounds.load_spread()) * @angle > i128(bounds.angle_spread()) * @load
}

// The nearest place to `target` on a segment usually falls between millionths. This returns the
// four points around it, or nothing if that place is one of the segment's ends.
pub fn Scale.around_nearest(self, target: Point, from: Point, to: Point) -> [Point; 4]? {
  across = F64(to.load - from.load) / F64(@load)
  up = F64(to.angle - from.angle) / F64(@angle)
  along = across * F64(target.load - from.load) / F64(@load)
    + up * F64(target.angle - from.angle) / F64(@angle)
  share = along / (across * across + up * up)
  if not (0.0 < share < 1.0) { return none }

  (low_load, high_load) = bracket(from.load, to.load, share)
  (low_angle, high_angle) = bracket(from.angle, to.angle, share)
  [
    Point { load: Load(low_load), angle: Angle(low_angle) },
    Point { load: Load(low_load), angle: Angle(high_angle) },
    Point { load: Load(high_load), angle: Angle(low_angle) },
    Point { load: Load(high_load), angle: Angle(high_angle) },
  ]
}

// The whole numbers on each side of the place that's this share of the way between two others.
// However the floats round, they're never beyond either end.
fn bracket(from: Int, to: Int, share: F64) -> (Int, Int) {
  offset = share * F64(to - from)
  (least, most) = (min(0, to - from), max(0, to - from))
  below = offset.floor().to_int_clamped(least, most)
  above = offset.ceil().to_int_clamped(least, most)
  (from + below, from + above)
}

// In floats, and without the constant that `exact_squared_distance` has.
fn Scale.rough_squared_distance(self, a: Point, b: Point) -> F64 {
  across = F64(a.load - b.load) / F64(@load)
  up = F64(a.angle - b.angle) / F64(@angle)
  across * across + up * up
}

fn Scale.big_squared_distance(self, a: Point, b: Point) -> Integer {
  claim result.value() == @exact_squared_distance(a, b)

  across = Integer.from_i128(i128(a.load - b.load) * @angle)
  up = Integer.from_i128(i128(a.angle - b.angle) * @load)
  across.mul(across).add(up.mul(up))
}
