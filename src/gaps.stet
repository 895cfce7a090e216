// Which triangles are too long to count as evidence, and which are too thin to give a slope.
import ./triangle { Triangle }

// The furthest apart that a triangle's tests may be. The tests can't say how far it's safe to
// blend, so the operator has to.
pub data Limits { load: Int, angle: Int } where load > 0, angle > 0

pub fn Limits.allow(self, triangle: Triangle) -> Bool {
  claim result == every one in triangle.tests() {
    every other in triangle.tests() {
      one.point.load - other.point.load <= @load and one.point.angle - other.point.angle <= @angle
    }
  }

  load_spread(triangle) <= @load and angle_spread(triangle) <= @angle
}

// A triangle's run in load is the longest line at one angle that fits in it, which is twice its
// area over its spread in angle. A slope by load takes a run of a twentieth of the limit.
pub spec fn Limits.has_run_in_load(self, triangle: Triangle) -> Bool {
  20 * triangle.area() >= @load * angle_spread(triangle)
}

pub spec fn Limits.has_run_in_angle(self, triangle: Triangle) -> Bool {
  20 * triangle.area() >= @angle * load_spread(triangle)
}

// The slopes by load and by angle, each of which is none if its run is too short.
pub fn Limits.sound_slopes(self, triangle: Triangle) -> (F64?, F64?) {
  slopes = triangle.slopes()
  most = 20 * triangle.area()
  (
    if i128(@load) * angle_spread(triangle) <= most { slopes.per_load } else { none },
    if i128(@angle) * load_spread(triangle) <= most { slopes.per_angle } else { none },
  )
}

// A step of a twentieth of the limit, along a slope that has its run, never changes the force by
// more than the three tests differ.
pub proof fn no_slope_is_wild(limits: Limits, triangle: Triangle) {
  spec gradient = triangle.gradient()
  spec rise = spread(triangle.a.force, triangle.b.force, triangle.c.force)

  claim if limits.has_run_in_load(triangle) {
    is_tame(gradient.per_load, gradient.divisor, limits.load, rise)
  }

  claim if limits.has_run_in_angle(triangle) {
    is_tame(gradient.per_angle, gradient.divisor, limits.angle, rise)
  }

  spec a = triangle.a
  spec b = triangle.b
  spec c = triangle.c
  cross_is_bounded(
    b.force - a.force,
    c.force - a.force,
    b.point.angle - a.point.angle,
    c.point.angle - a.point.angle,
  )
  cross_is_bounded(
    c.force - a.force,
    b.force - a.force,
    c.point.load - a.point.load,
    b.point.load - a.point.load,
  )
  run_tames(gradient.per_load, gradient.divisor, limits.load, rise, angle_spread(triangle))
  run_tames(gradient.per_angle, gradient.divisor, limits.angle, rise, load_spread(triangle))
}

// The slope, which is top / bottom, times a twentieth of the limit is no more than `rise`.
spec fn is_tame(top: Int, bottom: Int, limit: Int, rise: Int) -> Bool {
  -20 * rise * bottom <= top * limit <= 20 * rise * bottom
}

// A triangle fills at most half of the rectangle around it.
proof fn cross_is_bounded(x1: Int, x2: Int, y1: Int, y2: Int) {
  spec rectangle = spread(0, x1, x2) * spread(0, y1, y2)

  claim -rectangle <= x1 * y2 - x2 * y1 <= rectangle
}

proof fn run_tames(top: Int, bottom: Int, limit: Int, rise: Int, across: Int) {
  require rise >= 0, limit > 0, -rise * across <= top <= rise * across
  claim if 20 * bottom >= limit * across { is_tame(top, bottom, limit, rise) }
}

spec fn spread(a: Int, b: Int, c: Int) -> Int { max(a, max(b, c)) - min(a, min(b, c)) }

fn load_spread(triangle: Triangle) -> Int {
  claim result == spread(triangle.a.point.load, triangle.b.point.load, triangle.c.point.load)

  bounds = triangle.bounds()
  bounds.high.load - bounds.low.load
}

fn angle_spread(triangle: Triangle) -> Int {
  claim result == spread(triangle.a.point.angle, triangle.b.point.angle, triangle.c.point.angle)

  bounds = triangle.bounds()
  bounds.high.angle - bounds.low.angle
}
