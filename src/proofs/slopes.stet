part of slopes

// A step of a twentieth of the limit, along a slope that has its run, never changes the force by
// more than the three tests differ.
pub proof fn no_slope_is_wild(limits: Limits, triangle: Triangle) {
  spec gradient = triangle.gradient()
  spec rise = spread(triangle.a.force, triangle.b.force, triangle.c.force)

  claim if has_run_in_load(triangle, limits) {
    is_tame(gradient.per_load, gradient.divisor, limits.load, rise)
  }

  claim if has_run_in_angle(triangle, limits) {
    is_tame(gradient.per_angle, gradient.divisor, limits.angle, rise)
  }

  spec a = triangle.a
  spec b = triangle.b
  spec c = triangle.c
  cross_is_bounded(
    b.force - a.force,
    c.force - a.force,
    b.point.angle - a.point.angle,
    c.point.angle - a.point.angle,
  )
  cross_is_bounded(
    c.force - a.force,
    b.force - a.force,
    c.point.load - a.point.load,
    b.point.load - a.point.load,
  )
  run_tames(gradient.per_load, gradient.divisor, limits.load, rise, angle_spread(triangle))
  run_tames(gradient.per_angle, gradient.divisor, limits.angle, rise, load_spread(triangle))
}

// The slope, which is top / bottom, times a twentieth of the limit is no more than `rise`.
spec fn is_tame(top: Int, bottom: Int, limit: Int, rise: Int) -> Bool {
  -20 * rise * bottom <= top * limit <= 20 * rise * bottom
}

// A triangle fills at most half of the rectangle around it.
proof fn cross_is_bounded(x1: Int, x2: Int, y1: Int, y2: Int) {
  spec rectangle = spread(0, x1, x2) * spread(0, y1, y2)

  claim -rectangle <= x1 * y2 - x2 * y1 <= rectangle
}

proof fn run_tames(top: Int, bottom: Int, limit: Int, rise: Int, across: Int) {
  require rise >= 0, limit > 0, -rise * across <= top <= rise * across
  claim if 20 * bottom >= limit * across { is_tame(top, bottom, limit, rise) }
}
