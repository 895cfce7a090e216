// Why triangles that pass the check leave no hole. Walk in a straight line from a corner toward the
// point. A side that's in the way can't be on the outline, so it has a triangle across it. That
// either holds the point or has a side in the way that's further on, and there are only so many.
part of coverage

spec fn is_closed(triangles: [Triangle], points: [Point]) -> Bool {
  every side: Side {
    if has_side(triangles, side) { side.encloses(points) or has_side(triangles, reversed(side)) }
  }
}

data Walk { start: Point, goal: Point }

// How far a point is to the left of the walk. The half that's taken off moves the walk aside, so
// that it never goes through a corner.
spec fn Walk.across(self, point: Point) -> Int { 2 * signed_area(@start, @goal, point) - 1 }

spec fn Walk.along(self, point: Point) -> Int {
  (@goal.load - @start.load) * point.load + (@goal.angle - @start.angle) * point.angle
}

spec fn Walk.is_blocked_by(self, side: Side) -> Bool {
  @across(side.from) < 0 < @across(side.to) and signed_area(side.from, side.to, @goal) < 0
}

// How far along the walk a side crosses it.
spec data Fraction { top: Int, bottom: Int }

spec fn Walk.crossing(self, side: Side) -> Fraction {
  Fraction {
    top: @along(side.from) * @across(side.to) - @along(side.to) * @across(side.from),
    bottom: @across(side.to) - @across(side.from),
  }
}

spec fn is_less(a: Fraction, b: Fraction) -> Bool {
  a.bottom > 0 and b.bottom > 0 and a.top * b.bottom < b.top * a.bottom
}

spec fn Walk.meets_first(self, side: Side, later: Side) -> Bool {
  opaque
  is_less(@crossing(side), @crossing(later))
}

proof fn less_is_transitive(a: Fraction, b: Fraction, c: Fraction) {
  require is_less(a, b), is_less(b, c)
  claim is_less(a, c)
}

// The side by which the walk leaves the triangle that `side` makes with `tip`.
spec fn Walk.exit(self, side: Side, tip: Point) -> Side {
  if @across(tip) < 0 { Side { from: tip, to: side.to } } else { Side { from: side.from, to: tip } }
}

proof fn exit_is_later(walk: Walk, side: Side, tip: Point) {
  require walk.is_blocked_by(side), signed_area(side.to, side.from, tip) > 0
  claim walk.meets_first(side, walk.exit(side, tip))

  spec (a, b) = (side.from, side.to)
  spec (x, y) = (walk.goal.load - walk.start.load, walk.goal.angle - walk.start.angle)

  // Measuring along and across the walk multiplies every area by this.
  spec stretch = 2 * (x * x + y * y)
  spec area = stretch * signed_area(b, a, tip)
  prove x != 0 or y != 0
  mul_monotonic(1, stretch, signed_area(b, a, tip))
  prove area
    == (walk.along(a) - walk.along(b)) * (walk.across(tip) - walk.across(b))
      - (walk.across(a) - walk.across(b)) * (walk.along(tip) - walk.along(b))
  crossings_differ(
    walk.along(a),
    walk.across(a),
    walk.along(b),
    walk.across(b),
    walk.along(tip),
    walk.across(tip),
  )
}

// A triangle's corners, as how far each is along the walk (x) and across it (y). The walk goes in
// between a and b, and comes out further on.
proof fn crossings_differ(ax: Int, ay: Int, bx: Int, by: Int, cx: Int, cy: Int) {
  spec area = (ax - bx) * (cy - by) - (ay - by) * (cx - bx)
  spec entry = Fraction { top: ax * by - bx * ay, bottom: by - ay }

  require ay < 0 < by, area > 0

  claim if cy < 0 {
    is_less(entry, Fraction { top: cx * by - bx * cy, bottom: by - cy })
  }

  claim if cy >= 0 {
    is_less(entry, Fraction { top: ax * cy - cx * ay, bottom: cy - ay })
  }
}

proof fn blocked_or_held(walk: Walk, side: Side, tip: Point) {
  spec (a, b) = (side.from, side.to)

  require walk.is_blocked_by(side)

  claim walk.is_blocked_by(walk.exit(side, tip))
    or (signed_area(tip, b, walk.goal) >= 0 and signed_area(a, tip, walk.goal) >= 0)

  spec (of_a, of_b, of_tip) =
    (signed_area(tip, b, walk.goal), signed_area(a, tip, walk.goal), signed_area(b, a, walk.goal))
  spec (at_a, at_b, at_tip) = (
    signed_area(walk.start, walk.goal, a),
    signed_area(walk.start, walk.goal, b),
    signed_area(walk.start, walk.goal, tip),
  )

  // The goal is an average of the three corners, and is on the walk's line.
  prove of_a * at_a + of_b * at_b + of_tip * at_tip == 0
  signs_balance(of_a, at_a, of_b, at_b, of_tip, at_tip)
}

proof fn signs_balance(of_a: Int, a: Int, of_b: Int, b: Int, of_c: Int, c: Int) {
  require of_a * a + of_b * b + of_c * c == 0, a <= 0 < b, of_c > 0
  claim if c <= 0 and of_a >= 0 { of_b >= 0 }
  claim if c > 0 and of_b >= 0 { of_a >= 0 }
}

// The corner that's opposite a side.
spec fn tip_of(triangle: Triangle, side: Side) -> Point {
  if side == sides_of(triangle)[0] {
    triangle.c.point
  } else if side == sides_of(triangle)[1] {
    triangle.a.point
  } else {
    triangle.b.point
  }
}

proof fn step(walk: Walk, side: Side, triangle: Triangle) {
  spec exit = walk.exit(side, tip_of(triangle, reversed(side)))

  require walk.is_blocked_by(side), sides_of(triangle).has(reversed(side))

  claim sides_of(triangle).has(exit) and walk.meets_first(side, exit)
  claim triangle.holds(walk.goal) or walk.is_blocked_by(exit)

  exit_is_later(walk, side, tip_of(triangle, reversed(side)))
  blocked_or_held(walk, side, tip_of(triangle, reversed(side)))
}

// `ahead` has the sides that the walk may yet meet.
proof fn walk_arrives(
  walk: Walk,
  triangles: [Triangle],
  points: [Point],
  side: Side,
  ahead: [Side],
) {
  require is_closed(triangles, points), is_among(walk.goal, points)
  require has_side(triangles, side), walk.is_blocked_by(side)
  require every later: Side {
    if has_side(triangles, later) and walk.meets_first(side, later) { ahead.has(later) }
  }

  decreases ahead.size
  claim any triangle in triangles { triangle.holds(walk.goal) }

  if triangles.first_where(triangle => sides_of(triangle).has(reversed(side))) is some(across) {
    step(walk, side, across)
    spec exit = walk.exit(side, tip_of(across, reversed(side)))
    if not across.holds(walk.goal) {
      prove has_side(triangles, exit)
      prove every later: Side {
        if walk.meets_first(exit, later) { walk.meets_first(side, later) and later != exit }
      } by {
        less_is_transitive(walk.crossing(side), walk.crossing(exit), walk.crossing(later))
      }

      walk_arrives(walk, triangles, points, exit, ahead.filter(later => later != exit))
    }
  }
}

proof fn closed_triangles_cover(triangles: [Triangle], points: [Point]) {
  require triangles.size > 0, is_closed(triangles, points)
  claim covers(triangles, points)

  prove every goal: Point {
    if is_among(goal, points) {
      any triangle in triangles { triangle.holds(goal) }
    }
  } by {
    // The walk starts at a side of the first triangle that the goal is beyond.
    if sides_of(triangles[0]).first_where(side => signed_area(side.from, side.to, goal) < 0)
        is some(side) {
      spec all = triangles.flat_map(triangle => sides_of(triangle))
      walk_arrives(Walk { start: side.from, goal }, triangles, points, side, all)
    }
  }
}

// A triangle whose corners are on a side's left is all on its left.
proof fn stays_on_left(point: Point, triangle: Triangle, side: Side) {
  spec weights = triangle.weights(point)
  spec a = signed_area(side.from, side.to, triangle.a.point)
  spec b = signed_area(side.from, side.to, triangle.b.point)
  spec c = signed_area(side.from, side.to, triangle.c.point)

  require triangle.holds(point), a >= 0, b >= 0, c >= 0

  claim signed_area(side.from, side.to, point) >= 0

  spec whole = signed_area(triangle.a.point, triangle.b.point, triangle.c.point)

  // The point's area with the side is the average of the corners' areas.
  prove whole * signed_area(side.from, side.to, point)
    == weights.a * a + weights.b * b + weights.c * c
  mul_nonnegative(weights.a, a)
  mul_nonnegative(weights.b, b)
  mul_nonnegative(weights.c, c)
  factor_is_not_negative(whole, signed_area(side.from, side.to, point))
}

proof fn factor_is_not_negative(positive: Int, factor: Int) {
  require positive > 0, positive * factor >= 0
  claim factor >= 0
}
