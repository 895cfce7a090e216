// The tested region, and what the data says about any one point.
import ./coverage { covers, is_among }
import ./gaps { Limits }
import ./measurements { Force, Name, Test }
import ./plane { Point }
import ./pooling { Pooling, are_within, stays_within_tests, tests_behind }
import ./pool { Pool, Steps, are_pools_of }
import ./repeats { is_middle, standing_tests }
import ./scale { Scale }
import ./surface { Surface, are_delaunay, has_real_corners, triangles_in }
import ./triangle { Triangle }

// The triangle gives an answer any slopes that it has. A test with only gaps around it has none.
pub type Answer =
  | measured(test: Test, triangle: Triangle?)
  | blended(force: Force, triangle: Triangle)
  | pooled(force: Force, triangle: Triangle, names: [Name; 3])
  | outside(nearest: Point)

pub type Envelope {
  pub readonly rows: ProofOnly<List<Test>>,
  pub readonly row_count: Size,
  pub readonly tests: Map<Point, Test>,  // the row that stands for each point
  pub readonly limits: Limits,
  pub readonly pooling: Pooling?,
  pub readonly may_mirror: Bool,
  pub readonly surface: Surface,  // the triangles that it drops are the gaps
}
  claim @row_count == @rows.size
  claim every point, test in @tests { test.point == point and @rows.has(test) }
  claim every row in @rows { @tests.has(row.point) }
  claim every point, test in @tests { is_middle(test, @rows.filter(row => row.point == point)) }
  claim every triangle in @surface.triangles { has_real_corners(triangle, @tests) }
  claim if @pooling is some(pooling) {
    pooling.limits == @limits and are_pools_of(pooling.pools, @rows, pooling.steps)
  }
  // The triangles leave no hole among the tests.
  claim covers(@surface.triangles, @tests.keys())
  // The region has every test's point and every triangle that isn't a gap, and nothing else.
  claim every point: Point { @surface.region.has(:point(point)) == @tests.has(point) }
  claim every triangle: Triangle {
    @surface.region.has(:triangle(triangle))
      == (@surface.triangles.has(triangle) and @limits.allow(triangle))
  }

// The triangle joins real tests, and isn't a gap.
pub spec fn Envelope.is_evidence(self, triangle: Triangle) -> Bool {
  @surface.triangles.has(triangle)
    and has_real_corners(triangle, @tests)
    and @limits.allow(triangle)
}

// The tested region is the tests' own points, and the triangles that aren't gaps.
pub spec fn Envelope.is_tested(self, point: Point) -> Bool {
  @tests.has(point)
    or any triangle in @surface.triangles { @limits.allow(triangle) and triangle.holds(point) }
}

pub data NoTriangles {}

pub NoTriangles is Shown {
  fn text(self) -> LogLine { "there must be at least three tests that aren't on one line" }
}

pub fn Envelope.new(
  rows: [Test],
  limits: Limits,
  steps: Steps? = none,
  may_mirror: Bool = false,
) -> Envelope {
  claim if succeeds { result.rows == rows and result.limits == limits }
  claim if succeeds { result.may_mirror == may_mirror }
  claim if succeeds {
    if result.pooling is some(pooling) { steps == some(pooling.steps) } else { steps is none }
  }

  claim if succeeds and standing_tests(rows) returns standing { identical(result.tests, standing) }

  claim if succeeds {
    Scale.of_points(result.tests.keys(), limits) == result.surface.scale
  }

  claim if succeeds { are_delaunay(result.surface.triangles, result.tests, limits) }
  claim if fails and standing_tests(rows) returns standing { are_delaunay([], standing, limits) }

  tests = standing_tests(rows)
  surface = Surface.between(tests, limits, triangle => limits.allow(triangle))
    else fail NoTriangles {}
  Envelope {
    rows: proof_only(rows),
    row_count: rows.size,
    tests,
    limits,
    pooling: steps.map(given => Pooling(rows, given, limits)),
    may_mirror,
    surface,
  }
}

pub fn Envelope.answer(self, point: Point) -> Answer {
  // Every question gets an answer. The tree is only as deep as the logarithm of its size.
  claim never panics except ["deep recursion"]
  claim terminates

  // A measured point returns exactly that measurement, and no other point passes for one.
  claim every _, test in @tests {
    if test.point == point { result is :measured(found, _) and found == test }
  }

  claim if result is :measured(test, _) { test.point == point and @tests.get(point) == test }

  // So does a point that was measured more than once, whichever row stands for it.
  claim every row in @rows {
    if row.point == point { result is :measured(found, _) and @rows.has(found) }
  }

  // It comes with a triangle that it's a corner of, unless all of those are gaps.
  claim if result is :measured(test, some(triangle)) {
    @is_evidence(triangle) and triangle.holds(point) and triangle.tests().has(test)
  }

  claim if result is :measured(test, none) {
    every triangle in @surface.triangles {
      not (@limits.allow(triangle) and triangle.tests().has(test))
    }
  }

  // A blend comes from real tests that surround the point, and stays within their forces.
  claim if result is :blended(force, triangle) {
    @is_evidence(triangle)
      and triangle.holds(point)
      and triangle.is_blend(point, force)
      and triangle.is_within_forces(force)
  }

  // Where triangles meet, the largest is cited, and not a sliver beside it.
  claim if result is :measured(test, some(cited)) {
    every other in @surface.triangles {
      if @limits.allow(other) and other.tests().has(test) { other.area() <= cited.area() }
    }
  }

  claim if result is :blended(_, cited) {
    every other in @surface.triangles {
      if @limits.allow(other) and other.holds(point) { other.area() <= cited.area() }
    }
  }

  // A blend is pooled just where a usable triangle of pools holds the point, and by the largest.
  claim if result is :pooled(force, triangle, names) {
    @pooling is some(pooling)
      and pooling.can_use(triangle)
      and triangle.holds(point)
      and triangle.is_blend(point, force)
      and pooling.is_cited_in_order(triangle, names)
  }

  claim if @pooling is some(pooling) and result is (:blended(_, _) | :pooled(_, _, _)) {
    every other in triangles_in(pooling.surface) {
      if pooling.can_use(other) and other.holds(point) {
        result is :pooled(_, cited, _) and other.area() <= cited.area()
      }
    }
  }

  // A pooled force stays within the forces of the tests behind it, which are within the limits.
  claim if result is :pooled(force, triangle, _) and @pooling is some(pooling) {
    tests = tests_behind(triangle, pooling.pools)
    (any test in tests { test.force <= force })
      and (any test in tests { test.force >= force })
      and are_within(tests, @limits)
  }

  // Just the points outside the tested region are flagged, and they're offered one that's inside.
  claim (result is :outside(_)) == not @is_tested(point)
  claim if result is :outside(nearest) { @is_tested(nearest) }

  if @tests.get(point) is some(test) {
    return :measured(test, @surface.region.triangle_at(point, :corner))
  }

  triangle = @surface.region.triangle_at(point) else return :outside(@surface.nearest(point))
  prove @is_tested(point)
  if @pooling is some(pooling) and pooling.triangle_at(point) is some(of_pools) {
    force = of_pools.blend(point)
    proof stays_within_tests(pooling, of_pools, force)
    return :pooled(force, of_pools, pooling.names(of_pools))
  }

  :blended(triangle.blend(point), triangle)
}

// This spares the search for the nearest point, which is the slow part of an answer.
pub fn Envelope.holds(self, point: Point) -> Bool {
  claim result == @is_tested(point)

  @tests.has(point) or @surface.region.triangle_at(point) is not none
}

pub fn Envelope.pool_named(self, name: Str) -> read Pool? {
  claim result == if @pooling is some(pooling) { pooling.pools.get(name) } else { none }

  (try @pooling).pools.get(name)
}

// A point that's among the tests is only flagged if it's in a triangle that's too long.
pub proof fn only_gaps_are_refused(envelope: Envelope, point: Point) {
  require is_among(point, envelope.tests.keys()), envelope.answer(point) is :outside(_)
  claim any triangle in envelope.surface.triangles {
    triangle.holds(point) and not envelope.limits.allow(triangle)
  }
}

// A point is always flagged if a line has it on one side, and all the tests on the other.
pub proof fn nothing_is_extrapolated(envelope: Envelope, point: Point) {
  spec points = envelope.tests.keys()

  require not is_among(point, points)

  claim envelope.answer(point) is :outside(_)

  if envelope.surface.triangles.first_where(triangle => triangle.holds(point)) is some(triangle) {
    prove every test in triangle.tests() { envelope.tests.has(test.point) }
    coverage.between_is_among(point, triangle, points)
  }
}

// Two servers with the same rows and limits flag the same points, whatever their steps.
pub proof fn pooling_flags_the_same_points(
  rows: [Test],
  limits: Limits,
  steps: Steps,
  point: Point,
) {
  claim if Envelope.new(rows, limits, steps) returns pooled
      and Envelope.new(rows, limits, none) returns plain {
    (pooled.answer(point) is :outside(_)) == (plain.answer(point) is :outside(_))
  }
}
