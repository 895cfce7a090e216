// All of a table's pools, and the triangles between them.
import ./gaps { Limits }
import ./measurements { Name, Test }
import ./plane { Bounds, Point }
import ./pool { Pool, Steps, are_pools_of, gather, touches }
import ./surface { Surface, are_delaunay, triangles_in }
import ./triangle { Triangle }

part proofs/pooling

// A triangle's corners are the means of its pools.
pub type Pooling {
  pub readonly pools: Map<Text, Pool>,
  pub readonly steps: ProofOnly<Steps>,
  pub readonly limits: ProofOnly<Limits>,
  pub readonly surface: Surface?,  // none if the means are all on one line
}
  claim every triangle in triangles_in(@surface) { joins_pools(triangle, @pools) }
  // The triangles that it keeps are just the usable ones.
  claim if @surface is some(surface) {
    every triangle: Triangle {
      surface.region.has(:triangle(triangle))
        == (surface.triangles.has(triangle) and are_within(tests_behind(triangle, @pools), @limits))
    }
  }

spec fn joins_pools(triangle: Triangle, pools: Map<Text, Pool>) -> Bool {
  every mean in triangle.tests() { is_mean_of_one(mean, pools) }
}

spec fn is_mean_of_one(mean: Test, pools: Map<Text, Pool>) -> Bool {
  pools.get(mean.name) is some(pool) and pool.mean == mean
}

// All the tests in the triangle's three pools.
pub spec fn tests_behind(triangle: Triangle, pools: Map<Text, Pool>) -> [Test] {
  tests_of(triangle.a, pools) + tests_of(triangle.b, pools) + tests_of(triangle.c, pools)
}

spec fn tests_of(mean: Test, pools: Map<Text, Pool>) -> [Test] {
  if pools.get(mean.name) is some(pool) { pool.tests } else { [] }
}

pub spec fn are_within(tests: [Test], limits: Limits) -> Bool {
  every one in tests {
    every other in tests {
      one.point.load - other.point.load <= limits.load
        and one.point.angle - other.point.angle <= limits.angle
    }
  }
}

pub spec fn Pooling.can_use(self, triangle: Triangle) -> Bool {
  triangles_in(@surface).has(triangle)
    and joins_pools(triangle, @pools)
    and are_within(tests_behind(triangle, @pools), @limits)
}

pub fn Pooling.new(rows: [Test], steps: Steps, limits: Limits) -> Pooling {
  claim result.steps == steps
    and result.limits == limits
    and are_pools_of(result.pools, rows, steps)

  claim if means_of(result.pools) returns means {
    are_delaunay(triangles_in(result.surface), means, limits)
  }

  pools = gather(rows, steps)
  surface = Surface.between(means_of(pools), limits, triangle => is_usable(triangle, pools, limits))
  Pooling { pools, steps: proof_only(steps), limits: proof_only(limits), surface }
}

pub fn Pooling.usable_count(self) -> Size { @surface?.kept_count else 0 }

// No mean replaces another, by `pool.means_differ`.
fn means_of(pools: Map<Text, Pool>) -> Map<Point, Test> {
  proved require every name, pool in pools { pool.mean.name == name }
  claim every point, mean in result { mean.point == point and is_mean_of_one(mean, pools) }
  claim every _, pool in pools { result.has(pool.mean.point) }

  Map.of(pools.values(), pool => (pool.mean.point, pool.mean))
}

// It's the tests that count, since they can be further apart than their means.
fn is_usable(triangle: Triangle, pools: Map<Text, Pool>, limits: Limits) -> Bool {
  claim result == are_within(tests_behind(triangle, pools), limits)

  a = pools[triangle.a.name]
  b = pools[triangle.b.name]
  c = pools[triangle.c.name]
  bounds = a.bounds.joined(b.bounds).joined(c.bounds)

  // The rectangle fits all their tests tightly, so the furthest apart are on its sides.
  proof joined_bounds_fit(a.bounds, a.tests, b.bounds, b.tests)
  proof joined_bounds_fit(a.bounds.joined(b.bounds), a.tests + b.tests, c.bounds, c.tests)
  proof spread_decides(bounds, tests_behind(triangle, pools), limits)
  limits.can_span(bounds)
}

// The largest usable triangle that holds the point.
pub fn Pooling.triangle_at(self, point: Point) -> Triangle? {
  claim if result is some(found) { @can_use(found) and found.holds(point) }
  claim every other in triangles_in(@surface) {
    if @can_use(other) and other.holds(point) {
      result is some(found) and other.area() <= found.area()
    }
  }

  (try @surface).region.triangle_at(point)
}

// The order is by set point. The means could give another, as two may share a multiple in load.
pub fn Pooling.names(self, triangle: Triangle) -> [Name; 3] {
  proved require @can_use(triangle)
  claim @is_cited_in_order(triangle, result)

  means = triangle.tests().sorted_by(mean => {
    set_point = @pools[mean.name].set_point
    (set_point.load, set_point.angle)
  })

  [means[0].name, means[1].name, means[2].name]
}

pub spec fn Pooling.is_cited_in_order(self, triangle: Triangle, names: [Name; 3]) -> Bool {
  (every mean in triangle.tests() { names.has(mean.name) }) and every at in 1..3 {
    @pools.get(names[at - 1]) is some(earlier)
      and @pools.get(names[at]) is some(later)
      and (earlier.set_point.load, earlier.set_point.angle)
        <= (later.set_point.load, later.set_point.angle)
  }
}
