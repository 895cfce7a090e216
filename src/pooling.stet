// All of a table's pools, and the triangles between them.
import ./gaps { Limits }
import ./measurements { Name, Test }
import ./plane { Point }
import ./pool { Pool, Steps, gather }
import ./region { Region }
import ./scale { Scale }
import ./triangle { Triangle }
import ./triangulation { join, pieces_of }

// A triangle's corners are the means of its pools.
pub type Pooling {
  pub readonly pools: Map<Text, Pool>,
  pub readonly usable_count: Size,
  region: Region?,  // none if the means are all at one load, or at one angle
}
  claim every triangle: Triangle {
    if @region is some(region) and region.has(:triangle(triangle)) { joins_pools(triangle, @pools) }
  }

spec fn joins_pools(triangle: Triangle, pools: Map<Text, Pool>) -> Bool {
  every mean in triangle.tests() { is_mean_of_one(mean, pools) }
}

spec fn is_mean_of_one(mean: Test, pools: Map<Text, Pool>) -> Bool {
  pools.get(mean.name) is some(pool) and pool.mean == mean
}

pub fn Pooling.new(rows: [Test], steps: Steps, limits: Limits) -> Pooling {
  pools = gather(rows, steps)

  means = means_of(pools)
  scale = Scale.of_points(means.keys()) else return Pooling { pools, usable_count: 0, region: none }
  triangles = join(means, scale)
  prove every triangle in triangles { joins_pools(triangle, pools) } by {
    prove every mean in triangle.tests() { means.has(mean.point) and means[mean.point] == mean }
  }

  usable = triangles.filter(triangle => is_usable(triangle, pools, limits))
  Pooling { pools, usable_count: usable.size, region: Region(pieces_of(usable, means), scale) }
}

// A mean rounds as its tests do, so no two are at one point.
fn means_of(pools: Map<Text, Pool>) -> Map<Point, Test> {
  proved require every name, pool in pools { pool.mean.name == name }
  claim every point, mean in result { mean.point == point and is_mean_of_one(mean, pools) }

  Map.of(pools.values(), pool => (pool.mean.point, pool.mean))
}

// It's the tests that count, since they can be further apart than their means.
fn is_usable(triangle: Triangle, pools: Map<Text, Pool>, limits: Limits) -> Bool {
  var bounds = pools[triangle.a.name].bounds
  for other in [pools[triangle.b.name].bounds, pools[triangle.c.name].bounds] {
    bounds = bounds.including(other.low).including(other.high)
  }

  bounds.high.load - bounds.low.load <= limits.load
    and bounds.high.angle - bounds.low.angle <= limits.angle
}

// The largest usable triangle that holds the point.
pub fn Pooling.triangle_at(self, point: Point) -> Triangle? { (try @region).triangle_at(point) }

// The order is by set point. The means could give another, as two may share a multiple in load.
pub fn Pooling.names(self, triangle: Triangle) -> [Name; 3] {
  claim every mean in triangle.tests() { result.has(mean.name) }

  means = triangle.tests().sorted_by(mean => {
    set_point = @pools[mean.name].set_point
    (set_point.load, set_point.angle)
  })

  [means[0].name, means[1].name, means[2].name]
}
