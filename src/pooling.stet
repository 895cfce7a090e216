// All of a table's pools, and the triangles between them.
import ./gaps { Limits }
import ./measurements { Name, Test }
import ./plane { Point }
import ./pool { Pool, Steps, gather }
import ./region { Region }
import ./scale { Scale }
import ./triangle { Triangle }
import ./triangulation { join, pieces_of }

// A triangle's corners are the means of its pools.
pub type Pooling {
  pub readonly pools: Map<Text, Pool>,
  pub readonly usable_count: Size,
  region: Region?,  // none if the means are all at one load, or at one angle
}

pub fn Pooling.new(rows: [Test], steps: Steps, limits: Limits) -> Pooling {
  pools = gather(rows, steps)

  // A mean rounds as its tests do, so no two are at one point.
  var means = Map<Point, Test>()
  for _, pool in pools { means[pool.mean.point] = pool.mean }

  scale = Scale.of_points(means.keys()) else return Pooling { pools, usable_count: 0, region: none }
  usable = join(means, scale).filter(triangle => is_usable(triangle, pools, limits))
  Pooling { pools, usable_count: usable.size, region: Region(pieces_of(usable, means), scale) }
}

// It's the tests that count, since they can be further apart than their means.
fn is_usable(triangle: Triangle, pools: Map<Text, Pool>, limits: Limits) -> Bool {
  var bounds = pools[triangle.a.name].bounds
  for other in [pools[triangle.b.name].bounds, pools[triangle.c.name].bounds] {
    bounds = bounds.including(other.low).including(other.high)
  }

  bounds.high.load - bounds.low.load <= limits.load
    and bounds.high.angle - bounds.low.angle <= limits.angle
}

// The largest usable triangle that holds the point.
pub fn Pooling.triangle_at(self, point: Point) -> Triangle? { (try @region).triangle_at(point) }

// The order is by set point. The means could give another, as two may share a multiple in load.
pub fn Pooling.names(self, triangle: Triangle) -> [Name; 3] {
  means = triangle.tests().sorted_by(mean => {
    set_point = @pools[mean.name].set_point
    (set_point.load, set_point.angle)
  })

  [means[0].name, means[1].name, means[2].name]
}
