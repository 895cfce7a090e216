// Which triangles are too long to count as evidence.
import ./plane { Bounds }
import ./triangle { Triangle }

// The furthest apart that a triangle's tests may be. The tests can't say how far it's safe to
// blend, so the operator has to.
pub data Limits { load: Int, angle: Int } where load > 0, angle > 0

pub fn Limits.allow(self, triangle: Triangle) -> Bool {
  claim result == every one in triangle.tests() {
    every other in triangle.tests() {
      one.point.load - other.point.load <= @load and one.point.angle - other.point.angle <= @angle
    }
  }

  @can_span(triangle.bounds())
}

pub fn Limits.can_span(self, bounds: Bounds) -> Bool {
  bounds.load_spread() <= @load and bounds.angle_spread() <= @angle
}
