// Which triangles are too long to count as evidence.
import ./triangle { Triangle }

// The furthest apart that a triangle's tests may be. The tests can't say how far it's safe to
// blend, so the operator has to.
pub data Limits { load: Int, angle: Int }

pub fn Limits.allow(self, triangle: Triangle) -> Bool {
  claim result == every one in triangle.tests() {
    every other in triangle.tests() {
      one.point.load - other.point.load <= @load and one.point.angle - other.point.angle <= @angle
    }
  }

  load_spread(triangle) <= @load and angle_spread(triangle) <= @angle
}

spec fn spread(a: Int, b: Int, c: Int) -> Int { max(a, max(b, c)) - min(a, min(b, c)) }

fn load_spread(triangle: Triangle) -> Int {
  claim result == spread(triangle.a.point.load, triangle.b.point.load, triangle.c.point.load)

  bounds = triangle.bounds()
  bounds.high.load - bounds.low.load
}

fn angle_spread(triangle: Triangle) -> Int {
  claim result == spread(triangle.a.point.angle, triangle.b.point.angle, triangle.c.point.angle)

  bounds = triangle.bounds()
  bounds.high.angle - bounds.low.angle
}
