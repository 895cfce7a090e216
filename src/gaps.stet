// Which triangles are too long to count as evidence.
import ./triangle { Triangle }

// By default, a gap is over this many times as long as the median triangle.
const default_factor = 3

// The furthest apart that a triangle's tests may be.
pub data Limits { load: Int, angle: Int }

// The limits that the operator gave.
pub data Overrides { load: Int? = none, angle: Int? = none }

pub fn Limits.choose(triangles: [Triangle], overrides: Overrides) -> Limits {
  require not triangles.is_empty()
  claim if overrides.load is some(load) { result.load == load }
  claim if overrides.angle is some(angle) { result.angle == angle }

  Limits {
    load: overrides.load else (default_factor * median(triangles.map(load_spread))),
    angle: overrides.angle else (default_factor * median(triangles.map(angle_spread))),
  }
}

pub fn Limits.allow(self, triangle: Triangle) -> Bool {
  claim result == every one in triangle.tests() {
    every other in triangle.tests() {
      one.point.load - other.point.load <= @load and one.point.angle - other.point.angle <= @angle
    }
  }

  load_spread(triangle) <= @load and angle_spread(triangle) <= @angle
}

fn load_spread(triangle: Triangle) -> Int {
  bounds = triangle.bounds()
  bounds.high.load - bounds.low.load
}

fn angle_spread(triangle: Triangle) -> Int {
  bounds = triangle.bounds()
  bounds.high.angle - bounds.low.angle
}

// Of two middle values this takes the lower, which makes more gaps.
fn median(values: [Int]) -> Int { values.sorted()[(values.size - 1) / 2] }
