// Which triangles are too long to count as evidence.
import ./triangle { Triangle }

// By default, a gap is over this many times as long as the median triangle.
const default_factor = 3

// The furthest apart that a triangle's tests may be.
pub data Limits { load: Int, angle: Int }

// The limits that the operator gave.
pub data Overrides { load: Int? = none, angle: Int? = none }

// Each limit is the operator's, or else three times the median triangle's spread.
pub spec fn Limits.are_chosen(self, triangles: [Triangle], overrides: Overrides) -> Bool {
  is_limit(@load, triangles.map(load_spread), overrides.load)
    and is_limit(@angle, triangles.map(angle_spread), overrides.angle)
}

spec fn is_limit(limit: Int, spreads: [Int], override: Int?) -> Bool {
  match override {
    some(given) => limit == given
    none => limit % 3 == 0 and is_lower_median(limit / 3, spreads)
  }
}

spec fn is_lower_median(middle: Int, values: [Int]) -> Bool {
  2 * values.count(value => value < middle) < values.size
    and 2 * values.count(value => value <= middle) >= values.size
}

pub fn Limits.choose(triangles: [Triangle], overrides: Overrides) -> Limits {
  require not triangles.is_empty()
  claim result.are_chosen(triangles, overrides)

  Limits {
    load: overrides.load else (default_factor * median(triangles.map(load_spread))),
    angle: overrides.angle else (default_factor * median(triangles.map(angle_spread))),
  }
}

pub fn Limits.allow(self, triangle: Triangle) -> Bool {
  claim result == every one in triangle.tests() {
    every other in triangle.tests() {
      one.point.load - other.point.load <= @load and one.point.angle - other.point.angle <= @angle
    }
  }

  load_spread(triangle) <= @load and angle_spread(triangle) <= @angle
}

spec fn spread(a: Int, b: Int, c: Int) -> Int { max(a, max(b, c)) - min(a, min(b, c)) }

fn load_spread(triangle: Triangle) -> Int {
  claim result == spread(triangle.a.point.load, triangle.b.point.load, triangle.c.point.load)

  bounds = triangle.bounds()
  bounds.high.load - bounds.low.load
}

fn angle_spread(triangle: Triangle) -> Int {
  claim result == spread(triangle.a.point.angle, triangle.b.point.angle, triangle.c.point.angle)

  bounds = triangle.bounds()
  bounds.high.angle - bounds.low.angle
}

// Of two middle values this takes the lower, which makes more gaps.
fn median(values: [Int]) -> Int {
  require not values.is_empty()
  claim is_lower_median(result, values)

  values.sorted()[(values.size - 1) / 2]
}
