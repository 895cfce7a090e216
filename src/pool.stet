// A pool is the tests that were aimed at one load and angle.
import ./measurements { Force, Name, Test }
import ./plane { Angle, Bounds, Load, Point }
import ./wording { quantity }

pub data Steps { load: Int, angle: Int } where load > 0, angle > 0

// A multiple of each step. It isn't a Point, since it may be beyond a test's range.
pub data SetPoint { load: Int, angle: Int }

pub fn Steps.set_point(self, point: Point) -> SetPoint {
  SetPoint {
    load: nearest_multiple(point.load, @load),
    angle: nearest_multiple(point.angle, @angle),
  }
}

fn nearest_multiple(value: Int, step: Int) -> Int {
  (value.mul_div(1, step, :half_up) else panic("a step is above 0")) * step
}

pub fn SetPoint.name(self) -> Name { Name("{quantity(@load)}@{quantity(@angle)}") }

pub type Pool {
  pub readonly set_point: SetPoint,
  pub readonly mean: Test,         // the pool as one row, under its own name
  pub readonly tests: List<Test>,  // in order of name
  pub readonly bounds: Bounds,
  pub readonly lowest: Force,
  pub readonly highest: Force,
}

fn Pool.new(set_point: SetPoint, members: [Test]) -> Pool {
  require not members.is_empty()

  var bounds = Bounds.of_point(members[0].point)
  var lowest = members[0].force, highest = members[0].force
  for test in members {
    bounds = bounds.including(test.point)
    (lowest, highest) = (min(lowest, test.force), max(highest, test.force))
  }

  point = Point {
    load: Load(mean(members.map(test => test.point.load))),
    angle: Angle(mean(members.map(test => test.point.angle))),
  }

  force = Force(mean(members.map(test => test.force)))
  Pool {
    set_point,
    mean: Test { name: set_point.name(), point, force },
    tests: members.sorted_by(test => test.name[..]),
    bounds,
    lowest,
    highest,
  }
}

// The total of 100,000 loads may not fit in an Int.
fn mean(values: [Int]) -> Int {
  total = values.sum(value => i128(value))
  Int(total.div_round(values.size, :half_even) else panic("a pool has a test"))
}

// The pools, by name.
pub fn gather(rows: [Test], steps: Steps) -> Map<Text, Pool> {
  claim every name, pool in result { pool.mean.name == name }

  var pools = Map<Text, Pool>()
  for set_point, members in rows.group_by(row => steps.set_point(row.point)) {
    pools[set_point.name()] = Pool(set_point, members)
  }

  pools
}
