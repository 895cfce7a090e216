// A pool is the tests that were aimed at one load and angle.
import ./measurements { Force, Name, Test }
import ./plane { Angle, Bounds, Load, Point }
import ./spelling { quantity, spells }

part proofs/pool

pub data Steps { load: Int, angle: Int } where load > 0, angle > 0

// A multiple of each step. It isn't a Point, since it may be beyond a test's range.
pub data SetPoint { load: Int, angle: Int }

pub fn Steps.set_point(self, point: Point) -> SetPoint {
  claim rounds_to(point.load, @load, result.load) and rounds_to(point.angle, @angle, result.angle)

  SetPoint {
    load: nearest_multiple(point.load, @load),
    angle: nearest_multiple(point.angle, @angle),
  }
}

// It's the nearest multiple of the step, and of two that are as near, the further from zero.
spec fn rounds_to(value: Int, step: Int, multiple: Int) -> Bool {
  multiple % step == 0
    and -step <= 2 * (multiple - value) <= step
    and (2 * (multiple - value) < step or value > 0)
    and (2 * (value - multiple) < step or value < 0)
}

fn nearest_multiple(value: Int, step: Int) -> Int {
  proved require step > 0
  claim rounds_to(value, step, result)

  (value.mul_div(1, step, :half_up) else panic("a step is above 0")) * step
}

pub fn SetPoint.name(self) -> Name {
  claim is_named(self, result)

  Name([quantity(@load), quantity(@angle)].join("@"))
}

pub spec fn is_named(set_point: SetPoint, name: [u8]) -> Bool {
  words = name.parts('@')
  words.size == 2 and spells(words[0], set_point.load) and spells(words[1], set_point.angle)
}

pub type Pool {
  pub readonly set_point: SetPoint,
  pub readonly mean: Test,         // the pool as one row, under its own name
  pub readonly tests: List<Test>,  // in order of name
  pub readonly bounds: Bounds,
  pub readonly lowest: Force,
  pub readonly highest: Force,
}
  claim @mean.name == @set_point.name() and is_named(@set_point, @mean.name)
  claim @tests.sorted((one, other) => one.name < other.name)
  claim is_mean(@mean.point.load, @tests.sum(test => test.point.load), @tests.size)
  claim is_mean(@mean.point.angle, @tests.sum(test => test.point.angle), @tests.size)
  claim is_mean(@mean.force, @tests.sum(test => test.force), @tests.size)
  // The scatter is just that of its tests, and their mean is within it.
  claim every test in @tests {
    @bounds.holds(test.point) and @lowest <= test.force <= @highest
  }
  claim touches(@bounds, @tests)
  claim @tests.any(test => test.force == @lowest) and @tests.any(test => test.force == @highest)
  claim @bounds.holds(@mean.point) and @lowest <= @mean.force <= @highest

// It's the nearest whole number to total / count, and of two that are as near, the even one.
spec fn is_mean(mean: Int, total: Int, count: Int) -> Bool {
  error = 2 * (mean * count - total)
  -count < error < count or (count > 0 and (error == count or error == -count) and mean % 2 == 0)
}

// Each side of the rectangle has a test on it.
pub spec fn touches(bounds: Bounds, tests: [Test]) -> Bool {
  (any test in tests { test.point.load == bounds.low.load })
    and (any test in tests { test.point.load == bounds.high.load })
    and (any test in tests { test.point.angle == bounds.low.angle })
    and (any test in tests { test.point.angle == bounds.high.angle })
}

fn Pool.new(set_point: SetPoint, members: [Test]) -> Pool {
  proved require not members.is_empty()
  claim result.set_point == set_point and is_permutation(result.tests, members)

  tests = members.sorted_by(test => test.name[..])
  loads = summarize(tests.map(test => test.point.load))
  angles = summarize(tests.map(test => test.point.angle))
  forces = summarize(tests.map(test => test.force))
  point = Point { load: loads.mean, angle: angles.mean }
  Pool {
    set_point,
    mean: Test { name: set_point.name(), point, force: forces.mean },
    tests,
    bounds: Bounds {
      low: Point { load: loads.lowest, angle: angles.lowest },
      high: Point { load: loads.highest, angle: angles.highest },
    },
    lowest: forces.lowest,
    highest: forces.highest,
  }
}

data Summary { lowest: Int, mean: Int, highest: Int }

fn summarize(values: [Int]) -> Summary {
  proved require not values.is_empty()
  claim every value in values { result.lowest <= value <= result.highest }
  claim values.has(result.lowest) and values.has(result.highest)
  claim is_mean(result.mean, values.sum(), values.size)
  claim result.lowest <= result.mean <= result.highest

  lowest = values.min() else panic("a pool has a test")
  highest = values.max() else panic("a pool has a test")
  Summary { lowest, mean: mean(values), highest }
}

// The total of 100,000 loads may not fit in an Int.
fn mean(values: [Int]) -> Int {
  proved require not values.is_empty()
  claim is_mean(result, values.sum(), values.size)

  total = values.sum(value => i128(value))
  Int(total.div_round(values.size, :half_even) else panic("a pool has a test"))
}

// The pools, by name.
pub fn gather(rows: [Test], steps: Steps) -> Map<Text, Pool> {
  claim are_pools_of(result, rows, steps)

  groups = rows.group_by(row => steps.set_point(row.point)).entry_list()
  prove every group in groups {
    group.value == rows.filter(row => steps.set_point(row.point) == group.key)
  }

  prove every row in rows {
    any group in groups { group.key == steps.set_point(row.point) }
  }

  pools = groups.map(group => Pool(group.key, group.value))
  prove every at, group in groups {
    pools[at].set_point == group.key and is_permutation(pools[at].tests, group.value)
  }

  prove every at, pool in pools { has_its_rows(pool, rows, steps) } by {
    filter_same(
      rows,
      row => steps.set_point(row.point) == groups[at].key,
      row => steps.set_point(row.point) == pool.set_point,
    )
  }

  prove every row in rows {
    any pool in pools { pool.set_point == steps.set_point(row.point) }
  }

  by_name(pools)
}

fn by_name(pools: [Pool]) -> Map<Text, Pool> {
  claim every name, pool in result { pool.mean.name == name and pools.has(pool) }
  claim every pool in pools {
    result.get(pool.mean.name) is some(kept) and kept.set_point == pool.set_point
  }

  prove every one in pools {
    every other in pools {
      if one.mean.name == other.mean.name { one.set_point == other.set_point }
    }
  } by {
    names_differ(one.set_point, other.set_point, one.mean.name)
  }

  Map.of(pools, pool => (pool.mean.name, pool))
}

// Each row has a pool, and a pool has just the rows that round to its set point.
pub spec fn are_pools_of(pools: Map<Text, Pool>, rows: [Test], steps: Steps) -> Bool {
  (every row in rows {
    any _, pool in pools { pool.set_point == steps.set_point(row.point) }
  }) and every name, pool in pools { pool.mean.name == name and has_its_rows(pool, rows, steps) }
}

spec fn has_its_rows(pool: Pool, rows: [Test], steps: Steps) -> Bool {
  is_permutation(pool.tests, rows.filter(row => steps.set_point(row.point) == pool.set_point))
}

// So each row is listed once, by one pool. The file's reader sees to it that names are unique.
pub proof fn each_row_is_pooled_once(
  pools: Map<Text, Pool>,
  rows: [Test],
  steps: Steps,
  row: Test,
) {
  require are_pools_of(pools, rows, steps), rows.all_distinct(test => test.name), rows.has(row)
  claim any _, pool in pools { pool.tests.has(row) }
  claim every _, pool in pools { pool.tests.count_of(row) <= 1 }
  claim every name, pool in pools {
    every other_name, other in pools {
      if pool.tests.has(row) and other.tests.has(row) { name == other_name }
    }
  }

  prove rows.count_of(row) == 1
  prove every _, pool in pools {
    pool.tests.count_of(row) == if pool.set_point == steps.set_point(row.point) { 1 } else { 0 }
  } by {
    permutation_count_of(
      pool.tests,
      rows.filter(test => steps.set_point(test.point) == pool.set_point),
      row,
    )
  }

  prove every name, pool in pools {
    if pool.tests.has(row) { name == steps.set_point(row.point).name() }
  } by {
    prove pool.tests.count_of(row) > 0
  }
}

// No two pools have their means at one point, so each can be a corner.
pub proof fn means_differ(
  pools: Map<Text, Pool>,
  rows: [Test],
  steps: Steps,
  one: Text,
  other: Text,
) {
  require are_pools_of(pools, rows, steps), pools.has(one), pools.has(other)
  require pools[one].mean.point == pools[other].mean.point
  claim one == other

  spec a = pools[one]
  spec b = pools[other]
  mean_rounds_alike(a, rows, steps)
  mean_rounds_alike(b, rows, steps)
  rounds_one_way(a.mean.point.load, steps.load, a.set_point.load, b.set_point.load)
  rounds_one_way(a.mean.point.angle, steps.angle, a.set_point.angle, b.set_point.angle)
}
