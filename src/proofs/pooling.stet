part of pooling

spec fn fits(bounds: Bounds, tests: [Test]) -> Bool {
  touches(bounds, tests) and every test in tests { bounds.holds(test.point) }
}

proof fn joined_bounds_fit(one: Bounds, in_one: [Test], other: Bounds, in_other: [Test]) {
  require fits(one, in_one), fits(other, in_other)
  claim fits(one.joined(other), in_one + in_other)
}

proof fn spread_decides(bounds: Bounds, tests: [Test], limits: Limits) {
  require fits(bounds, tests)
  claim are_within(tests, limits) == limits.can_span(bounds)
}

// A force that's between three means is between their tests.
pub proof fn stays_within_tests(pooling: Pooling, triangle: Triangle, force: Int) {
  spec tests = tests_behind(triangle, pooling.pools)

  require pooling.can_use(triangle), triangle.is_within_forces(force)

  claim any test in tests { test.force <= force }
  claim any test in tests { test.force >= force }

  spec a = pooling.pools[triangle.a.name]
  spec b = pooling.pools[triangle.b.name]
  spec c = pooling.pools[triangle.c.name]
  prove tests == a.tests + b.tests + c.tests
}
