import ./plane { unit }
import ./samples { at, test_at }

test nearest_multiple {
  4, 10              => 0
  5, 10              => 10
  14, 10             => 10
  25, 10             => 30
  -4, 10             => 0
  -5, 10             => -10
  -25, 10            => -30
  1, 3               => 0
  2, 3               => 3
  -7, 1              => -7
  9, Int.max_value() => 0
}

test mean {
  [7]       => 7
  [0, 1]    => 0
  [1, 2]    => 2
  [-1, 0]   => 0
  [-1, -2]  => -2
  [0, 1, 1] => 1
}

test "the mean is exact, however large the total" {
  expect mean(List.filled(100_000, 100_000_000 * unit - 1)) == 100_000_000 * unit - 1
}

test "a name is written as replies write numbers" {
  steps = Steps { load: 5000 * unit, angle: unit / 2 }
  expect steps.set_point(at(20_100 * unit, -2_400_000)).name() == "20000@-2.5"
  expect steps.set_point(at(-1, -1)).name() == "0@0"
}

test "the longest name fits, though it's beyond a test's range" {
  steps = Steps { load: 200_000_000 * unit - 1, angle: 720 * unit - 1 }
  expect steps.set_point(at(-100_000_000 * unit, -360 * unit)).name()
    == "-199999999.999999@-719.999999"
}

test "any test has a pool, whatever the steps" (test: Test, steps: Steps) {
  expect gather([test], steps).values() is [pool]
    and pool.tests == [test]
    and pool.mean == Test { ..test, name: pool.mean.name }
}

test "tests that round alike are pooled, in ASCII order of name" {
  rows = [test_at(9, 1, 30), test_at(15, 0, 7), test_at(11, -1, -4), test_at(14, 1, 5)]
  pools = gather(rows, Steps { load: 10, angle: 4 })
  expect pools.keys().sorted() == ["0.00001@0", "0.00002@0"]

  pool = pools["0.00001@0"]
  expect pool.tests.map(test => test.name) == ["11/-1", "14/1", "9/1"]
  expect pool.mean == Test { name: "0.00001@0", point: at(11, 0), force: 10 }
  expect (pool.lowest, pool.highest) == (-4, 30)
  expect pool.bounds == Bounds { low: at(9, -1), high: at(14, 1) }
}
