import ./plane { unit }
import ./samples { at }

test "a scale needs two loads and two angles" {
  limits = Limits { load: 99, angle: 99 }
  expect Scale.of_points([at(5, 1), at(5, 2)], limits) is none
  expect Scale.of_points([at(4, 1), at(5, 1)], limits) is none
  expect Scale.of_points([], limits) is none
}

test "each axis is measured by its limit, or by its range if that's smaller" {
  points = [at(5, 1), at(-5, 2), at(0, 4)]
  expect Scale.of_points(points, Limits { load: 11, angle: 4 }) == Scale { load: 10, angle: 3 }
  expect Scale.of_points(points, Limits { load: 9, angle: 4 }) == Scale { load: 9, angle: 3 }
  expect Scale.of_points(points, Limits { load: 11, angle: 2 }) == Scale { load: 10, angle: 2 }
}

test "a circle is round only after each axis is scaled" {
  scale = Scale { load: 1000, angle: 10 }
  (a, b, c) = (at(500, 0), at(0, 5), at(-500, 0))
  expect scale.is_in_circle(a, b, c, at(299, -4))
  expect not scale.is_in_circle(a, b, c, at(300, -4))
  expect not scale.is_in_circle(a, b, c, at(0, -6))
}

test "one millionth decides, even where floats can't tell" {
  (load, angle) = (99_999_999 * unit, 359 * unit)
  scale = Scale { load: 2 * load, angle: 2 * angle }
  (a, b, c) = (at(-load, angle), at(-load, -angle), at(load, -angle))
  expect scale.is_in_circle(a, b, c, at(load - 1, angle))
  expect not scale.is_in_circle(a, b, c, at(load, angle))
  expect not scale.is_in_circle(a, b, c, at(load + 1, angle))
}

test "an exact comparison sees a tie, and a difference that's too small for floats" {
  scale = Scale { load: 100_000_000 * unit, angle: 1 }
  (target, a) = (at(0, 0), at(0, 360 * unit))
  expect scale.is_exactly_nearer(target, a, at(1, 360 * unit))
  expect not scale.is_exactly_nearer(target, at(1, 360 * unit), a)

  // The sides of a 3-4-5 triangle, in tenths of each axis.
  tenths = Scale { load: 70, angle: 30 }
  expect not tenths.is_exactly_nearer(target, at(21, 12), at(35, 0))
  expect not tenths.is_exactly_nearer(target, at(35, 0), at(21, 12))
}
