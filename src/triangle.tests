import ./plane { unit }
import ./samples { Small, at, test_at }

fn corner() -> Triangle {
  Triangle { a: test_at(0, 0, 0), b: test_at(10, 0, 100), c: test_at(0, 4, -10) }
}

test "a triangle holds its sides and corners, and nothing beyond them" {
  expect [at(0, 0), at(10, 0), at(0, 4), at(5, 2), at(3, 0), at(1, 1)].all(p => corner().holds(p))
  expect not [at(-1, 0), at(11, 0), at(0, 5), at(6, 2), at(3, -1)].any(p => corner().holds(p))
}

test "a blend is rounded to the nearest millionth, and a tie goes to the even one" {
  expect corner().blend(at(5, 2)) == 45
  expect corner().blend(at(1, 1)) == 8
  expect corner().blend(at(0, 1)) == -2
}

test "a force that is linear comes back exactly, with its slopes" (
  per_load: Small,
  per_angle: Small,
  load: Small,
  angle: Small,
) {
  [a, b, c] = [at(-9, -5), at(20, -7), at(-6, 21)].map(p => {
    test_at(p.load, p.angle, 3 + per_load * p.load + per_angle * p.angle)
  })[..] else panic("there are three")

  triangle = Triangle { a, b, c }
  expect triangle.blend(at(load, angle)) == 3 + per_load * load + per_angle * angle
  expect triangle.slopes() == Slopes { per_load: F64(per_load), per_angle: F64(per_angle) }
}

test "the largest triangle and forces don't overflow" {
  most = 100_000_000 * unit
  triangle = Triangle {
    a: test_at(-most, -360 * unit, most),
    b: test_at(most, -360 * unit, most),
    c: test_at(most, 360 * unit, -most),
  }

  expect triangle.blend(at(0, 0)) == 0
  expect triangle.blend(at(0, -360 * unit)) == most
  expect triangle.slopes().per_load == 0.0
}

test "the steepest and the gentlest slopes survive the division" {
  most = 100_000_000 * unit
  steep = Triangle { a: test_at(0, 0, -most), b: test_at(1, 0, most), c: test_at(0, 1, -most) }
  expect steep.slopes() == Slopes { per_load: 2e14, per_angle: 0.0 }

  gentle = Triangle { a: test_at(-most, 0, 0), b: test_at(most, 0, -1), c: test_at(-most, 4, 1) }
  expect gentle.slopes() == Slopes { per_load: -5e-15, per_angle: 0.25 }
}

test "the nearest point is on a side or at a corner, and is rounded inward" {
  scale = Scale { load: 1, angle: 1 }
  expect corner().nearest(at(3, -7), scale) == at(3, 0)
  expect corner().nearest(at(-2, 9), scale) == at(0, 4)

  // The exact place is (3.28, 2.69), and (3, 3) and (4, 3) are outside.
  expect corner().nearest(at(5, 7), scale) == at(4, 2)
}
