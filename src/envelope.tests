import ./samples { Small, at, test_at }

fn envelope_of(tests: [Test]) -> Envelope { Envelope(Map.of(tests, test => (test.point, test))) }

// Tests at each of these loads and angles, whose force is far from linear.
fn grid(loads: [Int], angles: [Int]) -> List<Test> {
  loads.flat_map(load => angles.map(angle => test_at(load, angle, load * angle * angle)))
}

test "tests that are all on one line are refused" {
  expect envelope_of([]) fails NoTriangles {}
  expect envelope_of(grid([5], [1, 2, 3])) fails NoTriangles {}
  expect envelope_of([test_at(0, 0), test_at(1, 1), test_at(2, 2)]) fails NoTriangles {}
}

test "a full grid answers up to its edges, and not a millionth beyond" {
  envelope = envelope_of(grid([10, 20, 30], [0, 4, 8]))
  for load in 9..=31 {
    for angle in -1..=9 {
      is_inside = 10 <= load <= 30 and 0 <= angle <= 8
      match envelope.answer(at(load, angle)) {
        :measured(test, _) => expect test == test_at(load, angle, load * angle * angle)
        :blended(_, _) => expect is_inside and (load % 10 != 0 or angle % 4 != 0)
        :outside => expect not is_inside
      }
    }
  }
}

test "a measured point takes its slopes from a triangle that it's a corner of" (
  pairs: List<(Small, Small)>,
) {
  tests = pairs.map(((load, angle)) => test_at(load, angle))
  envelope = envelope_of(tests) catch _ { return }
  for test in tests {
    :measured(found, triangle) = envelope.answer(test.point) else panic("it was measured")
    expect found == test
    if triangle is some(around) { expect [around.a, around.b, around.c].has(test) }
  }
}
