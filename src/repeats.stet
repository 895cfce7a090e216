// Which test stands for a point that was tested more than once.
import ./measurements { Test }
import ./plane { Point }

pub fn standing_tests(rows: [Test]) -> Map<Point, Test> {
  claim every point, test in result { test.point == point and rows.has(test) }
  claim every row in rows { result.has(row.point) }
  claim every point, test in result { is_middle(test, rows.filter(row => row.point == point)) }

  var standing = Map<Point, Test>()
  for point, repeats in rows.group_by(row => row.point) { standing[point] = middle(repeats) }
  standing
}

// It's a real test and not an average, so that a measured point gets a measurement.
fn middle(repeats: [Test]) -> Test {
  proved require not repeats.is_empty()
  claim repeats.has(result) and is_middle(result, repeats)

  repeats.sorted_by(test => (test.force, test.name[..]))[(repeats.size - 1) / 2]
}

// Fewer than half of the repeats come before it, and no more than half come after.
pub spec fn is_middle(test: Test, repeats: [Test]) -> Bool {
  2 * repeats.count(other => precedes(other, test)) < repeats.size
    and 2 * repeats.count(other => precedes(test, other)) <= repeats.size
}

spec fn precedes(one: Test, other: Test) -> Bool {
  one.force < other.force or (one.force == other.force and one.name < other.name)
}
