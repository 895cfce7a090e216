// Which test stands for a point that was tested more than once.
import ./measurements { Test }
import ./plane { Point }

pub fn standing_tests(rows: [Test]) -> Map<Point, Test> {
  claim every point, test in result { test.point == point }

  var standing = Map<Point, Test>()
  for point, repeats in rows.group_by(row => row.point) { standing[point] = middle(repeats) }
  standing
}

// It's a real test and not an average, so that a measured point gets a measurement.
fn middle(repeats: [Test]) -> Test {
  repeats.sorted_by(test => (test.force, test.name[..]))[(repeats.size - 1) / 2]
}
