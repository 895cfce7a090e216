// The outline of a set of points, which is their convex hull. It's found without any triangles, so
// that it can be used to check them.
import ./plane { Point, signed_area, unit }

part proofs/outline

pub data Side { from: Point, to: Point }

// No point is on the side's right.
pub spec fn Side.encloses(self, points: [Point]) -> Bool {
  every point in points { signed_area(@from, @to, point) >= 0 }
}

// The sides go counterclockwise, and stop at each point on the way, even in a straight stretch.
pub fn sides_around(points: Set<Point>) -> List<Side> {
  claim every side in result { side.encloses(points.keys()) }

  // The upper sides are the lower ones of the same points, turned upside down.
  upper = lower_sides(Set.of(points.keys().map(opposite)))
  lower_sides(points) + upper.map(side => Side { from: opposite(side.from), to: opposite(side.to) })
}

fn opposite(point: Point) -> Point { Point { load: -point.load, angle: -point.angle } }

// This is more than any two angles differ by, so the least step in load outweighs them.
const load_weight = 2 * 360 * unit + 1

// Orders points by load and then by angle. It's linear, which the proof relies on.
fn rank(point: Point) -> i128 { i128(point.load) * load_weight + point.angle }

fn lower_sides(points: Set<Point>) -> List<Side> {
  claim every side in result { side.encloses(points.keys()) }

  chain_under(points.keys().sorted_by(rank))
}

// Andrew's monotone chain. Each point replaces the sides that it falls below.
fn chain_under(sorted: [Point]) -> List<Side> {
  proved require is_ascending(sorted)
  claim every side in result { side.encloses(sorted) }

  var sides = List<Side>()
  if sorted.is_empty() { return sides }
  for at in 1..sorted.size {
    // The sides so far pass under all the points so far.
    invariant is_chain(sides, sorted[..at], sorted[at - 1])

    point = sorted[at]
    var from = sorted[at - 1]
    while sides.last() is some(last) and signed_area(last.from, last.to, point) < 0 {
      // What's left is still a chain.
      invariant is_chain(sides, sorted[..at], from)

      // The new side passes under all the points that it skips.
      invariant encloses_onward(Side { from, to: point }, sorted[..at])

      // That stays so as it skips one more side.
      proof cut_corner(last, point, sorted[..at])
      from = last.from
      _ = sides.pop()
    }

    proof extend_chain(sides, sorted[..at], Side { from, to: point })
    sides.push(Side { from, to: point })
  }

  sides
}
