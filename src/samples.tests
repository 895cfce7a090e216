// Helpers for building test data.
import ./measurements { Test }
import ./plane { Point }

// Generated points on a grid this small are often repeated, on one line or on one circle.
pub type Small = Int where -4 <= it <= 4

pub fn at(load: Int, angle: Int) -> Point { Point { load, angle } }

pub fn test_at(load: Int, angle: Int, force: Int = 0) -> Test {
  Test { name: "{load}/{angle}", point: at(load, angle), force }
}

// The textbook determinant, for small coordinates on equal scales. It's positive if d is inside the
// circle through a, b and c, which go counterclockwise, and 0 if d is on it.
pub fn circle_depth(a: Point, b: Point, c: Point, d: Point) -> Int {
  (ax, ay, bx, by) = (a.load - d.load, a.angle - d.angle, b.load - d.load, b.angle - d.angle)
  (cx, cy) = (c.load - d.load, c.angle - d.angle)
  (ax * ax + ay * ay) * (bx * cy - cx * by)
    - (bx * bx + by * by) * (ax * cy - cx * ay)
    + (cx * cx + cy * cy) * (ax * by - bx * ay)
}
