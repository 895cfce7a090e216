// Helpers for building test data.
import ./gaps { Limits }
import ./measurements { Test }
import ./plane { Point, signed_area }
import ./scale { Scale }
import ./spelling { quantity }

// Generated points on a grid this small are often repeated, on one line or on one circle.
pub type Small = Int where -4 <= it <= 4

// A step, a span limit and a table for `Small` points. A row is a load, an angle and a force.
pub type Step = Int where 1 <= it <= 5
pub type Span = Int where 2 <= it <= 9
pub type FewRows = List<(Small, Small, Small)> where it.size <= 24

pub fn at(load: Int, angle: Int) -> Point { Point { load, angle } }

pub fn test_at(load: Int, angle: Int, force: Int = 0) -> Test {
  Test { name: "{load}/{angle}", point: at(load, angle), force }
}

// The three `fixed` rows are there to keep the tests off one line.
pub fn rows_of(fixed: [(Small, Small, Small); 3], drawn: FewRows) -> List<Test> {
  numbers = fixed + drawn
  List.filled_by(numbers.size, i => {
    (load, angle, force) = numbers[i]
    Test { name: "T{i}", point: at(load, angle), force }
  })
}

pub fn request_for(point: Point) -> Text { "ask t\n{quantity(point.load)} {quantity(point.angle)}" }

// README.md's rule: a distance measures each axis as a share of its limit, or of its tested range
// if that's smaller. There's none if either range is empty.
pub fn model_scale(points: [Point], limits: Limits) -> Scale? {
  var load = 0, angle = 0
  for p in points {
    for q in points {
      load = max(load, min(p.load - q.load, limits.load))
      angle = max(angle, min(p.angle - q.angle, limits.angle))
    }
  }

  if load == 0 or angle == 0 { none } else { Scale { load, angle } }
}

// The same point, on axes that weigh the same.
pub fn evened(point: Point, scale: Scale) -> Point {
  at(point.load * scale.angle, point.angle * scale.load)
}

// The textbook determinant, for small coordinates on equal scales. It's positive if d is inside the
// circle through a, b and c, which go counterclockwise, and 0 if d is on it.
pub fn circle_depth(a: Point, b: Point, c: Point, d: Point) -> Int {
  (ax, ay, bx, by) = (a.load - d.load, a.angle - d.angle, b.load - d.load, b.angle - d.angle)
  (cx, cy) = (c.load - d.load, c.angle - d.angle)
  (ax * ax + ay * ay) * (bx * cy - cx * by)
    - (bx * bx + by * by) * (ax * cy - cx * ay)
    + (cx * cx + cy * cy) * (ax * by - bx * ay)
}

// The outline, by gift wrapping's definition: a side has no point on its right, and none between
// its ends. Points on one line have no triangles, and so no outline.
pub fn outline_of(points: [Point]) -> Set<(Point, Point)> {
  var sides = Set<(Point, Point)>()
  for a in points {
    for b in points {
      if points.all(p => signed_area(a, b, p) >= 0 and not is_between(a, b, p))
          and points.any(p => signed_area(a, b, p) > 0) {
        sides.add((a, b))
      }
    }
  }

  sides
}

fn is_between(a: Point, b: Point, p: Point) -> Bool {
  signed_area(a, b, p) == 0
    and (a.load - p.load) * (b.load - p.load) + (a.angle - p.angle) * (b.angle - p.angle) < 0
}
