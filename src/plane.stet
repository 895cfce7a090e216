// The plane of load and angle. Every quantity is a whole number of millionths of the user's own
// unit, so that whether a point is inside a triangle never depends on rounding.

pub type Quantity = Decimal(6)

pub const places = Quantity.places
pub const unit = 1_000_000

// These ranges are far beyond any tire's, and keep an area times a force within an i128.
pub type Load = Int where -100_000_000 * unit <= it <= 100_000_000 * unit
pub type Angle = Int where -360 * unit <= it <= 360 * unit

pub data Point { load: Load, angle: Angle }

// Twice the signed area of a triangle: positive if a, b and c go counterclockwise, and 0 if they're
// on one line.
pub fn signed_area(a: Point, b: Point, c: Point) -> i128 {
  i128(b.load - a.load) * (c.angle - a.angle) - i128(b.angle - a.angle) * (c.load - a.load)
}

// A rectangle, including its edges.
pub data Bounds { low: Point, high: Point } where low.load <= high.load, low.angle <= high.angle

pub fn Bounds.of_point(point: Point) -> Bounds { Bounds { low: point, high: point } }

pub fn Bounds.including(self, point: Point) -> Bounds {
  Bounds {
    low: Point { load: min(@low.load, point.load), angle: min(@low.angle, point.angle) },
    high: Point { load: max(@high.load, point.load), angle: max(@high.angle, point.angle) },
  }
}

pub fn Bounds.joined(self, other: Bounds) -> Bounds { @including(other.low).including(other.high) }

pub fn Bounds.holds(self, point: Point) -> Bool {
  @low.load <= point.load <= @high.load and @low.angle <= point.angle <= @high.angle
}

pub spec fn Bounds.covers(self, other: Bounds) -> Bool { @holds(other.low) and @holds(other.high) }

pub fn Bounds.load_spread(self) -> Int { @high.load - @low.load }

pub fn Bounds.angle_spread(self) -> Int { @high.angle - @low.angle }

pub fn Bounds.center(self) -> Point {
  Point { load: (@low.load + @high.load) / 2, angle: (@low.angle + @high.angle) / 2 }
}

pub fn Bounds.nearest(self, target: Point) -> Point {
  Point {
    load: target.load.clamp(@low.load, @high.load),
    angle: target.angle.clamp(@low.angle, @high.angle),
  }
}
