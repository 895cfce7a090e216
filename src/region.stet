// The part of the plane that the data supports, kept as a tree of rectangles so that a search looks
// at only a few pieces.
import ./plane { Bounds, Point }
import ./scale { Scale }
import ./triangle { Triangle, stays_in_bounds }

const max_leaf_size = 4

// A test's own point is supported even if it has only gaps around it.
pub type Piece = triangle(Triangle) | point(Point)

type Content = leaf(List<Piece>) | halves(Region, Region)

pub type Region { bounds: Bounds, content: Content }
  claim if @content is :leaf(pieces) { not pieces.is_empty() }
  claim every piece: Piece {
    if @content.has(piece) { @bounds.covers(piece.bounds()) }
  }

spec fn Content.has(self, piece: Piece) -> Bool {
  match self {
    :leaf(pieces) => pieces.has(piece)
    :halves(lower, upper) => lower.content.has(piece) or upper.content.has(piece)
  }
}

pub spec fn Region.has(self, piece: Piece) -> Bool { @content.has(piece) }

pub spec fn Region.supports(self, point: Point) -> Bool {
  any piece: Piece { @has(piece) and piece.holds(point) }
}

pub spec fn Piece.holds(self, point: Point) -> Bool {
  match self {
    :triangle(triangle) => triangle.holds(point)
    :point(own) => own == point
  }
}

fn Piece.bounds(self) -> Bounds {
  match self {
    :triangle(triangle) => triangle.bounds()
    :point(point) => Bounds.of_point(point)
  }
}

fn Piece.nearest(self, target: Point, scale: Scale) -> Point {
  claim @holds(result)

  match self {
    :triangle(triangle) => triangle.nearest(target, scale)
    :point(point) => point
  }
}

pub fn Region.new(take pieces: List<Piece>, scale: Scale) -> Region {
  require not pieces.is_empty()
  decreases pieces.size
  claim every piece: Piece { result.has(piece) == (old pieces).has(piece) }

  bounds = bounds_of(pieces)

  // Without the copy, a leaf would keep all the room of the list that it was split from.
  if pieces.size <= max_leaf_size { return Region { bounds, content: :leaf(copy pieces[..]) } }

  sort_along_wider_axis(edit pieces, scale)
  upper = pieces.split_off(pieces.size / 2)
  Region { bounds, content: :halves(Region(pieces, scale), Region(upper, scale)) }
}

fn bounds_of(pieces: [Piece]) -> Bounds {
  claim every piece in pieces { result.covers(piece.bounds()) }

  var bounds = pieces[0].bounds()
  for piece in pieces {
    own = piece.bounds()
    bounds = bounds.including(own.low).including(own.high)
  }

  bounds
}

// It's the centers that count. A row of long triangles that lie side by side should be cut between
// them, however long they are.
fn sort_along_wider_axis(edit pieces: List<Piece>, scale: Scale) {
  claim is_permutation(pieces, old pieces)

  var centers = Bounds.of_point(pieces[0].bounds().center())
  for piece in pieces { centers = centers.including(piece.bounds().center()) }

  if scale.is_wider_in_load(centers) {
    pieces.sort_by_int(piece => piece.bounds().center().load)
  } else {
    pieces.sort_by_int(piece => piece.bounds().center().angle)
  }
}

// Where in a triangle a point has to be.
pub type Place = anywhere | corner

pub fn Place.matches(self, triangle: Triangle, point: Point) -> Bool {
  match self {
    :anywhere => triangle.holds(point)
    :corner => triangle.has_corner(point)
  }
}

// On a side or a corner that triangles share, this returns the largest of them.
pub fn Region.triangle_at(self, point: Point, place: Place = :anywhere) -> Triangle? {
  claim if result is some(found) { @has(:triangle(found)) and place.matches(found, point) }
  claim every triangle: Triangle {
    if @has(:triangle(triangle)) and place.matches(triangle, point) {
      result is some(found) and triangle.area() <= found.area()
    }
  }

  prove every triangle: Triangle {
    if @has(:triangle(triangle)) and place.matches(triangle, point) { @bounds.holds(point) }
  } by {
    stays_in_bounds(triangle, point)
  }

  if not @bounds.holds(point) { return none }
  match @content {
    :leaf(pieces) => {
      var largest: Triangle? = none
      for at, piece in pieces {
        invariant if largest is some(found) {
          pieces.has(:triangle(found)) and place.matches(found, point)
        }

        invariant every done in pieces[..at] {
          if done is :triangle(triangle) and place.matches(triangle, point) {
            largest is some(found) and triangle.area() <= found.area()
          }
        }

        if piece is :triangle(triangle) and place.matches(triangle, point) {
          largest = larger(largest, triangle)
        }
      }

      largest
    }
    :halves(lower, upper) =>
      larger(lower.triangle_at(point, place), upper.triangle_at(point, place))
  }
}

// A tie goes to `first`.
fn larger(take first: Triangle?, take second: Triangle?) -> Triangle? {
  if first is some(one) and not (second is some(other) and other.area() > one.area()) {
    first
  } else {
    second
  }
}

pub fn Region.nearest(self, target: Point, scale: Scale) -> Point {
  claim @supports(result)

  match @content {
    :leaf(pieces) => {
      var best = pieces[0].nearest(target, scale)
      for piece in pieces[1..] {
        invariant @supports(best)

        best = scale.nearer(target, best, piece.nearest(target, scale))
      }

      best
    }
    :halves(lower, upper) => {
      if scale.is_nearer(target, upper.bounds.nearest(target), lower.bounds.nearest(target)) {
        lower.improve(upper.nearest(target, scale), target, scale)
      } else {
        upper.improve(lower.nearest(target, scale), target, scale)
      }
    }
  }
}

// Returns `best`, unless this region has a nearer point.
fn Region.improve(self, best: Point, target: Point, scale: Scale) -> Point {
  claim result == best or @supports(result)

  if not scale.is_nearer(target, @bounds.nearest(target), best) { return best }
  scale.nearer(target, best, @nearest(target, scale))
}
