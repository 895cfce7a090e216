import random
import ./plane { signed_area }
import ./samples { at, test_at }

// Small triangles, which may overlap, and lone points.
fn scattered(edit rng: random.Rng, count: Int) -> List<Piece> {
  var pieces = List<Piece>()
  for _ in 0..count {
    (load, angle) = (rng.below(200), rng.below(50))
    a = test_at(load, angle)
    b = test_at(load + rng.below(30), angle + rng.below(9) - 4)
    c = test_at(load + rng.below(30) - 15, angle + rng.below(9))
    is_triangle = signed_area(a.point, b.point, c.point) > 0
    pieces.push(if is_triangle { :triangle(Triangle { a, b, c }) } else { :point(a.point) })
  }

  pieces
}

// The squared distance, on a scale where 4 in load is as far as 1 in angle.
fn distance(a: Point, b: Point) -> Int {
  (a.load - b.load).pow(2) + (4 * (a.angle - b.angle)).pow(2)
}

test "a search of the tree agrees with a look at every piece" (seed: u32) {
  var rng = random.new(seed)
  scale = Scale { load: 256, angle: 64 }
  pieces = scattered(edit rng, 1 + rng.below(80))
  region = Region(pieces, scale)
  for _ in 0..30 {
    point = at(rng.below(300) - 50, rng.below(80) - 15)
    holders = pieces.filter(piece => piece is :triangle(triangle) and triangle.holds(point))
    match region.triangle_at(point) {
      some(triangle) => expect holders.has(:triangle(triangle))
      none => expect holders.is_empty()
    }

    expect distance(region.nearest(point, scale), point)
      == pieces.map(piece => distance(piece.nearest(point, scale), point)).min()
  }
}

test "a search for a corner passes over a triangle that only holds the point" {
  large = Triangle { a: test_at(0, 0), b: test_at(10, 0), c: test_at(0, 10) }
  small = Triangle { a: test_at(5, 0), b: test_at(5, -2), c: test_at(7, -2) }
  region = Region([:triangle(large), :triangle(small)], Scale { load: 1, angle: 1 })
  expect region.triangle_at(at(5, 0)) == large
  expect region.triangle_at(at(5, 0), :corner) == small
  expect region.triangle_at(at(4, 0), :corner) is none
}
