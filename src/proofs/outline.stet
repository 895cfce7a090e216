// Why every point is on the left of every side that `chain_under` returns.
part of outline

spec fn is_ascending(points: [Point]) -> Bool {
  every j in 0..points.size {
    every i in 0..j { rank(points[i]) < rank(points[j]) }
  }
}

// The sides lead from the first of the points to `end`, and each has all of them on its left.
spec fn is_chain(sides: [Side], points: [Point], end: Point) -> Bool {
  points.has(end)
    and (every i, side in sides {
      side.encloses(points)
        and points.has(side.from)
        and points.has(side.to)
        and rank(side.from) < rank(side.to)
        and rank(side.to) <= rank(end)
        and side.from == if i == 0 { points[0] } else { sides[i - 1].to }
    })
    and (every j in 0..sides.size {
      every i in 0..j { rank(sides[i].to) <= rank(sides[j].from) }
    })
    and end == if sides.size == 0 { points[0] } else { sides[sides.size - 1].to }
}

spec fn encloses_onward(side: Side, points: [Point]) -> Bool {
  every point in points {
    if rank(point) >= rank(side.from) { signed_area(side.from, side.to, point) >= 0 }
  }
}

// Positive if the second side points to the left of the first.
spec fn turn(first: Side, second: Side) -> Int {
  (first.to.load - first.from.load) * (second.to.angle - second.from.angle)
    - (first.to.angle - first.from.angle) * (second.to.load - second.from.load)
}

spec fn advance(side: Side) -> Int { rank(side.to) - rank(side.from) }

// Among directions that lead to later points, two left turns make a left turn.
proof fn turns_add(a: Side, b: Side, c: Side) {
  require advance(a) >= 0, advance(b) > 0, advance(c) >= 0, turn(a, b) >= 0, turn(b, c) >= 0
  claim turn(a, c) >= 0

  prove turn(a, c) * advance(b) == turn(a, b) * advance(c) + turn(b, c) * advance(a)
}

// A side to a point that's below `last` passes under all that `last` did.
proof fn cut_corner(last: Side, next: Point, points: [Point]) {
  require last.encloses(points), advance(last) > 0, rank(last.from) < rank(next)
  require signed_area(last.from, last.to, next) < 0
  claim encloses_onward(Side { from: last.from, to: next }, points)

  // From the new side, `last` is a turn to the left, and each point is a further one.
  prove every point in points {
    if rank(point) >= rank(last.from) { signed_area(last.from, next, point) >= 0 }
  } by {
    // Two left turns make a left turn.
    turns_add(Side { from: last.from, to: next }, last, Side { from: last.from, to: point })
  }
}

// After a left turn, the points behind are still on the left.
proof fn keeps_behind(last: Side, next: Point, point: Point) {
  require advance(last) > 0, rank(point) <= rank(last.to) <= rank(next)
  require signed_area(last.from, last.to, next) >= 0, signed_area(last.from, last.to, point) >= 0
  claim signed_area(last.to, next, point) >= 0
}

// A point that's on the left of the last side is on the left of an earlier one too.
proof fn keeps_ahead(earlier: Side, last: Side, next: Point) {
  require advance(earlier) > 0, advance(last) > 0, rank(earlier.to) < rank(last.to) <= rank(next)
  require signed_area(earlier.from, earlier.to, last.to) >= 0
  require signed_area(last.from, last.to, earlier.to) >= 0,
    signed_area(last.from, last.to, next) >= 0
  claim signed_area(earlier.from, earlier.to, next) >= 0

  turns_add(earlier, Side { from: earlier.to, to: last.to }, last)
  turns_add(earlier, last, Side { from: last.to, to: next })
}

proof fn extend_chain(sides: [Side], points: [Point], side: Side) {
  require is_chain(sides, points, side.from), encloses_onward(side, points)
  require every point in points { rank(points[0]) <= rank(point) < rank(side.to) }
  require if sides.last() is some(last) { signed_area(last.from, last.to, side.to) >= 0 }
  claim is_chain(sides + [side], points + [side.to], side.to)

  if sides.last() is some(last) {
    prove every point in points {
      if rank(point) < rank(side.from) { signed_area(side.from, side.to, point) >= 0 }
    } by {
      keeps_behind(last, side.to, point)
    }

    prove every i in 0..sides.size - 1 {
      signed_area(sides[i].from, sides[i].to, side.to) >= 0
    } by {
      keeps_ahead(sides[i], last, side.to)
    }
  }

  prove side.encloses(points + [side.to])
}
